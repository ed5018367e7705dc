// Follows chains of contact forward in time from one animal. Round 1 finds its companions, round 2
// their later companions, and so on. An animal is followed again if a longer chain reaches it
// earlier. Each round asks only for the stays that it needs, so the size of a trace doesn't depend
// on the size of the register.
import ./stays { Stay }

// The animal that a chain came through last, and where the two met.
pub data Meeting { tag: Text, place_id: Int }

// The earliest that any chain reaches an animal.
pub data Contact {
  at: Moment,
  via: Meeting?,  // It's none for the animal that the chains start from.
  round: Size,    // How many links that chain has.
}

// The part of a stay that comes after its animal was reached, by a chain with this many links.
pub data Presence { stay: Stay, links: Size }

pub data Chains { reached: Map<Text, Contact>, presences: List<Presence> }

pub data Window { place_id: Int, starts_at: Moment, ends_at: Moment }

// The stays of these animals, or those that overlap these windows. Extra ones do no harm.
pub type Wanted = of_animals(List<Text>) | during(List<Window>)

pub fn follow<E>(tag: Str, since: Moment, fetch: fn(Wanted) -> List<Stay> fails E) -> Chains
    fails E {
  var reached = Map<Text, Contact>(), presences = List<Presence>()
  reached[tag] = Contact { at: since, via: none, round: 0 }
  var round: Size = 0
  loop {
    newest = reached_in(reached, round)
    if newest.is_empty() { return Chains { reached, presences } }

    risky = after_contact(reached, fetch(:of_animals(newest)))
    for stay in risky { presences.push(Presence { stay, links: round }) }

    hosts = hosts_by_place(risky)
    round += 1
    meet(edit reached, round, hosts, fetch(:during(windows(hosts))))
  }
}

fn reached_in(reached: Map<Text, Contact>, round: Size) -> List<Text> {
  reached.filter_map((tag, contact) => if contact.round == round { some(copy tag) } else { none })
}

// Cuts off the part of each stay that came before its animal was reached.
fn after_contact(reached: Map<Text, Contact>, stays: [Stay]) -> List<Stay> {
  stays.filter_map(stay => {
    contact = try reached.get(stay.tag)
    stay.since(contact.at)
  })
}

// A place's hosts are the risky stays that a visitor could meet first. Each starts no earlier than
// the one before, and ends later.
type Hosts = Map<Int, List<Stay>>

// A stay that lies inside another is left out, since whoever meets it has met the other as early.
// So a mob of a thousand that moves together costs no more than one animal.
fn hosts_by_place(risky: [Stay]) -> Hosts {
  var hosts = Hosts()
  for stay in risky.sorted_by(stay => stay.starts_at) {
    edit here = hosts.get_or_insert(stay.place_id, [])
    if here.last() is some(last) and stay.ends_at <= last.ends_at { continue }
    here.push(stay)
  }

  hosts
}

fn windows(hosts: Hosts) -> List<Window> {
  hosts.map((place_id, here) => {
    Window { place_id, starts_at: here[0].starts_at, ends_at: here[here.size - 1].ends_at }
  })
}

// Of the hosts that this stay overlaps, the one that it meets first.
fn first_met(hosts: Hosts, visitor: Stay) -> read Stay? {
  here = try hosts.get(visitor.place_id)
  host = try here.get(here.partition_point(host => host.ends_at < visitor.starts_at))
  if host.starts_at <= visitor.ends_at { host } else { none }
}

fn meet(edit reached: Map<Text, Contact>, round: Size, hosts: Hosts, visitors: [Stay]) {
  for visitor in visitors {
    host = first_met(hosts, visitor) else continue
    at = max(host.starts_at, visitor.starts_at)
    if reached.get(visitor.tag) is some(known) and known.at <= at { continue }

    via = Meeting { tag: host.tag, place_id: host.place_id }
    reached[visitor.tag] = Contact { at, via, round }
  }
}
