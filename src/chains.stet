// Follows chains of contact forward in time from one animal. Round 1 finds its companions, round 2
// their later companions, and so on. An animal is followed again if a longer chain reaches it
// earlier, but its companions are then sought only in the time that it has gained. Each round asks
// only for the stays that it needs, so the size of a trace doesn't depend on the size of the
// register. reversal.stet has the same search run backward.
import ./stays { Stay }

part reversal, proofs/chains, proofs/reversal

// The animal that a chain came through last, and where the two met.
pub data Meeting { tag: Text, place_id: Int }

// The earliest that any chain reaches an animal, and how.
pub data Reach {
  at: Moment,
  via: Meeting?,  // It's none for the animal that the chains start from.
  round: Size,    // How many links that chain has.
}

// The part of a stay that comes after its animal was reached, by a chain with this many links.
pub data Presence { stay: Stay, links: Size }

pub data Chains { reached: Map<Text, Reach>, presences: List<Presence> }

pub data Window { place_id: Int, starts_at: Moment, ends_at: Moment }

// The stays of these animals, or those that overlap these windows. Extra ones do no harm.
pub type Wanted = of_animals(List<Text>) | during(List<Window>)

// Chains lead from an animal, or to it from as far back as the time given.
pub type Course = forward | back_to(Moment)

// The animal that the chains are followed from, and when.
pub data Origin { tag: Text, at: Moment, course: Course = :forward }

pub fn follow<E>(origin: Origin, fetch: fn(Wanted) -> List<Stay> fails E) -> Chains fails E {
  // It finds all that chains reach and nothing else, and counts their links rightly.
  claim every register: List<Stay> {
    if succeeds and was_fetched_from(register) { result.are_right(register, origin) }
  }

  found = search(origin.as_forward(), origin.course, fetch)
  if origin.course is :forward { return found }

  spec reversed = found
  restored = mirror_chains(found)
  prove every register: List<Stay> {
    if was_fetched_from(register) { restored.are_right(register, origin) }
  } by {
    mirror_is_right(register, origin, reversed, restored)
  }

  restored
}

// Searches forward, through the stays as `course` sees them.
fn search<E>(origin: Origin, course: Course, fetch: fn(Wanted) -> List<Stay> fails E) -> Chains
    fails E {
  proved require origin.course is :forward
  claim every register: List<Stay> {
    if succeeds and was_seen_in(register) {
      result.are_right(register, origin) and result.keep_stays_whole(register)
    }
  }

  claim every register: List<Stay> {
    if succeeds and was_fetched_from(register) { was_seen_in(course.view(register)) }
  }

  var reached = Map<Text, Reach>(), presences = List<Presence>()
  reached[origin.tag] = Reach { at: origin.at, via: none, round: 0 }
  var round: Size = 0, newest = Newest()
  newest[origin.tag] = :not_yet
  loop {
    invariant every _, reach in reached { reach.round <= round }
    invariant every register: List<Stay> {
      if was_seen_in(register) {
        runs_forward(register, origin, reached)
          and has_followed(register, reached, presences, newest)
          and has_counted(register, origin, reached, presences, round)
      }
    }

    if newest.is_empty() {
      prove every register: List<Stay> {
        if was_seen_in(register) {
          has_just_the_linked(register, origin, reached)
            and has_just_their_positions(register, origin, presences)
        }
      } by {
        last_round_has_all(register, origin, reached, presences, newest, round)
      }

      return Chains { reached, presences }
    }

    spec before = reached
    spec listed = presences
    own = look(course, :of_animals(newest.keys()), fetch)
    risky = since_reached(reached, own)
    presences += risky.map(stay => Presence { stay, links: round })

    fresh = not_yet_followed(newest, risky)
    hosts = hosts_by_place(fresh)
    spans = windows(hosts)
    guests = look(course, :during(copy spans), fetch)
    next = meet(edit reached, round + 1, hosts, guests)

    prove every register: List<Stay> {
      if was_seen_in(register) {
        runs_forward(register, origin, reached)
          and has_followed(register, reached, presences, next)
          and has_counted(register, origin, reached, presences, round + 1)
      }
    } by {
      round_runs_forward(register, origin, before, reached, round, own, fresh, hosts, guests)
      round_is_followed(
        register, before, reached, listed, presences, newest, next, own, risky, fresh, hosts, spans,
        guests,
      )
      round_is_counted(register, origin, before, reached, listed, presences, round, own, risky)
    }

    newest = next
    round += 1
  }
}

// Every fetch goes through this, so that `was_fetched_from` can name them.
fn ask<E>(wanted: Wanted, fetch: fn(Wanted) -> List<Stay> fails E) -> List<Stay> fails E {
  fetch(wanted)
}

// ## What `follow` promises

pub spec fn Chains.are_right(self, register: [Stay], origin: Origin) -> Bool {
  runs_forward(register, origin, @reached)
    and has_just_the_linked(register, origin, @reached)
    and has_just_their_positions(register, origin, @presences)
}

// Going this way, `first` comes no later than `second`.
pub spec fn Course.has_in_order(self, first: Moment, second: Moment) -> Bool {
  if self is :forward { first <= second } else { second <= first }
}

spec fn Course.covers(self, at: Moment) -> Bool {
  if self is :back_to(start) { start <= at } else { true }
}

pub spec fn was_fetched_from(register: [Stay]) -> Bool {
  every ask(wanted, _) returned stays { answers(register, wanted, stays) }
}

pub spec fn answers(register: [Stay], wanted: Wanted, stays: [Stay]) -> Bool {
  (every stay in stays { register.has(stay) }) and every stay in register {
    if is_wanted(wanted, stay) { stays.has(stay) }
  }
}

spec fn is_wanted(wanted: Wanted, stay: Stay) -> Bool {
  match wanted {
    :of_animals(tags) => tags.has(stay.tag)
    :during(spans) => any span in spans {
      span.place_id == stay.place_id
        and span.starts_at <= stay.ends_at
        and stay.starts_at <= span.ends_at
    }
  }
}

// Each animal but the first was reached at an instant when it shared a place with one that had
// already been reached. The rounds break ties, so no chain goes in a circle.
pub spec fn runs_forward(register: [Stay], origin: Origin, reached: Map<Text, Reach>) -> Bool {
  every tag, reach in reached {
    match reach.via {
      none => tag == origin.tag and reach.at == origin.at
      some(via) => was_at(register, tag, via.place_id, reach.at)
        and was_at(register, via.tag, via.place_id, reach.at)
        and reached.get(via.tag) is some(nearer)
        and origin.course.has_in_order(nearer.at, reach.at)
        and (nearer.at != reach.at or nearer.round < reach.round)
    }
  }
}

// `are_right` speaks only of instants, so it would let a stay be given in pieces. `search` gives
// each as one presence, from when its animal was reached.
spec fn Chains.keep_stays_whole(self, register: [Stay]) -> Bool {
  every stay in register { is_listed(@reached, @presences, stay) }
}

spec fn is_listed(reached: Map<Text, Reach>, presences: [Presence], stay: Stay) -> Bool {
  not is_reached_by(reached, stay.tag, stay.ends_at)
    or any presence in presences { is_risky_part(reached, stay, presence.stay) }
}

// An instant at which an animal shared a place with this other one.
data Link { other: Text, place_id: Int, at: Moment }

spec fn Link.is_to(self, tag: Text, register: [Stay]) -> Bool {
  was_at(register, tag, @place_id, @at) and was_at(register, @other, @place_id, @at)
}

// A chain of at most this many links has reached the animal by this time.
pub spec fn is_linked(register: [Stay], origin: Origin, tag: Text, at: Moment, links: Int) -> Bool {
  if links <= 0 {
    return tag == origin.tag and origin.course.has_in_order(origin.at, at)
  }

  is_linked(register, origin, tag, at, links - 1) or any link: Link {
    link.is_to(tag, register)
      and origin.course.covers(link.at)
      and origin.course.has_in_order(link.at, at)
      and is_linked(register, origin, link.other, link.at, links - 1)
  }
}

pub spec fn has_just_the_linked(
  register: [Stay],
  origin: Origin,
  reached: Map<Text, Reach>,
) -> Bool {
  every tag: Text {
    every at: Moment {
      (reached.get(tag) is some(reach) and origin.course.has_in_order(reach.at, at))
        == any links: Size { is_linked(register, origin, tag, at, links) }
    }
  }
}

// An animal's being at a place at one instant, when it's no more than this many links away.
pub data Position { tag: Text, place_id: Int, at: Moment, links: Size }

pub spec fn Position.is_real(self, register: [Stay], origin: Origin) -> Bool {
  origin.course.covers(@at)
    and was_at(register, @tag, @place_id, @at)
    and is_linked(register, origin, @tag, @at, @links)
}

pub spec fn Position.is_in(self, presences: [Presence]) -> Bool {
  any presence in presences {
    presence.stay.tag == @tag
      and presence.stay.place_id == @place_id
      and presence.stay.starts_at <= @at <= presence.stay.ends_at
      and presence.links <= @links
  }
}

pub spec fn has_just_their_positions(
  register: [Stay],
  origin: Origin,
  presences: [Presence],
) -> Bool {
  every position: Position {
    position.is_in(presences) == position.is_real(register, origin)
  }
}

pub spec fn was_at(stays: [Stay], tag: Text, place_id: Int, at: Moment) -> Bool {
  any stay in stays {
    stay.tag == tag and stay.place_id == place_id and stay.starts_at <= at <= stay.ends_at
  }
}

spec fn is_reached_by(reached: Map<Text, Reach>, tag: Text, at: Moment) -> Bool {
  reached.get(tag) is some(reach) and reach.at <= at
}

// ## The steps of a round

// The animals that the last round reached, for the first time or earlier than before.
type Newest = Map<Text, Followed>

// How much of an animal's time the earlier rounds have followed.
type Followed = not_yet | since(Moment)

// Cuts off the part of each stay that came before its animal was reached.
fn since_reached(reached: Map<Text, Reach>, stays: [Stay]) -> List<Stay> {
  claim every risky in result {
    any stay in stays { is_risky_part(reached, stay, risky) }
  }

  claim every stay in stays {
    if is_reached_by(reached, stay.tag, stay.ends_at) {
      any risky in result { is_risky_part(reached, stay, risky) }
    }
  }

  stays.filter_map(stay => {
    reach = try reached.get(stay.tag)
    stay.since(reach.at)
  })
}

// Cuts off the part of each stay that an earlier round followed, which can reach nobody sooner.
// Otherwise each link of a long chain that leads to one feedlot would read its whole herd again.
fn not_yet_followed(newest: Newest, risky: [Stay]) -> List<Stay> {
  claim every fresh in result {
    any stay in risky { is_fresh_part(newest, stay, fresh) }
  }

  claim every stay in risky {
    if has_fresh_part(newest, stay) {
      any fresh in result { is_fresh_part(newest, stay, fresh) }
    }
  }

  risky.filter_map(stay => match try newest.get(stay.tag) {
    :since(from) => stay.before(from)
    :not_yet => some(copy stay)
  })
}

// A place's hosts are the risky stays that a guest, which is any other stay there, could meet
// first. Each starts no earlier than the one before, and ends later.
type Hosts = Map<Int, List<Stay>>

// A stay that lies inside another is left out, since whoever meets it has met the other as early.
// So a mob of a thousand that moves together costs no more than one animal.
fn hosts_by_place(risky: [Stay]) -> Hosts {
  claim are_in_order(result) and are_among(result, risky)
  claim every stay in risky { has_host_around(result, stay) }

  var hosts = Hosts()
  by_start = risky.sorted_by(stay => stay.starts_at)
  for index, stay in by_start {
    invariant are_in_order(hosts)
    invariant are_among(hosts, by_start[..index])
    invariant every done in by_start[..index] { has_host_around(hosts, done) }

    edit here = hosts.get_or_insert(stay.place_id, [])
    if here.last() is some(last) and stay.ends_at <= last.ends_at { continue }
    here.push(stay)
  }

  hosts
}

// Each host has its own, since a busy place may have had any number of animals between two.
fn windows(hosts: Hosts) -> List<Window> {
  claim every _, here in hosts {
    every host in here {
      any window in result { window.surrounds(host) }
    }
  }

  hosts.values().flat_map(here => here.map(host => {
    Window { place_id: host.place_id, starts_at: host.starts_at, ends_at: host.ends_at }
  }))
}

// Of the hosts that this stay overlaps, the one that it meets first.
fn first_met(hosts: Hosts, guest: Stay) -> read Stay? {
  proved require are_in_order(hosts)
  claim if result is some(first) {
    hosts_at(hosts, guest.place_id).has(first) and overlap(first, guest)
  }

  claim every other in hosts_at(hosts, guest.place_id) {
    if overlap(other, guest) { result is some(first) and first.starts_at <= other.starts_at }
  }

  here = try hosts.get(guest.place_id)
  host = try here.get(here.partition_point(host => host.ends_at < guest.starts_at))
  if host.starts_at <= guest.ends_at { host } else { none }
}

fn meet(edit reached: Map<Text, Reach>, round: Size, hosts: Hosts, guests: [Stay]) -> Newest {
  proved require are_in_order(hosts)
  claim only_gets_earlier(old reached, reached)
  claim every tag, reach in reached {
    (old reached).get(tag) == reach
      or (reach.round == round and is_meeting(hosts, guests, tag, reach))
  }

  claim every guest in guests { has_met_hosts(reached, hosts, guest) }
  claim are_changes(result, old reached, reached)

  var newest = Newest()
  for guest in guests {
    host = first_met(hosts, guest) else continue
    at = max(host.starts_at, guest.starts_at)
    followed: Followed = if reached.get(guest.tag) is some(known) {
      :since(known.at)
    } else {
      :not_yet
    }

    if followed is :since(from) and from <= at { continue }

    // If this round has already reached it, that time hasn't been followed, so the first entry
    // stands.
    if not newest.has(guest.tag) { newest[guest.tag] = followed }
    via = Meeting { tag: host.tag, place_id: host.place_id }
    reached[guest.tag] = Reach { at, via, round }
  }

  newest
}
