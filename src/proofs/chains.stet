part of chains

// ## The terms that the steps of a round use

spec fn overlap(a: Stay, b: Stay) -> Bool {
  a.place_id == b.place_id and a.starts_at <= b.ends_at and b.starts_at <= a.ends_at
}

spec fn Window.surrounds(self, stay: Stay) -> Bool {
  @place_id == stay.place_id and @starts_at <= stay.starts_at and stay.ends_at <= @ends_at
}

spec fn is_part_of(stay: Stay, part: Stay) -> Bool {
  part.tag == stay.tag
    and part.place_id == stay.place_id
    and stay.starts_at <= part.starts_at
    and part.ends_at <= stay.ends_at
}

spec fn is_risky_part(reached: Map<Text, Reach>, stay: Stay, risky: Stay) -> Bool {
  reached.get(stay.tag) is some(reach)
    and risky.tag == stay.tag
    and risky.place_id == stay.place_id
    and risky.starts_at == max(stay.starts_at, reach.at)
    and risky.ends_at == stay.ends_at
}

spec fn has_fresh_part(newest: Newest, stay: Stay) -> Bool {
  newest.get(stay.tag) is some(followed)
    and not (followed is :since(from) and from <= stay.starts_at)
}

spec fn is_fresh_part(newest: Newest, stay: Stay, fresh: Stay) -> Bool {
  newest.get(stay.tag) is some(followed)
    and fresh.tag == stay.tag
    and fresh.place_id == stay.place_id
    and fresh.starts_at == stay.starts_at
    and fresh.ends_at
      == if followed is :since(from) { min(stay.ends_at, from - 1us) } else { stay.ends_at }
}

spec fn hosts_at(hosts: Hosts, place_id: Int) -> [Stay] { hosts.get(place_id) else [] }

spec fn are_in_order(hosts: Hosts) -> Bool {
  every place_id, here in hosts {
    here.size > 0
      and (every host in here { host.place_id == place_id })
      and every i in 0..here.size {
        every j in 0..i {
          here[j].starts_at <= here[i].starts_at and here[j].ends_at < here[i].ends_at
        }
      }
  }
}

spec fn are_among(hosts: Hosts, stays: [Stay]) -> Bool {
  every _, here in hosts {
    every host in here { stays.has(host) }
  }
}

spec fn has_host_around(hosts: Hosts, stay: Stay) -> Bool {
  any host in hosts_at(hosts, stay.place_id) {
    host.starts_at <= stay.starts_at and stay.ends_at <= host.ends_at
  }
}

spec fn only_gets_earlier(before: Map<Text, Reach>, after: Map<Text, Reach>) -> Bool {
  every tag, was in before {
    after.get(tag) is some(now) and (now == was or now.at < was.at)
  }
}

spec fn are_changes(newest: Newest, before: Map<Text, Reach>, after: Map<Text, Reach>) -> Bool {
  (every tag, reach in after { newest.has(tag) or before.get(tag) == reach })
    and every tag, followed in newest { followed.start() == before.get(tag)?.at }
}

spec fn Followed.start(self) -> Moment? {
  if self is :since(from) { from } else { none }
}

spec fn is_meeting(hosts: Hosts, guests: [Stay], tag: Text, reach: Reach) -> Bool {
  reach.via is some(via)
    and was_at(hosts_at(hosts, via.place_id), via.tag, via.place_id, reach.at)
    and was_at(guests, tag, via.place_id, reach.at)
}

spec fn has_met_hosts(reached: Map<Text, Reach>, hosts: Hosts, guest: Stay) -> Bool {
  every host in hosts_at(hosts, guest.place_id) {
    if overlap(host, guest) {
      is_reached_by(reached, guest.tag, max(host.starts_at, guest.starts_at))
    }
  }
}

// ## A round keeps what `follow` promises

// The animals that earlier rounds reached have been followed to all their places, and to all their
// companions from the time that those rounds gave them.
spec fn has_followed(
  register: [Stay],
  reached: Map<Text, Reach>,
  presences: [Presence],
  newest: Newest,
) -> Bool {
  every giver in register {
    (newest.has(giver.tag) or is_listed(reached, presences, giver))
      and if followed_since(reached, newest, giver.tag) is some(from) {
        every taker in register { passes_on_from(from, reached, giver, taker) }
      }
  }
}

spec fn followed_since(reached: Map<Text, Reach>, newest: Newest, tag: Text) -> Moment? {
  if newest.get(tag) is some(followed) { followed.start() } else { reached.get(tag)?.at }
}

spec fn passes_on_from(from: Moment, reached: Map<Text, Reach>, giver: Stay, taker: Stay) -> Bool {
  at = max(from, max(giver.starts_at, taker.starts_at))
  giver.place_id != taker.place_id
    or at > min(giver.ends_at, taker.ends_at)
    or is_reached_by(reached, taker.tag, at)
}

proof fn round_runs_forward(
  register: [Stay],
  origin: Origin,
  before: Map<Text, Reach>,
  after: Map<Text, Reach>,
  round: Int,
  own: [Stay],
  fresh: [Stay],
  hosts: Hosts,
  guests: [Stay],
) {
  require origin.course is :forward, runs_forward(register, origin, before)
  require every _, reach in before { reach.round <= round }
  require every stay in own { register.has(stay) }
  require every stay in guests { register.has(stay) }
  require every part in fresh {
    is_reached_by(before, part.tag, part.starts_at) and any stay in own { is_part_of(stay, part) }
  }

  require are_among(hosts, fresh), only_gets_earlier(before, after)
  require every tag, reach in after {
    before.get(tag) == reach or (reach.round == round + 1 and is_meeting(hosts, guests, tag, reach))
  }

  claim runs_forward(register, origin, after)
  claim adds_only_companions(register, before, after)
}

proof fn round_is_followed(
  register: [Stay],
  before: Map<Text, Reach>,
  after: Map<Text, Reach>,
  listed: [Presence],
  presences: [Presence],
  newest: Newest,
  next: Newest,
  own: [Stay],
  risky: [Stay],
  fresh: [Stay],
  hosts: Hosts,
  spans: List<Window>,
  guests: [Stay],
) {
  require has_followed(register, before, listed, newest)
  require answers(register, :of_animals(newest.keys()), own),
    answers(register, :during(spans), guests)
  require every stay in own {
    if is_reached_by(before, stay.tag, stay.ends_at) {
      any part in risky { is_risky_part(before, stay, part) }
    }
  }

  require every presence in listed { presences.has(presence) }
  require every stay in risky {
    any presence in presences { presence.stay == stay }
  }

  require every stay in risky {
    if has_fresh_part(newest, stay) {
      any part in fresh { is_fresh_part(newest, stay, part) }
    }
  }

  require are_in_order(hosts), every stay in fresh { has_host_around(hosts, stay) }
  require every _, here in hosts {
    every host in here {
      any window in spans { window.surrounds(host) }
    }
  }

  require only_gets_earlier(before, after), are_changes(next, before, after)
  require every guest in guests { has_met_hosts(after, hosts, guest) }
  claim has_followed(register, after, presences, next)
  claim adds_all_companions(register, before, after)
  claim every stay in register { is_listed(before, presences, stay) }
}

// ## Each round adds one link

spec fn adds_only_companions(
  register: [Stay],
  before: Map<Text, Reach>,
  after: Map<Text, Reach>,
) -> Bool {
  every tag, reach in after {
    before.get(tag) == reach
      or (reach.via is some(via)
        and Link { other: via.tag, place_id: via.place_id, at: reach.at }.is_to(tag, register)
        and is_reached_by(before, via.tag, reach.at))
  }
}

spec fn adds_all_companions(
  register: [Stay],
  before: Map<Text, Reach>,
  after: Map<Text, Reach>,
) -> Bool {
  every tag: Text {
    every link: Link {
      if link.is_to(tag, register) and is_reached_by(before, link.other, link.at) {
        is_reached_by(after, tag, link.at)
      }
    }
  }
}

spec fn is_within(register: [Stay], origin: Origin, reached: Map<Text, Reach>, links: Int) -> Bool {
  origin.course is :forward and every tag: Text {
    every at: Moment {
      is_reached_by(reached, tag, at) == is_linked(register, origin, tag, at, links)
    }
  }
}

// The search has the animals within `round` links, and the positions within one fewer.
spec fn has_counted(
  register: [Stay],
  origin: Origin,
  reached: Map<Text, Reach>,
  presences: [Presence],
  round: Int,
) -> Bool {
  opaque
  is_within(register, origin, reached, round)
    and (every presence in presences { presence.links < round })
    and (every position: Position {
      if position.is_in(presences) { position.is_real(register, origin) }
    })
    and every position: Position {
      if position.links < round and position.is_real(register, origin) { position.is_in(presences) }
    }
}

proof fn more_links_reach_as_far(
  register: [Stay],
  origin: Origin,
  tag: Text,
  at: Moment,
  fewer: Int,
  more: Int,
) {
  require 0 <= fewer <= more, is_linked(register, origin, tag, at, fewer)
  claim is_linked(register, origin, tag, at, more)

  if fewer < more {
    more_links_reach_as_far(register, origin, tag, at, fewer, more - 1)
  }
}

proof fn round_is_counted(
  register: [Stay],
  origin: Origin,
  before: Map<Text, Reach>,
  after: Map<Text, Reach>,
  listed: [Presence],
  presences: [Presence],
  round: Size,
  own: [Stay],
  risky: [Stay],
) {
  require has_counted(register, origin, before, listed, round), only_gets_earlier(before, after)
  require adds_only_companions(register, before, after),
    adds_all_companions(register, before, after)
  require every stay in register { is_listed(before, presences, stay) }
  require every stay in own { register.has(stay) }
  require every part in risky {
    any stay in own { is_risky_part(before, stay, part) }
  }

  require presences == listed + risky.map(stay => Presence { stay, links: round })
  claim has_counted(register, origin, after, presences, round + 1)

  prove every position: Position {
    if position.is_in(presences) and not position.is_in(listed) {
      position.is_real(register, origin)
    }
  } by {
    more_links_reach_as_far(register, origin, position.tag, position.at, round, position.links)
  }
}

proof fn no_chain_goes_further(
  register: [Stay],
  origin: Origin,
  reached: Map<Text, Reach>,
  round: Size,
  links: Int,
) {
  require round <= links, is_within(register, origin, reached, round)
  require adds_all_companions(register, reached, reached)
  claim is_within(register, origin, reached, links)

  if round < links {
    no_chain_goes_further(register, origin, reached, round, links - 1)
  }
}

proof fn last_round_has_all(
  register: [Stay],
  origin: Origin,
  reached: Map<Text, Reach>,
  presences: [Presence],
  newest: Newest,
  round: Size,
) {
  require has_counted(register, origin, reached, presences, round)
  require has_followed(register, reached, presences, newest), newest.is_empty()
  claim has_just_the_linked(register, origin, reached)
  claim has_just_their_positions(register, origin, presences)

  prove every links: Size {
    every tag: Text {
      every at: Moment {
        if is_linked(register, origin, tag, at, links) { is_reached_by(reached, tag, at) }
      }
    }
  } by {
    more_links_reach_as_far(register, origin, tag, at, links, max(links, round))
    no_chain_goes_further(register, origin, reached, round, max(links, round))
  }
}
