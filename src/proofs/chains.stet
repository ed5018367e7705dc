part of chains

// ## The terms that the steps of a round use

spec fn overlap(a: Stay, b: Stay) -> Bool {
  a.place_id == b.place_id and a.starts_at <= b.ends_at and b.starts_at <= a.ends_at
}

spec fn Window.surrounds(self, stay: Stay) -> Bool {
  @place_id == stay.place_id and @starts_at <= stay.starts_at and stay.ends_at <= @ends_at
}

spec fn is_risky_part(reached: Map<Text, Contact>, stay: Stay, risky: Stay) -> Bool {
  reached.get(stay.tag) is some(contact)
    and risky.tag == stay.tag
    and risky.place_id == stay.place_id
    and risky.starts_at == max(stay.starts_at, contact.at)
    and risky.ends_at == stay.ends_at
}

spec fn hosts_at(hosts: Hosts, place_id: Int) -> [Stay] { hosts.get(place_id) else [] }

spec fn are_in_order(hosts: Hosts) -> Bool {
  every place_id, here in hosts {
    here.size > 0
      and (every host in here { host.place_id == place_id })
      and every i in 0..here.size {
        every j in 0..i {
          here[j].starts_at <= here[i].starts_at and here[j].ends_at < here[i].ends_at
        }
      }
  }
}

spec fn are_among(hosts: Hosts, stays: [Stay]) -> Bool {
  every _, here in hosts {
    every host in here { stays.has(host) }
  }
}

spec fn has_host_around(hosts: Hosts, stay: Stay) -> Bool {
  any host in hosts_at(hosts, stay.place_id) {
    host.starts_at <= stay.starts_at and stay.ends_at <= host.ends_at
  }
}

spec fn only_gets_earlier(before: Map<Text, Contact>, after: Map<Text, Contact>) -> Bool {
  every tag, was in before {
    after.get(tag) is some(now) and (now == was or now.at < was.at)
  }
}

spec fn is_meeting(hosts: Hosts, visitors: [Stay], tag: Text, contact: Contact) -> Bool {
  contact.via is some(via)
    and was_at(hosts_at(hosts, via.place_id), via.tag, via.place_id, contact.at)
    and was_at(visitors, tag, via.place_id, contact.at)
}

spec fn has_met_hosts(reached: Map<Text, Contact>, hosts: Hosts, visitor: Stay) -> Bool {
  every host in hosts_at(hosts, visitor.place_id) {
    if overlap(host, visitor) {
      is_reached_by(reached, visitor.tag, max(host.starts_at, visitor.starts_at))
    }
  }
}

// ## A round keeps what `follow` promises

// The animals that earlier rounds reached have been followed to all their places and companions.
spec fn has_followed(
  register: [Stay],
  reached: Map<Text, Contact>,
  presences: [Presence],
  round: Int,
) -> Bool {
  every giver in register {
    if reached.get(giver.tag) is some(contact) and contact.round < round {
      is_listed(reached, presences, giver)
        and every taker in register { passes_on(reached, giver, taker) }
    }
  }
}

proof fn round_runs_forward(
  register: [Stay],
  first: Text,
  since: Moment,
  before: Map<Text, Contact>,
  after: Map<Text, Contact>,
  round: Int,
  own: [Stay],
  risky: [Stay],
  hosts: Hosts,
  visitors: [Stay],
) {
  require runs_forward(register, first, since, before)
  require every _, contact in before { contact.round <= round }
  require every stay in own { register.has(stay) }
  require every stay in visitors { register.has(stay) }
  require every part in risky {
    any stay in own { is_risky_part(before, stay, part) }
  }

  require are_among(hosts, risky), only_gets_earlier(before, after)
  require every tag, contact in after {
    before.get(tag) == contact
      or (contact.round == round + 1 and is_meeting(hosts, visitors, tag, contact))
  }

  claim runs_forward(register, first, since, after)
}

proof fn round_is_followed(
  register: [Stay],
  before: Map<Text, Contact>,
  after: Map<Text, Contact>,
  listed: [Presence],
  presences: [Presence],
  round: Int,
  newest: List<Text>,
  own: [Stay],
  risky: [Stay],
  hosts: Hosts,
  spans: List<Window>,
  visitors: [Stay],
) {
  require has_followed(register, before, listed, round)
  require every tag, contact in before {
    if contact.round == round { newest.has(tag) }
  }

  require answers(register, :of_animals(newest), own), answers(register, :during(spans), visitors)
  require every stay in own {
    if is_reached_by(before, stay.tag, stay.ends_at) {
      any part in risky { is_risky_part(before, stay, part) }
    }
  }

  require every presence in listed { presences.has(presence) }
  require every stay in risky {
    any presence in presences { presence.stay == stay }
  }

  require are_in_order(hosts), every stay in risky { has_host_around(hosts, stay) }
  require every _, here in hosts {
    every host in here {
      any window in spans { window.surrounds(host) }
    }
  }

  require only_gets_earlier(before, after)
  require every tag, contact in after { before.get(tag) == contact or contact.round == round + 1 }
  require every visitor in visitors { has_met_hosts(after, hosts, visitor) }
  claim has_followed(register, after, presences, round + 1)
}
