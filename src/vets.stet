// What vets' visits mean for a case.
import json { Json }
import sql { Row }
import ./chains { Presence, Wanted, Window }
import ./stays { Stay }
import ./tracing { TracedPlace }

part proofs/vets

pub type Result = clear | infected
pub Result is Json
pub Result is Row

// A visit that hasn't been withdrawn. A test misses a fresh infection, so a clear one says only
// that those animals hadn't caught the disease before `clear_before`.
pub data Visit is Row {
  place_id: Int,
  at: Moment,
  result: Result,
  tags: List<Text>,
  clear_before: Moment?,
} where (result == :clear) == (clear_before is not none)

// ## Cleared animals

// Each cleared animal's latest `clear_before`.
pub type Clearances = Map<Text, Moment>

pub fn clearances(sick_tag: Text, visits: [Visit]) -> Clearances {
  claim every tag: Text {
    every at: Moment {
      (result.get(tag) is some(before) and at < before) == is_cleared(sick_tag, visits, tag, at)
    }
  }

  infected =
    Set.of(visits.filter(visit => visit.result == :infected).flat_map(visit => copy visit.tags))
  var cleared = Clearances()
  for index, visit in visits {
    invariant are_latest_of(cleared, visits[..index])

    if visit.clear_before is some(before) { clear_animals(edit cleared, visit.tags, before) }
  }

  cleared.retain((tag, _) => tag != sick_tag and not infected.has(tag))
  cleared
}

fn clear_animals(edit cleared: Clearances, tags: [Text], before: Moment) {
  claim every tag: Text {
    known = (old cleared).get(tag)
    cleared.get(tag) == if tags.has(tag) { some(max(known else before, before)) } else { known }
  }

  for tag in tags { cleared[tag] = max(cleared.get(tag) else before, before) }
}

// A cleared animal is traced as if it had been nowhere before its time.
pub fn without_cleared(take found: List<Stay>, cleared: Clearances) -> List<Stay> {
  claim every tag: Text {
    every place_id: Int {
      every at: Moment {
        chains.was_at(result, tag, place_id, at)
          == (chains.was_at(old found, tag, place_id, at)
            and not (cleared.get(tag) is some(before) and at < before))
      }
    }
  }

  if cleared.is_empty() { return found }
  found.filter_map(stay => stay.since(cleared.get(stay.tag) else stay.starts_at))
}

// The visits say that this animal hadn't caught the disease by then.
spec fn is_cleared(sick_tag: Text, visits: [Visit], tag: Text, at: Moment) -> Bool {
  tag != sick_tag
    and (every visit in visits { visit.result == :clear or not visit.tags.has(tag) })
    and any visit in visits {
      visit.tags.has(tag) and visit.clear_before is some(before) and at < before
    }
}

// Visits put no animal anywhere, and hide one only before the `clear_before` of one that names it.
pub proof fn hide_only_what_they_name(
  register: List<Stay>,
  sick_tag: Text,
  visits: List<Visit>,
  tag: Text,
  place_id: Int,
  at: Moment,
) {
  claim chains.was_at(without_cleared(register, clearances(sick_tag, visits)), tag, place_id, at)
    == (chains.was_at(register, tag, place_id, at) and not is_cleared(sick_tag, visits, tag, at))
}

// Cutting each answer that a trace is given is as good as cutting the whole register.
pub proof fn cut_answers_are_right(
  register: List<Stay>,
  wanted: Wanted,
  found: List<Stay>,
  cleared: Clearances,
) {
  require chains.answers(register, wanted, found)
  claim chains.answers(without_cleared(register, cleared), wanted, without_cleared(found, cleared))
}

// ## The list

pub type Status = infected | cleared | due
pub Status is Json
pub Status is Row

pub data Listed is Row { place: TracedPlace, status: Status }

// `remaining` is the register's answer to `since_clear_visits`.
pub fn list(
  traced: [TracedPlace],
  presences: [Presence],
  visits: [Visit],
  remaining: [Stay],
) -> List<Listed> {
  proved require traced.all_distinct(place => place.place_id)

  claim tracing.is_most_urgent_first(result.map(listed => listed.place))
  claim result.all_distinct(listed => listed.place.place_id)

  // No visit takes a property that a chain reaches off the list, or makes it look less pressing.
  claim every place in traced {
    any listed in result {
      listed.place.place_id == place.place_id
        and Int(listed.place.urgency) <= Int(place.urgency)
        and listed.place.earliest_contact <= place.earliest_contact
    }
  }

  claim every visit in visits {
    visit.result == :clear or any listed in result { listed.place.place_id == visit.place_id }
  }

  claim every listed in result {
    if any visit in visits { visit.finds_infected(listed.place.place_id) } {
      listed.status == :infected and is_shown_as_infected(listed.place, traced, visits)
    } else {
      traced.has(listed.place)
        and listed.status
          == if is_cleared_place(listed.place.place_id, presences, visits, remaining) {
            :cleared
          } else {
            :due
          }
    }
  }

  infected = first_infections(visits)
  cleared = cleared_places(presences, visits, remaining)
  tracing.ranked(with_infected(traced, infected)).map(place => {
    Listed { place, status: status(infected.has(place.place_id), cleared.has(place.place_id)) }
  })
}

table status(is_infected: Bool, is_clear: Bool) -> Status {
  true  | _     => :infected
  false | true  => :cleared
  false | false => :due
}

spec fn Visit.finds_infected(self, place_id: Int) -> Bool {
  @result == :infected and @place_id == place_id
}

// It's critical from its first contact of either kind, and the rest comes from chains alone.
spec fn is_shown_as_infected(place: TracedPlace, traced: [TracedPlace], visits: [Visit]) -> Bool {
  place.urgency == :critical
    and (every visit in visits {
      if visit.finds_infected(place.place_id) { place.earliest_contact <= visit.at }
    })
    and ((any visit in visits {
      visit.finds_infected(place.place_id) and place.earliest_contact == visit.at
    })
      or any own in traced {
        own.place_id == place.place_id and place.earliest_contact == own.earliest_contact
      })
    and (every own in traced {
      if own.place_id == place.place_id {
        (place.exposed_from, place.source_from, place.animals)
          == (own.exposed_from, own.source_from, own.animals)
      }
    })
    and ((any own in traced { own.place_id == place.place_id })
      or (place.exposed_from is none and place.source_from is none and place.animals == 0))
}

// It has a clear visit, and no animal that it counts is there at or after that one's
// `clear_before`.
spec fn is_cleared_place(
  place_id: Int,
  presences: [Presence],
  visits: [Visit],
  register: [Stay],
) -> Bool {
  any visit in visits {
    visit.place_id == place_id and visit.clear_before is some(before) and every stay in register {
      if stay.place_id == place_id and tracing.is_present(stay.tag, place_id, presences) {
        stay.ends_at < before
      }
    }
  }
}

// The stays that were asked for clear just the properties that the whole register would.
pub proof fn remaining_stays_are_enough(
  register: List<Stay>,
  presences: List<Presence>,
  visits: List<Visit>,
  remaining: List<Stay>,
  place_id: Int,
) {
  require every stay in register { stay.starts_at <= stays.no_end }
  claim if chains.answers(register, since_clear_visits(visits), remaining) {
    is_cleared_place(place_id, presences, visits, remaining)
      == is_cleared_place(place_id, presences, visits, register)
  }
}

// The time of each property's earliest infected visit.
fn first_infections(visits: [Visit]) -> Map<Int, Moment> {
  claim every visit in visits {
    visit.result == :clear or (result.get(visit.place_id) is some(at) and at <= visit.at)
  }

  claim every place_id, at in result {
    any visit in visits { visit.finds_infected(place_id) and visit.at == at }
  }

  var first = Map<Int, Moment>()
  for visit in visits {
    if visit.result == :infected {
      first[visit.place_id] = min(first.get(visit.place_id) else visit.at, visit.at)
    }
  }

  first
}

// No chain starts at an infected property, since the officer opens another case for that.
fn with_infected(traced: [TracedPlace], infected: Map<Int, Moment>) -> List<TracedPlace> {
  proved require traced.all_distinct(place => place.place_id)

  claim result.all_distinct(place => place.place_id)
  claim every own in traced { result.has(raised(own, infected)) }
  claim every place_id, _ in infected {
    any place in result { place.place_id == place_id }
  }

  claim every place in result { is_raised_or_added(place, traced, infected) }

  reached = Set.of(traced.map(place => place.place_id))
  unreached = infected.filter((place_id, _) => not reached.has(place_id))
  traced.map(place => raised(place, infected))
    + unreached.map((place_id, at) => TracedPlace.unreached(place_id, :critical, at))
}

fn raised(place: TracedPlace, infected: Map<Int, Moment>) -> TracedPlace {
  at = infected.get(place.place_id) else return place
  TracedPlace { ..place, urgency: :critical, earliest_contact: min(place.earliest_contact, at) }
}

// Each property's latest `clear_before`. If any of its visits clears it, that one does.
fn last_clear_times(visits: [Visit]) -> Map<Int, Moment> {
  claim every visit in visits {
    if visit.clear_before is some(before) {
      result.get(visit.place_id) is some(last) and before <= last
    }
  }

  claim every place_id, last in result {
    any visit in visits { visit.place_id == place_id and visit.clear_before == last }
  }

  var last = Map<Int, Moment>()
  for visit in visits {
    before = visit.clear_before else continue
    last[visit.place_id] = max(last.get(visit.place_id) else before, before)
  }

  last
}

// The stays that could keep a property due. A presence isn't enough to go by, since a possible
// source's ends with its chain, and the animal may have stayed on or come back.
pub fn since_clear_visits(visits: [Visit]) -> Wanted {
  // It's enough to settle whether the latest clear visit at each property clears it.
  claim every visit in visits {
    if visit.clear_before is not none {
      any last in visits {
        last.is_last_clear_at(visit.place_id, visits) and last.is_asked_about(result)
      }
    }
  }

  times = last_clear_times(visits)
  :during(times.map((place_id, starts_at) => Window { place_id, starts_at, ends_at: stays.no_end }))
}

fn cleared_places(presences: [Presence], visits: [Visit], remaining: [Stay]) -> Set<Int> {
  claim every place_id: Int {
    result.has(place_id) == is_cleared_place(place_id, presences, visits, remaining)
  }

  times = last_clear_times(visits)
  still_there = Set.of(remaining.filter_map(stay => {
    if stay.ends_at >= try times.get(stay.place_id) {
      some((stay.place_id, copy stay.tag))
    } else {
      none
    }
  }))

  var cleared = Set.of(times.keys())
  for presence in presences {
    stay = presence.stay
    if cleared.has(stay.place_id) and still_there.has((stay.place_id, copy stay.tag)) {
      cleared.swap_remove(stay.place_id)
    }
  }

  cleared
}
