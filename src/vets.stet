// What vets' visits mean for a case.
import json { Json }
import sql { Row }
import ./chains { Presence, Wanted, Window }
import ./stays { Stay }
import ./tracing { TracedPlace }

pub type Result = clear | infected
pub Result is Json
pub Result is Row

// A visit that hasn't been withdrawn. A test misses a fresh infection, so a clear one says only
// that those animals hadn't caught the disease before `clear_before`.
pub data Visit is Row {
  place_id: Int,
  at: Moment,
  result: Result,
  tags: List<Text>,
  clear_before: Moment?,
} where (result == :clear) == (clear_before is not none)

// ## Cleared animals

// Each cleared animal's latest `clear_before`.
pub type Clearances = Map<Text, Moment>

pub fn clearances(sick_tag: Text, visits: [Visit]) -> Clearances {
  var cleared = Clearances()
  for visit in visits {
    before = visit.clear_before else continue
    for tag in visit.tags { cleared[tag] = max(cleared.get(tag) else before, before) }
  }

  for visit in visits {
    if visit.result == :infected {
      for tag in visit.tags { cleared.swap_remove(tag) }
    }
  }

  cleared.swap_remove(sick_tag)
  cleared
}

// A cleared animal is traced as if it had been nowhere before its time.
pub fn without_cleared(take found: List<Stay>, cleared: Clearances) -> List<Stay> {
  if cleared.is_empty() { return found }
  found.filter_map(stay => stay.since(cleared.get(stay.tag) else stay.starts_at))
}

// ## The list

pub type Status = infected | cleared | due
pub Status is Json
pub Status is Row

pub data Listed is Row { place: TracedPlace, status: Status }

// `remaining` is the register's answer to `since_clear_visits`.
pub fn list(
  traced: [TracedPlace],
  presences: [Presence],
  visits: [Visit],
  remaining: [Stay],
) -> List<Listed> {
  infected = first_infections(visits)
  cleared = cleared_places(presences, visits, remaining)
  tracing.ranked(with_infected(traced, infected)).map(place => {
    Listed { place, status: status(infected.has(place.place_id), cleared.has(place.place_id)) }
  })
}

table status(is_infected: Bool, is_cleared: Bool) -> Status {
  true  | _     => :infected
  false | true  => :cleared
  false | false => :due
}

// The time of each property's earliest infected visit.
fn first_infections(visits: [Visit]) -> Map<Int, Moment> {
  var first = Map<Int, Moment>()
  for visit in visits {
    if visit.result == :infected {
      first[visit.place_id] = min(first.get(visit.place_id) else visit.at, visit.at)
    }
  }

  first
}

// No chain starts at an infected property, since the officer opens another case for that.
fn with_infected(traced: [TracedPlace], infected: Map<Int, Moment>) -> List<TracedPlace> {
  var places = Map.of(traced, place => (place.place_id, place))
  for place_id, at in infected {
    edit place = places.get_or_insert(place_id, TracedPlace.unreached(place_id, :critical, at))
    place.urgency = :critical
    place.earliest_contact = min(place.earliest_contact, at)
  }

  places.values()
}

// Each property's latest `clear_before`. If any of its visits clears it, that one does.
fn last_clear_times(visits: [Visit]) -> Map<Int, Moment> {
  var last = Map<Int, Moment>()
  for visit in visits {
    before = visit.clear_before else continue
    last[visit.place_id] = max(last.get(visit.place_id) else before, before)
  }

  last
}

// The stays that could keep a property due. A presence isn't enough to go by, since a possible
// source's ends with its chain, and the animal may have stayed on or come back.
pub fn since_clear_visits(visits: [Visit]) -> Wanted {
  :during(last_clear_times(visits)
    .map((place_id, starts_at) => { Window { place_id, starts_at, ends_at: stays.no_end } }))
}

fn cleared_places(presences: [Presence], visits: [Visit], remaining: [Stay]) -> Set<Int> {
  times = last_clear_times(visits)
  still_there = Set.of(remaining.filter_map(stay => {
    if stay.ends_at >= try times.get(stay.place_id) {
      some((stay.place_id, copy stay.tag))
    } else {
      none
    }
  }))

  var cleared = Set.of(times.keys())
  for presence in presences {
    stay = presence.stay
    if cleared.has(stay.place_id) and still_there.has((stay.place_id, copy stay.tag)) {
      cleared.swap_remove(stay.place_id)
    }
  }

  cleared
}
