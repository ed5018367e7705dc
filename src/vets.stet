// What vets' visits mean for a case.
import json { Json }
import sql { Row }
import ./stays { Stay }
import ./tracing { TracedPlace }

pub type Result = clear | infected
pub Result is Json
pub Result is Row

// A visit that hasn't been withdrawn. A test misses a fresh infection, so a clear one says only
// that those animals hadn't caught the disease before `clear_before`.
pub data Visit is Row {
  place_id: Int,
  at: Moment,
  result: Result,
  tags: List<Text>,
  clear_before: Moment?,
} where (result == :clear) == (clear_before is not none)

// ## Cleared animals

// Each cleared animal's latest `clear_before`.
pub type Clearances = Map<Text, Moment>

pub fn clearances(sick_tag: Text, visits: [Visit]) -> Clearances {
  var cleared = Clearances()
  for visit in visits {
    before = visit.clear_before else continue
    for tag in visit.tags { cleared[tag] = max(cleared.get(tag) else before, before) }
  }

  for visit in visits {
    if visit.result == :infected {
      for tag in visit.tags { cleared.swap_remove(tag) }
    }
  }

  cleared.swap_remove(sick_tag)
  cleared
}

// A cleared animal is traced as if it had been nowhere before its time.
pub fn without_cleared(take found: List<Stay>, cleared: Clearances) -> List<Stay> {
  if cleared.is_empty() { return found }
  found.filter_map(stay => stay.since(cleared.get(stay.tag) else stay.starts_at))
}

// ## The list

pub type Status = infected | due
pub Status is Json
pub Status is Row

pub data Listed is Row { place: TracedPlace, status: Status }

pub fn list(traced: [TracedPlace], visits: [Visit]) -> List<Listed> {
  infected = first_infections(visits)
  tracing.ranked(with_infected(traced, infected)).map(place => {
    Listed { place, status: if infected.has(place.place_id) { :infected } else { :due } }
  })
}

// The time of each property's earliest infected visit.
fn first_infections(visits: [Visit]) -> Map<Int, Moment> {
  var first = Map<Int, Moment>()
  for visit in visits {
    if visit.result == :infected {
      first[visit.place_id] = min(first.get(visit.place_id) else visit.at, visit.at)
    }
  }

  first
}

// No chain starts at an infected property, since the officer opens another case for that.
fn with_infected(traced: [TracedPlace], infected: Map<Int, Moment>) -> List<TracedPlace> {
  var places = Map.of(traced, place => (place.place_id, place))
  for place_id, at in infected {
    edit place = places.get_or_insert(place_id, TracedPlace.unreached(place_id, :critical, at))
    place.urgency = :critical
    place.earliest_contact = min(place.earliest_contact, at)
  }

  places.values()
}
