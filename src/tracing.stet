// Traces a sick animal forward to those it may have infected, and backward to its possible sources,
// and ranks the places that they were at.
import json { Json }
import sql { Row }
import ./chains { Chains, Contact, Origin, Presence, Wanted }
import ./stays { Stay }

part proofs/tracing

pub data SickAnimal {
  tag: Text,
  sources_from: Moment,     // How far back to look for sources.
  infectious_from: Moment,  // The earliest that it could have passed the disease on.
  found_at: Moment,         // The latest that it could have caught it.
}

// The most urgent comes first.
pub type Urgency = critical | high | medium | low
pub Urgency is Json
pub Urgency is Row

type Direction = forward | backward

fn SickAnimal.origin(self, direction: Direction) -> Origin {
  match direction {
    :forward => Origin { tag: @tag, at: @infectious_from }
    :backward => Origin { tag: @tag, at: @found_at, course: :back_to(@sources_from) }
  }
}

// A herd that may have given the disease ranks a step below one as close that may have caught it.
table urgency(direction: Direction, links: Size) -> Urgency {
  :forward  | 0 => :critical
  :forward  | 1 => :high
  :backward | 0 => :high
  :forward  | 2 => :medium
  :backward | 1 => :medium
  _         | _ => :low
}

// README.md's scale, which shares nothing with that table.
spec fn scale(direction: Direction, links: Size) -> Urgency {
  steps = if direction is :forward { links } else { links + 1 }
  [Urgency.critical, :high, :medium].get(steps) else :low
}

pub data TracedPlace is Row {
  place_id: Int,
  urgency: Urgency,
  earliest_contact: Moment,  // The earlier of the next two.
  exposed_from: Moment?,  // When an animal that may have caught the disease was first there.
  source_from: Moment?,  // When an animal that may have passed it to the sick one was first there.
  animals: Size,
}

// `exposure` is the earliest that it could have caught the disease from the sick animal, and
// `source` is the latest that it could have passed the disease toward it.
pub data TracedAnimal { exposure: Contact? = none, source: Contact? = none }

pub data Trace { places: List<TracedPlace>, animals: Map<Text, TracedAnimal> }

pub fn of<E>(sick: SickAnimal, fetch: fn(Wanted) -> List<Stay> fails E) -> Trace fails E {
  claim if succeeds { is_most_urgent_first(result.places) }

  forward = chains.follow(sick.origin(:forward), fetch)
  backward = chains.follow(sick.origin(:backward), fetch)

  var animals = Map<Text, TracedAnimal>()
  for tag, contact in forward.reached { animals[tag] = TracedAnimal { exposure: contact } }
  for tag, contact in backward.reached {
    animals.get_or_insert(tag, TracedAnimal {}).source = contact
  }

  Trace { places: ranked(places_of(forward.presences, backward.presences)), animals }
}

spec fn is_most_urgent_first(places: [TracedPlace]) -> Bool {
  every i, lower in places {
    every upper in places[..i] {
      Int(upper.urgency) < Int(lower.urgency)
        or (upper.urgency == lower.urgency and upper.earliest_contact <= lower.earliest_contact)
    }
  }
}

// ## Places

fn places_of(forward: [Presence], backward: [Presence]) -> List<TracedPlace> {
  claim lists_all(result, forward) and lists_all(result, backward)
  claim every place in result { place.sums_up(forward, backward) }
  claim result.all_distinct(place => place.place_id)

  var tallies = Map<Int, Tally>()
  for index, presence in forward {
    invariant are_tallied(tallies, forward[..index], [])

    tally(edit tallies, :forward, presence)
  }

  for index, presence in backward {
    invariant are_tallied(tallies, forward, backward[..index])

    tally(edit tallies, :backward, presence)
  }

  tallies.map((_, each) => TracedPlace { ..each.place, animals: each.tags.size })
}

data Tally { place: TracedPlace, tags: Set<Text> = Set() }

fn tally(edit tallies: Map<Int, Tally>, direction: Direction, presence: Presence) {
  (place_id, at) = (presence.stay.place_id, presence.stay.starts_at)
  level = urgency(direction, presence.links)
  first = TracedPlace {
    place_id,
    urgency: level,
    earliest_contact: at,
    exposed_from: none,
    source_from: none,
    animals: 0,
  }

  edit found = tallies.get_or_insert(place_id, Tally { place: first })
  found.tags.add(presence.stay.tag)

  edit place = found.place
  if Int(level) < Int(place.urgency) { place.urgency = level }
  place.earliest_contact = min(place.earliest_contact, at)
  match direction {
    :forward => place.exposed_from = min(place.exposed_from else at, at)
    :backward => place.source_from = min(place.source_from else at, at)
  }
}

// Of two places that are as urgent, the disease has had longer to spread at the earlier one.
fn ranked(places: [TracedPlace]) -> List<TracedPlace> {
  claim is_permutation(result, places) and is_most_urgent_first(result)

  places.sorted_by(place => (Int(place.urgency), place.earliest_contact, place.place_id))
}
