// Traces a sick animal forward to those it may have infected, and backward to its possible sources,
// and ranks the places that they were at.
import json { Json }
import sql { Row }
import ./chains { Chains, Origin, Position, Presence, Reach, Wanted }
import ./stays { Stay }

part exposures, proofs/exposures, proofs/tracing

pub data SickAnimal {
  tag: Text,
  sources_from: Moment,     // How far back to look for sources.
  infectious_from: Moment,  // The earliest that it could have passed the disease on.
  found_at: Moment,         // The latest that it could have caught it.
}

// The most urgent comes first.
pub type Urgency = critical | high | medium | low
pub Urgency is Json
pub Urgency is Row

type Direction = forward | backward

// A herd that may have given the disease ranks a step below one as close that may have caught it.
table urgency(direction: Direction, links: Size) -> Urgency {
  :forward  | 0 => :critical
  :forward  | 1 => :high
  :backward | 0 => :high
  :forward  | 2 => :medium
  :backward | 1 => :medium
  _         | _ => :low
}

pub data TracedPlace is Row {
  place_id: Int,
  urgency: Urgency,
  earliest_contact: Moment,  // The earliest of the next two, and of any infected visit.
  exposed_from: Moment?,  // When an animal that may have caught the disease was first there.
  source_from: Moment?,  // When an animal that may have passed it to the sick one was first there.
  animals: Size,
}

// A place that no chain has added anything to.
pub fn TracedPlace.unreached(place_id: Int, level: Urgency, at: Moment) -> TracedPlace {
  TracedPlace {
    place_id,
    urgency: level,
    earliest_contact: at,
    exposed_from: none,
    source_from: none,
    animals: 0,
  }
}

// `exposure` is the earliest that it could have caught the disease from the sick animal, and
// `source` is the latest that it could have passed the disease toward it.
pub data TracedAnimal { exposure: Reach? = none, source: Reach? = none }

// A place counts the animals that have one of `presences` there.
pub data Trace {
  places: List<TracedPlace>,
  animals: Map<Text, TracedAnimal>,
  presences: List<Presence>,
  contacts: Map<Int, Contact>,  // By the place that they were brought to.
}

pub fn of<E>(sick: SickAnimal, fetch: fn(Wanted) -> List<Stay> fails E) -> Trace fails E {
  claim if succeeds { is_most_urgent_first(result.places) }
  claim if succeeds { result.places.all_distinct(place => place.place_id) }
  claim every register: List<Stay> {
    if succeeds and chains.was_fetched_from(register) {
      has_the_places(register, sick, result.places)
        and has_the_animals(register, sick, result.animals)
        and has_the_counted(register, sick, result.presences)
    }
  }

  claim every register: List<Stay> {
    if succeeds and chains.was_fetched_from(register) {
      has_the_contacts(register, result.places, result.animals, result.contacts)
        and are_on_chains(register, sick, result.places, result.contacts)
    }
  }

  forward = chains.follow(Origin { tag: sick.tag, at: sick.infectious_from }, fetch)
  backward = chains.follow(
    Origin { tag: sick.tag, at: sick.found_at, course: :back_to(sick.sources_from) },
    fetch,
  )

  places = ranked(places_of(forward.presences, backward.presences))
  prove every register: List<Stay> {
    if chains.was_fetched_from(register) { has_the_places(register, sick, places) }
  } by {
    places_are_right(register, sick, forward.presences, backward.presences, places)
  }

  prove every register: List<Stay> {
    if chains.was_fetched_from(register) {
      has_the_counted(register, sick, forward.presences + backward.presences)
    }
  } by {
    presences_are_counted(register, sick, forward.presences, backward.presences)
  }

  animals = animals_of(forward.reached, backward.reached)
  contacts = contacts_of(places, forward)
  prove every register: List<Stay> {
    if chains.was_fetched_from(register) {
      has_the_contacts(register, places, animals, contacts)
        and are_on_chains(register, sick, places, contacts)
    }
  } by {
    contacts_are_right(register, sick, forward, places, animals, contacts)
  }

  Trace { places, animals, presences: forward.presences + backward.presences, contacts }
}

fn animals_of(exposed: Map<Text, Reach>, sources: Map<Text, Reach>) -> Map<Text, TracedAnimal> {
  claim are_reaches_of(exposed, :forward, result) and are_reaches_of(sources, :backward, result)
  claim every _, animal in result { animal.exposure is not none or animal.source is not none }

  var animals = Map<Text, TracedAnimal>()
  for tag, reach in exposed { animals[tag] = TracedAnimal { exposure: reach } }
  for tag, reach in sources { animals.get_or_insert(tag, TracedAnimal {}).source = reach }

  animals
}

// ## What `of` promises

spec fn SickAnimal.origin(self, direction: Direction) -> Origin {
  match direction {
    :forward => Origin { tag: @tag, at: @infectious_from }
    :backward => Origin { tag: @tag, at: @found_at, course: :back_to(@sources_from) }
  }
}

// The register has the animal at that place then, on a chain from the sick one or to it.
spec fn SickAnimal.is_traced(
  self,
  register: [Stay],
  direction: Direction,
  position: Position,
) -> Bool {
  opaque
  position.is_real(register, @origin(direction))
}

// Every place that a chain reaches is listed, and all that's said of each is right.
spec fn has_the_places(register: [Stay], sick: SickAnimal, places: [TracedPlace]) -> Bool {
  (every direction: Direction {
    every position: Position {
      if sick.is_traced(register, direction, position) {
        any place in places { place.place_id == position.place_id }
      }
    }
  })
    and every place in places {
      place.has_its_urgency(register, sick)
        and place.has_its_first_times(register, sick)
        and place.counts_each_once(register, sick)
    }
}

// Some chain to it calls for this urgency, and none calls for more.
spec fn TracedPlace.has_its_urgency(self, register: [Stay], sick: SickAnimal) -> Bool {
  (any direction: Direction {
    any position: Position {
      position.place_id == @place_id
        and sick.is_traced(register, direction, position)
        and @urgency == scale(direction, position.links)
    }
  })
    and every direction: Direction {
      every position: Position {
        if position.place_id == @place_id and sick.is_traced(register, direction, position) {
          Int(@urgency) <= Int(scale(direction, position.links))
        }
      }
    }
}

// README.md's scale, which shares nothing with the table `urgency`.
spec fn scale(direction: Direction, links: Size) -> Urgency {
  steps = if direction is :forward { links } else { links + 1 }
  [Urgency.critical, :high, :medium].get(steps) else :low
}

// In each direction, a traced animal was there at the time given, and none was there earlier.
spec fn TracedPlace.has_its_first_times(self, register: [Stay], sick: SickAnimal) -> Bool {
  @has_the_earlier_contact() and every direction: Direction {
    first = if direction is :forward { @exposed_from } else { @source_from }
    (first is none or any position: Position {
      position.place_id == @place_id
        and sick.is_traced(register, direction, position)
        and first == position.at
    })
      and every position: Position {
        if position.place_id == @place_id and sick.is_traced(register, direction, position) {
          first is some(at) and at <= position.at
        }
      }
  }
}

spec fn TracedPlace.has_the_earlier_contact(self) -> Bool {
  match (@exposed_from, @source_from) {
    (some(exposed), some(source)) => @earliest_contact == min(exposed, source)
    (some(only), none) | (none, some(only)) => @earliest_contact == only
    (none, none) => false
  }
}

spec fn TracedPlace.counts_each_once(self, register: [Stay], sick: SickAnimal) -> Bool {
  any tags: Set<Text> {
    tags.size == @animals and every tag: Text {
      tags.has(tag) == any direction: Direction {
        any position: Position {
          position.tag == tag
            and position.place_id == @place_id
            and sick.is_traced(register, direction, position)
        }
      }
    }
  }
}

// An animal has a presence at just those places that count it.
spec fn has_the_counted(register: [Stay], sick: SickAnimal, presences: [Presence]) -> Bool {
  every tag: Text {
    every place_id: Int {
      is_present(tag, place_id, presences) == any direction: Direction {
        any position: Position {
          position.tag == tag
            and position.place_id == place_id
            and sick.is_traced(register, direction, position)
        }
      }
    }
  }
}

pub spec fn is_present(tag: Text, place_id: Int, presences: [Presence]) -> Bool {
  any presence in presences {
    presence.stay.place_id == place_id and presence.stay.tag == tag
  }
}

// They're just the animals that chains reach, and each has a real chain that no other beats for
// time.
spec fn has_the_animals(
  register: [Stay],
  sick: SickAnimal,
  animals: Map<Text, TracedAnimal>,
) -> Bool {
  (every _, animal in animals { animal.exposure is not none or animal.source is not none })
    and every direction: Direction {
      any reached: Map<Text, Reach> {
        are_reaches_of(reached, direction, animals)
          and chains.runs_forward(register, sick.origin(direction), reached)
          and chains.has_just_the_linked(register, sick.origin(direction), reached)
      }
    }
}

spec fn are_reaches_of(
  reached: Map<Text, Reach>,
  direction: Direction,
  animals: Map<Text, TracedAnimal>,
) -> Bool {
  every tag: Text {
    animal = animals.get(tag) else TracedAnimal {}
    reached.get(tag) == if direction is :forward { animal.exposure } else { animal.source }
  }
}

pub spec fn is_most_urgent_first(places: [TracedPlace]) -> Bool {
  every i, lower in places {
    every upper in places[..i] {
      Int(upper.urgency) < Int(lower.urgency)
        or (upper.urgency == lower.urgency and upper.earliest_contact <= lower.earliest_contact)
    }
  }
}

// ## Places

fn places_of(forward: [Presence], backward: [Presence]) -> List<TracedPlace> {
  claim lists_all(result, forward) and lists_all(result, backward)
  claim every place in result { place.sums_up(forward, backward) }
  claim result.all_distinct(place => place.place_id)

  var tallies = Map<Int, Tally>()
  for index, presence in forward {
    invariant are_tallied(tallies, forward[..index], [])

    tally(edit tallies, :forward, presence)
  }

  for index, presence in backward {
    invariant are_tallied(tallies, forward, backward[..index])

    tally(edit tallies, :backward, presence)
  }

  tallies.map((_, each) => TracedPlace { ..each.place, animals: each.tags.size })
}

data Tally { place: TracedPlace, tags: Set<Text> = Set() }

fn tally(edit tallies: Map<Int, Tally>, direction: Direction, presence: Presence) {
  (place_id, at) = (presence.stay.place_id, presence.stay.starts_at)
  level = urgency(direction, presence.links)
  first = TracedPlace.unreached(place_id, level, at)
  edit found = tallies.get_or_insert(place_id, Tally { place: first })
  found.tags.add(presence.stay.tag)

  edit place = found.place
  if Int(level) < Int(place.urgency) { place.urgency = level }
  place.earliest_contact = min(place.earliest_contact, at)
  match direction {
    :forward => place.exposed_from = min(place.exposed_from else at, at)
    :backward => place.source_from = min(place.source_from else at, at)
  }
}

// Of two places that are as urgent, the disease has had longer to spread at the earlier one.
pub fn ranked(places: [TracedPlace]) -> List<TracedPlace> {
  claim is_permutation(result, places) and is_most_urgent_first(result)

  places.sorted_by(place => (Int(place.urgency), place.earliest_contact, place.place_id))
}
