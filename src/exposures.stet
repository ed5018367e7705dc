// Works out where each place's cattle met the disease, which its notice gives as its `contact`.
part of tracing

// The last link of an animal's chain from the sick one.
pub data Exposure { tag: Text, at: Moment, place_id: Int }

// For each place, the first exposure elsewhere of any animal that was there at its `exposed_from`.
fn exposures_of(places: [TracedPlace], forward: Chains) -> Map<Int, Exposure> {
  proved require places.all_distinct(place => place.place_id)
  claim every place in places {
    is_first_for(place, forward.reached, forward.presences, result.get(place.place_id))
  }

  exposed_from = Map.of(places, place => (place.place_id, place.exposed_from))
  var first = Map<Int, Exposure>()
  for index, presence in forward.presences {
    invariant every place in places {
      is_first_for(place, forward.reached, forward.presences[..index], first.get(place.place_id))
    }

    // A presence starts once its animal has been exposed, and none starts before `exposed_from`.
    stay = presence.stay
    if exposed_from.get(stay.place_id) != some(some(stay.starts_at)) { continue }

    own = exposure_elsewhere(forward.reached, stay) else continue
    if first.get(stay.place_id) is some(known)
        and (known.at, known.tag[..]) <= (own.at, own.tag[..]) {
      continue
    }

    first[stay.place_id] = own
  }

  first
}

// It's none for the sick animal, and for one that was exposed at this stay's own place.
fn exposure_elsewhere(reached: Map<Text, Contact>, stay: Stay) -> Exposure? {
  contact = try reached.get(stay.tag)
  via = try contact.via
  if via.place_id == stay.place_id { return none }
  Exposure { tag: stay.tag, at: contact.at, place_id: via.place_id }
}

// ## What `of` promises of them

// A place has an exposure if any was brought to it, and then it has the first of those.
spec fn has_the_exposures(
  register: [Stay],
  places: [TracedPlace],
  animals: Map<Text, TracedAnimal>,
  exposures: Map<Int, Exposure>,
) -> Bool {
  every place in places {
    chosen = exposures.get(place.place_id)
    (if chosen is some(first) { first.was_brought_to(place, register, animals) })
      and every other: Exposure {
        if other.was_brought_to(place, register, animals) {
          chosen is some(first) and first.is_no_later_than(other)
        }
      }
  }
}

// Its animal was there at `exposed_from`, and this link had exposed it somewhere else by then.
spec fn Exposure.was_brought_to(
  self,
  place: TracedPlace,
  register: [Stay],
  animals: Map<Text, TracedAnimal>,
) -> Bool {
  place.exposed_from is some(from)
    and chains.was_at(register, @tag, place.place_id, from)
    and @at <= from
    and @place_id != place.place_id
    and animals.get(@tag)?.exposure is some(contact)
    and contact.at == @at
    and contact.via?.place_id == @place_id
}

spec fn Exposure.is_no_later_than(self, other: Exposure) -> Bool {
  @at < other.at or (@at == other.at and @tag <= other.tag)
}

// No farmer is told of a meeting that didn't happen, or that couldn't have brought them the
// disease: an animal met another that a chain had reached, and was on their place then or later.
spec fn are_on_chains(
  register: [Stay],
  sick: SickAnimal,
  places: [TracedPlace],
  exposures: Map<Int, Exposure>,
) -> Bool {
  every place in places {
    if exposures.get(place.place_id) is some(link) { link.leads_to(place.place_id, register, sick) }
  }
}

spec fn Exposure.leads_to(self, place_id: Int, register: [Stay], sick: SickAnimal) -> Bool {
  chains.was_at(register, @tag, @place_id, @at)
    and (any giver: Position {
      giver.tag != @tag
        and giver.place_id == @place_id
        and giver.at == @at
        and sick.is_traced(register, :forward, giver)
    })
    and any later: Moment {
      @at <= later and chains.was_at(register, @tag, place_id, later)
    }
}
