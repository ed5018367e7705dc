// Chooses each place's contact from among the exposures of the animals that came to it.
// fill_contacts.sql, which can't be edited, knows this file by its name.
part of tracing

// Where a place's cattle met the disease, which its notice shows as `contact`. It's the last link
// of this animal's chain from the sick one.
pub data Contact { tag: Text, at: Moment, place_id: Int }

// For each place, the first exposure elsewhere of any animal that was there at its `exposed_from`.
fn contacts_of(places: [TracedPlace], forward: Chains) -> Map<Int, Contact> {
  proved require places.all_distinct(place => place.place_id)
  claim every place in places {
    is_first_for(place, forward.reached, forward.presences, result.get(place.place_id))
  }

  exposed_from = Map.of(places, place => (place.place_id, place.exposed_from))
  var first = Map<Int, Contact>()
  for index, presence in forward.presences {
    invariant every place in places {
      is_first_for(place, forward.reached, forward.presences[..index], first.get(place.place_id))
    }

    // A presence starts once its animal has been exposed, and none starts before `exposed_from`.
    stay = presence.stay
    if exposed_from.get(stay.place_id) != some(some(stay.starts_at)) { continue }

    own = contact_elsewhere(forward.reached, stay) else continue
    if first.get(stay.place_id) is some(known)
        and (known.at, known.tag[..]) <= (own.at, own.tag[..]) {
      continue
    }

    first[stay.place_id] = own
  }

  first
}

// It's none for the sick animal, and for one that was exposed at this stay's own place.
fn contact_elsewhere(reached: Map<Text, Reach>, stay: Stay) -> Contact? {
  reach = try reached.get(stay.tag)
  via = try reach.via
  if via.place_id == stay.place_id { return none }
  Contact { tag: stay.tag, at: reach.at, place_id: via.place_id }
}

// ## What `of` promises of them

// A place has a contact if any was brought to it, and then it has the first of those.
spec fn has_the_contacts(
  register: [Stay],
  places: [TracedPlace],
  animals: Map<Text, TracedAnimal>,
  contacts: Map<Int, Contact>,
) -> Bool {
  every place in places {
    chosen = contacts.get(place.place_id)
    (if chosen is some(first) { first.was_brought_to(place, register, animals) })
      and every other: Contact {
        if other.was_brought_to(place, register, animals) {
          chosen is some(first) and first.is_no_later_than(other)
        }
      }
  }
}

// Its animal was there at `exposed_from`, and this link had exposed it somewhere else by then.
spec fn Contact.was_brought_to(
  self,
  place: TracedPlace,
  register: [Stay],
  animals: Map<Text, TracedAnimal>,
) -> Bool {
  place.exposed_from is some(from)
    and chains.was_at(register, @tag, place.place_id, from)
    and @at <= from
    and @place_id != place.place_id
    and animals.get(@tag)?.exposure is some(reach)
    and reach.at == @at
    and reach.via?.place_id == @place_id
}

spec fn Contact.is_no_later_than(self, other: Contact) -> Bool {
  @at < other.at or (@at == other.at and @tag <= other.tag)
}

// No farmer is told of a meeting that didn't happen, or that couldn't have brought them the
// disease: an animal met another that a chain had reached, and was on their place then or later.
spec fn are_on_chains(
  register: [Stay],
  sick: SickAnimal,
  places: [TracedPlace],
  contacts: Map<Int, Contact>,
) -> Bool {
  every place in places {
    if contacts.get(place.place_id) is some(link) { link.leads_to(place.place_id, register, sick) }
  }
}

spec fn Contact.leads_to(self, place_id: Int, register: [Stay], sick: SickAnimal) -> Bool {
  chains.was_at(register, @tag, @place_id, @at)
    and (any giver: Position {
      giver.tag != @tag
        and giver.place_id == @place_id
        and giver.at == @at
        and sick.is_traced(register, :forward, giver)
    })
    and any later: Moment {
      @at <= later and chains.was_at(register, @tag, place_id, later)
    }
}
