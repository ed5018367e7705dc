part of tracing

// ## The terms that `contacts_of` uses

spec fn is_first_for(
  place: TracedPlace,
  reached: Map<Text, Reach>,
  presences: [Presence],
  chosen: Contact?,
) -> Bool {
  (if chosen is some(first) {
    any presence in presences { brought_by(place, reached, presence.stay) == first }
  })
    and every presence in presences {
      if brought_by(place, reached, presence.stay) is some(other) {
        chosen is some(first) and first.is_no_later_than(other)
      }
    }
}

spec fn brought_by(place: TracedPlace, reached: Map<Text, Reach>, stay: Stay) -> Contact? {
  if stay.place_id != place.place_id or place.exposed_from != stay.starts_at { return none }
  contact_elsewhere(reached, stay)
}

// ## From the search's presences to the register

proof fn presence_is_brought(
  register: [Stay],
  sick: SickAnimal,
  forward: Chains,
  place: TracedPlace,
  animals: Map<Text, TracedAnimal>,
  presence: Presence,
  link: Contact,
) {
  require forward.are_right(register, sick.origin(:forward))
  require are_reaches_of(forward.reached, :forward, animals)
  require forward.presences.has(presence), brought_by(place, forward.reached, presence.stay) == link
  claim link.was_brought_to(place, register, animals)

  prove first_position(presence).is_in(forward.presences)
}

proof fn brought_has_presence(
  register: [Stay],
  sick: SickAnimal,
  forward: Chains,
  place: TracedPlace,
  animals: Map<Text, TracedAnimal>,
  link: Contact,
) {
  require forward.are_right(register, sick.origin(:forward))
  require are_reaches_of(forward.reached, :forward, animals)
  require is_first_of(place.exposed_from, place.place_id, forward.presences)
  require link.was_brought_to(place, register, animals)
  claim any presence in forward.presences {
    brought_by(place, forward.reached, presence.stay) == link
  }

  from = place.exposed_from else return
  prove any links: Size {
    chains.is_linked(register, sick.origin(:forward), link.tag, from, links)
  }

  prove every links: Size {
    if chains.is_linked(register, sick.origin(:forward), link.tag, from, links) {
      Position { tag: link.tag, place_id: place.place_id, at: from, links }.is_in(forward.presences)
    }
  }
}

proof fn brought_is_on_chain(
  register: [Stay],
  sick: SickAnimal,
  forward: Chains,
  place: TracedPlace,
  animals: Map<Text, TracedAnimal>,
  link: Contact,
) {
  require forward.are_right(register, sick.origin(:forward))
  require are_reaches_of(forward.reached, :forward, animals)
  require link.was_brought_to(place, register, animals)
  claim link.leads_to(place.place_id, register, sick)

  via = forward.reached.get(link.tag)?.via else return
  prove every links: Size {
    if chains.is_linked(register, sick.origin(:forward), via.tag, link.at, links) {
      sick.is_traced(register, :forward, Position {
        tag: via.tag,
        place_id: link.place_id,
        at: link.at,
        links,
      })
    }
  }
}

proof fn contacts_are_right(
  register: [Stay],
  sick: SickAnimal,
  forward: Chains,
  places: [TracedPlace],
  animals: Map<Text, TracedAnimal>,
  contacts: Map<Int, Contact>,
) {
  require forward.are_right(register, sick.origin(:forward))
  require are_reaches_of(forward.reached, :forward, animals)
  require every place in places {
    is_first_of(place.exposed_from, place.place_id, forward.presences)
      and is_first_for(place, forward.reached, forward.presences, contacts.get(place.place_id))
  }

  claim has_the_contacts(register, places, animals, contacts)
  claim are_on_chains(register, sick, places, contacts)

  prove every place in places {
    every presence in forward.presences {
      every link: Contact {
        if brought_by(place, forward.reached, presence.stay) == link {
          link.was_brought_to(place, register, animals)
        }
      }
    }
  } by {
    presence_is_brought(register, sick, forward, place, animals, presence, link)
  }

  prove every place in places {
    every link: Contact {
      if link.was_brought_to(place, register, animals) {
        link.leads_to(place.place_id, register, sick) and any presence in forward.presences {
          brought_by(place, forward.reached, presence.stay) == link
        }
      }
    }
  } by {
    brought_has_presence(register, sick, forward, place, animals, link)
    brought_is_on_chain(register, sick, forward, place, animals, link)
  }
}
