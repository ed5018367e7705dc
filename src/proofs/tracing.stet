part of tracing

// ## The terms that `places_of` uses

spec fn lists_all(places: [TracedPlace], presences: [Presence]) -> Bool {
  every presence in presences {
    any place in places { place.place_id == presence.stay.place_id }
  }
}

spec fn TracedPlace.sums_up(self, forward: [Presence], backward: [Presence]) -> Bool {
  is_ranked_by(@urgency, @place_id, forward, backward)
    and is_first_of(@exposed_from, @place_id, forward)
    and is_first_of(@source_from, @place_id, backward)
    and @has_the_earlier_contact()
    and any tags: Set<Text> {
      tags.size == @animals and are_tags_of(tags, @place_id, forward, backward)
    }
}

spec fn is_ranked_by(
  level: Urgency,
  place_id: Int,
  forward: [Presence],
  backward: [Presence],
) -> Bool {
  is_enough_for(level, place_id, :forward, forward)
    and is_enough_for(level, place_id, :backward, backward)
    and (is_called_for(level, place_id, :forward, forward)
      or is_called_for(level, place_id, :backward, backward))
}

spec fn is_enough_for(
  level: Urgency,
  place_id: Int,
  direction: Direction,
  presences: [Presence],
) -> Bool {
  every presence in presences {
    if presence.stay.place_id == place_id { Int(level) <= Int(scale(direction, presence.links)) }
  }
}

spec fn is_called_for(
  level: Urgency,
  place_id: Int,
  direction: Direction,
  presences: [Presence],
) -> Bool {
  any presence in presences {
    presence.stay.place_id == place_id and level == scale(direction, presence.links)
  }
}

spec fn is_first_of(first: Moment?, place_id: Int, presences: [Presence]) -> Bool {
  (every presence in presences {
    if presence.stay.place_id == place_id { first is some(at) and at <= presence.stay.starts_at }
  })
    and (first is none or any presence in presences {
      presence.stay.place_id == place_id and first == presence.stay.starts_at
    })
}

spec fn are_tags_of(
  tags: Set<Text>,
  place_id: Int,
  forward: [Presence],
  backward: [Presence],
) -> Bool {
  every tag: Text {
    tags.has(tag) == (is_present(tag, place_id, forward) or is_present(tag, place_id, backward))
  }
}

spec fn are_tallied(tallies: Map<Int, Tally>, forward: [Presence], backward: [Presence]) -> Bool {
  (every presence in forward { tallies.has(presence.stay.place_id) })
    and (every presence in backward { tallies.has(presence.stay.place_id) })
    and every place_id, found in tallies {
      found.place.place_id == place_id
        and is_ranked_by(found.place.urgency, place_id, forward, backward)
        and is_first_of(found.place.exposed_from, place_id, forward)
        and is_first_of(found.place.source_from, place_id, backward)
        and found.place.has_the_earlier_contact()
        and are_tags_of(found.tags, place_id, forward, backward)
    }
}

// ## From the search's presences to the register

spec fn first_position(presence: Presence) -> Position {
  stay = presence.stay
  Position { tag: stay.tag, place_id: stay.place_id, at: stay.starts_at, links: presence.links }
}

spec fn are_found(
  register: [Stay],
  sick: SickAnimal,
  direction: Direction,
  presences: [Presence],
) -> Bool {
  (every presence in presences {
    sick.is_traced(register, direction, first_position(presence))
  })
    and every position: Position {
      if sick.is_traced(register, direction, position) { position.is_in(presences) }
    }
}

proof fn place_is_right(
  register: [Stay],
  sick: SickAnimal,
  forward: [Presence],
  backward: [Presence],
  place: TracedPlace,
) {
  require are_found(register, sick, :forward, forward),
    are_found(register, sick, :backward, backward)
  require place.sums_up(forward, backward)
  claim place.has_its_urgency(register, sick)
  claim place.has_its_first_times(register, sick)
  claim place.counts_each_once(register, sick)
}

proof fn places_are_right(
  register: [Stay],
  sick: SickAnimal,
  forward: [Presence],
  backward: [Presence],
  places: [TracedPlace],
) {
  require chains.has_just_their_positions(register, sick.origin(:forward), forward)
  require chains.has_just_their_positions(register, sick.origin(:backward), backward)
  require lists_all(places, forward), lists_all(places, backward)
  require every place in places { place.sums_up(forward, backward) }
  claim has_the_places(register, sick, places)

  prove every place in places {
    place.has_its_urgency(register, sick)
      and place.has_its_first_times(register, sick)
      and place.counts_each_once(register, sick)
  } by {
    place_is_right(register, sick, forward, backward, place)
  }
}

proof fn presences_are_counted(
  register: [Stay],
  sick: SickAnimal,
  forward: [Presence],
  backward: [Presence],
) {
  require chains.has_just_their_positions(register, sick.origin(:forward), forward)
  require chains.has_just_their_positions(register, sick.origin(:backward), backward)
  claim has_the_counted(register, sick, forward + backward)

  prove are_found(register, sick, :forward, forward)
  prove are_found(register, sick, :backward, backward)
}
