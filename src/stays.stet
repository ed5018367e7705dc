// Turns an animal's reported arrivals and departures into the spans that it spent at each place.
// Reports come late, twice or not at all, and from clocks that disagree.
import json { Json }
import sql { Row }

part proofs/stays

pub type Movement = arrived | left
pub Movement is Json
pub Movement is Row

// What one report says of one animal.
pub data Sighting is Row { place_id: Int, is_property: Bool, movement: Movement, at: Moment }

// Both ends are included, so an animal that leaves just as another arrives has met it.
pub data Stay is Row { tag: Text, place_id: Int, starts_at: Moment, ends_at: Moment }
  where starts_at <= ends_at

// The part of this stay that isn't before `start`.
pub fn Stay.since(self, start: Moment) -> Stay? {
  if @ends_at < start { return none }
  Stay { ..self, starts_at: max(@starts_at, start) }
}

// The ends of a stay that no report bounds. Every report's time lies strictly between them.
pub const no_start = Moment.epoch()
pub const no_end = Moment.from_seconds(253_402_300_799)  // the end of the year 9999

pub type Instant = Moment where no_start <= it <= no_end

// How far two places' times may disagree. A farmer often knows only the day.
const clock_slack = 24h

// A truck's or a yard's arrival and departure that are further apart may be from different visits.
const longest_stop = 168h

// The sightings may be in any order.
pub fn of_animal(tag: Str, sightings: [Sighting]) -> List<Stay> {
  // Whatever other reports say, an animal is where it was reported, when it was reported.
  claim every sighting in sightings {
    any stay in result { stay.covers(sighting.place_id, sighting.at, sighting.at) }
  }

  // Its stays cover every instant at which its reports put it at a place, and no other.
  claim every place_id: Int {
    every at: Instant {
      has_stay_at(result, place_id, at) == is_placed(sightings, place_id, at)
    }
  }

  claim are_apart(result) and every stay in result { stay.tag == tag }

  history = sightings.sorted_by(sighting => sighting.at)
  stays = List.filled_by(history.size, index => stay_from(tag, history, index))
  prove every sighting in history { sighting.is_paired(history) == sighting.is_paired(sightings) }
  prove every index, sighting in history { stays[index].is_given_by(sighting, sightings) }

  merged(stays)
}

// The stay that one sighting begins or ends.
fn stay_from(tag: Str, history: [Sighting], index: Size) -> Stay {
  require index < history.size
  proved require every j, later in history {
    every earlier in history[..j] { earlier.at <= later.at }
  }

  claim result.tag == tag and result.is_given_by(history[index], history)

  sighting = history[index]
  is_half_a_stop = not sighting.is_property and not sighting.has_other_end(history)
  (starts_at, ends_at) = match sighting.movement {
    :arrived => {
      next =
        history[index + 1..].first_where(other => sighting.is_bounded_by(other, is_half_a_stop))
      (sighting.at, next?.at else no_end)
    }
    :left => {
      previous = history[..index].last_where(other => sighting.is_bounded_by(other, is_half_a_stop))
      (previous?.at else no_start, sighting.at)
    }
  }

  Stay { tag, place_id: sighting.place_id, starts_at, ends_at }
}

// `left_at` is set if the animal has left, and nobody has reported where it went.
pub data LastPlace is Row { tag: Text, place_id: Int, left_at: Moment? }

// Of the places where an animal still is, a property comes before a truck or a yard.
pub fn last_place(tag: Str, sightings: [Sighting]) -> LastPlace? {
  last = try of_animal(tag, sightings).max_by(stay => {
    is_in_a_herd = stay.ends_at == no_end
      and sightings.any(seen => seen.place_id == stay.place_id and seen.is_property)
    (stay.ends_at, is_in_a_herd, stay.starts_at, -stay.place_id)
  })

  left_at = if last.ends_at == no_end { none } else { some(last.ends_at) }
  LastPlace { tag, place_id: last.place_id, left_at }
}

// An animal that arrives at a place and leaves it at one instant may have passed through, or gone
// out and come back. Guessing wrongly would lose it from its herd.
pub fn is_ambiguous(sightings: [Sighting]) -> Bool {
  sightings.group_by(sighting => (sighting.place_id, sighting.at)).any((_, group) => {
    group.any(sighting => sighting.movement != group[0].movement)
  })
}

// Whether `other` marks the far end of the stay that this sighting begins or ends. Another place's
// report stands in for a missing one, unless it may only be out of order. Otherwise a carrier whose
// clock is fast would take an animal off the property that it has just delivered it to.
fn Sighting.is_bounded_by(self, other: Sighting, is_half_a_stop: Bool) -> Bool {
  if other.at == @at { return false }
  if other.place_id == @place_id or (other.at - @at).abs() > clock_slack { return true }

  // A stay on a truck or in a yard is short. If its departure is missing, the next arrival anywhere
  // has to end it.
  is_half_a_stop and other.movement == @movement
}

// Whether this place also reported the far end of the stay, so that no report is missing.
fn Sighting.has_other_end(self, sightings: [Sighting]) -> Bool {
  claim result == @is_paired(sightings)

  ends = sightings.filter(other => {
    other.place_id == @place_id and 0s < @time_to(other) <= longest_stop
  })

  ends.any(end => {
    end.movement != @movement and ends.all(other => @time_to(end) <= @time_to(other))
  })
}

// It's counted forward from an arrival, and backward from a departure.
fn Sighting.time_to(self, other: Sighting) -> Duration {
  if @movement == :arrived { other.at - @at } else { @at - other.at }
}

fn merged(stays: [Stay]) -> List<Stay> {
  claim every part in stays {
    any whole in result { whole.covers(part.place_id, part.starts_at, part.ends_at) }
  }

  claim are_apart(result) and is_made_of(result, stays)

  in_order = stays.sorted_by(stay => (stay.place_id, stay.starts_at))
  var joined = List<Stay>()
  for index, stay in in_order {
    invariant every part in in_order[..index] {
      any whole in joined { whole.covers(part.place_id, part.starts_at, part.ends_at) }
    }

    // Joining two stays that touch adds no instant that neither had.
    invariant are_apart(joined) and is_made_of(joined, in_order)
    invariant if joined.last() is some(whole) {
      index > 0
        and whole.place_id == in_order[index - 1].place_id
        and whole.starts_at <= in_order[index - 1].starts_at
    }

    if edit joined.last() is some(last)
        and last.place_id == stay.place_id
        and stay.starts_at <= last.ends_at {
      last.ends_at = max(last.ends_at, stay.ends_at)
    } else {
      joined.push(stay)
    }
  }

  joined
}

// ## What's promised of stays

spec fn Stay.covers(self, place_id: Int, from: Moment, to: Moment) -> Bool {
  @place_id == place_id and @starts_at <= from and to <= @ends_at
}

pub spec fn has_stay_at(stays: [Stay], place_id: Int, at: Moment) -> Bool {
  any stay in stays { stay.covers(place_id, at, at) }
}

// They're in order of place and then time, and those at one place don't touch.
spec fn are_apart(stays: [Stay]) -> Bool {
  every j in 0..stays.size {
    every i in 0..j {
      stays[i].place_id < stays[j].place_id
        or (stays[i].place_id == stays[j].place_id and stays[i].ends_at < stays[j].starts_at)
    }
  }
}

spec fn is_placed(sightings: [Sighting], place_id: Int, at: Moment) -> Bool {
  any sighting in sightings {
    sighting.place_id == place_id and sighting.holds_at(at, sightings)
  }
}

// An arrival holds from then on, and a departure up to then, unless a report in between overrules
// it.
spec fn Sighting.holds_at(self, at: Moment, sightings: [Sighting]) -> Bool {
  (if @movement == :arrived { @at <= at } else { at <= @at }) and every other in sightings {
    if @at < other.at < at or at < other.at < @at { not other.overrules(self, sightings) }
  }
}

// This is NOTES.md's rule, so it shares nothing with `is_bounded_by`.
spec fn Sighting.overrules(self, other: Sighting, sightings: [Sighting]) -> Bool {
  @place_id == other.place_id
    or @at > other.at + 24h
    or @at < other.at - 24h
    or (not other.is_property and @movement == other.movement and not other.is_paired(sightings))
}

// It's one of an arrival and a departure within a week, from a place that has no report between.
spec fn Sighting.is_paired(self, sightings: [Sighting]) -> Bool {
  any other in sightings {
    (came, went) = if @movement == :arrived { (@at, other.at) } else { (other.at, @at) }
    other.place_id == @place_id
      and other.movement != @movement
      and came < went <= came + 168h
      and every third in sightings { third.place_id != @place_id or not (came < third.at < went) }
  }
}
