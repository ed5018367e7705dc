// Turns an animal's reported arrivals and departures into the spans that it spent at each place.
// Reports come late, twice or not at all, and from clocks that disagree.
import json { Json }
import sql { Row }

part proofs/stays

pub type Movement = arrived | left
pub Movement is Json
pub Movement is Row

// What one report says of one animal.
pub data Sighting is Row { place_id: Int, is_property: Bool, movement: Movement, at: Moment }

// Both ends are included, so an animal that leaves just as another arrives has met it.
pub data Stay is Row { tag: Text, place_id: Int, starts_at: Moment, ends_at: Moment }
  where starts_at <= ends_at

// The part of this stay that isn't before `start`.
pub fn Stay.since(self, start: Moment) -> Stay? {
  if @ends_at < start { return none }
  Stay { ..self, starts_at: max(@starts_at, start) }
}

// The part of this stay that's before `end`.
pub fn Stay.before(self, end: Moment) -> Stay? {
  if end <= @starts_at { return none }
  Stay { ..self, ends_at: min(@ends_at, end - 1us) }
}

// The ends of a stay that no report bounds. Every report's time lies strictly between them.
pub const no_start = Moment.epoch()
pub const no_end = Moment.from_seconds(253_402_300_799)  // the end of the year 9999

pub type Instant = Moment where no_start <= it <= no_end

// How far two places' times may disagree. A farmer often knows only the day.
const clock_slack = 24h

// A truck's or a yard's arrival and departure that are further apart may be from different stops.
// One that has no other end reaches no further than this.
pub const longest_stop = 168h

// How a stay on a truck or in a yard is filled in, if one of its ends is missing. With `has_day`, a
// property's report that stands in for the departure counts as a day later. With `has_limit`, it
// reaches no further than `longest_stop`.
pub table Filling | has_day: Bool | has_limit: Bool {
  traced          | true          | true
  unlimited       | true          | false  // For where a sick animal was found.
  reported        | false         | false  // For last places.
}

// The sightings may be in any order.
pub fn of_animal(tag: Str, sightings: [Sighting], filling: Filling = :traced) -> List<Stay> {
  // Whatever other reports say, an animal is where it was reported, when it was reported.
  claim every sighting in sightings {
    any stay in result { stay.covers(sighting.place_id, sighting.at, sighting.at) }
  }

  // Its stays cover every instant at which its reports put it at a place, and no other.
  claim every place_id: Int {
    every at: Instant {
      has_stay_at(result, place_id, at) == is_placed(sightings, place_id, at, filling)
    }
  }

  claim are_apart(result) and every stay in result { stay.tag == tag }
  claim filling.has_limit or every stay in result { stay.starts_with_one_of(sightings) }

  history = sightings.sorted_by(sighting => sighting.at)
  stays = List.filled_by(history.size, index => stay_from(tag, history, index, filling))
  prove every index, sighting in history { stays[index].is_given_by(sighting, history, filling) }

  // The stays are right for the sorted history, and so for the sightings in any order.
  prove every place_id: Int {
    every at: Instant {
      has_stay_at(stays, place_id, at) == is_placed(history, place_id, at, filling)
    }
  }

  prove every place_id: Int {
    every at: Instant {
      is_placed(history, place_id, at, filling) == is_placed(sightings, place_id, at, filling)
    }
  } by {
    late_reports_count_alike(history, sightings, place_id, at, filling)
  }

  merged(stays)
}

// The stay that one sighting begins or ends.
fn stay_from(tag: Str, history: [Sighting], index: Size, filling: Filling) -> Stay {
  require index < history.size
  proved require is_in_time_order(history)

  claim result.tag == tag and result.is_given_by(history[index], history, filling)
  claim filling.has_limit or result.starts_with_one_of(history)

  sighting = history[index]
  length = if sighting.is_property { none } else { time_to_other_end(history, index) }
  is_half_a_stop = not sighting.is_property and (length else forever) > longest_stop
  is_limited = filling.has_limit and not sighting.is_property and length is none

  var starts_at = sighting.at, ends_at = sighting.at
  match sighting.movement {
    :arrived => {
      later = history[index + 1..]
      next = later.first_where(other => sighting.is_bounded_by(other, is_half_a_stop))
      ends_at = next?.at else no_end
      if filling.has_day and is_half_a_stop {
        next_on_time = later.first_where(other => {
          (other.place_id == sighting.place_id or not other.is_property)
            and sighting.is_bounded_by(other, is_half_a_stop)
        })

        ends_at = min(ends_at + clock_slack, next_on_time?.at else no_end)
      }

      if is_limited { ends_at = min(ends_at, sighting.at + longest_stop) }
    }
    :left => {
      previous = history[..index].last_where(other => sighting.is_bounded_by(other, is_half_a_stop))
      starts_at = previous?.at else no_start
      if is_limited { starts_at = max(starts_at, sighting.at - longest_stop) }
    }
  }

  Stay { tag, place_id: sighting.place_id, starts_at, ends_at }
}

// `left_at` is set if the animal has left, and nobody has reported where it went.
pub data LastPlace is Row { tag: Text, place_id: Int, left_at: Moment? }

// Of the places where an animal still is, a property comes before a truck or a yard.
pub fn last_place(tag: Str, sightings: [Sighting]) -> LastPlace? {
  claim (result is none) == sightings.is_empty()
  claim if result is some(found) { found.tag == tag and found.left_at != no_end }

  // With no day and no limit, it's there at `left_at`, or else for good, and nowhere later.
  claim if result is some(found) {
    end = found.left_at else no_end
    (not (no_start <= end <= no_end) or is_placed(sightings, found.place_id, end, :reported))
      and every place_id: Int {
        every at: Instant {
          at <= end or not is_placed(sightings, place_id, at, :reported)
        }
      }
  }

  // If it's still on a property, it's listed on one.
  claim every seen in sightings {
    if seen.is_property and is_placed(sightings, seen.place_id, no_end, :reported) {
      result is some(found)
        and (found.left_at is not none
          or any own in sightings { own.place_id == found.place_id and own.is_property })
    }
  }

  stays = of_animal(tag, sightings, :reported)
  last = try stays.max_by(stay => {
    (stay.ends_at, stay.is_in_a_herd(sightings), stay.starts_at, -stay.place_id)
  })

  prove every stay in stays {
    stay.ends_at <= last.ends_at
      and (stay.ends_at < last.ends_at
        or last.is_in_a_herd(sightings)
        or not stay.is_in_a_herd(sightings))
  }

  left_at = if last.ends_at == no_end { none } else { some(last.ends_at) }
  LastPlace { tag, place_id: last.place_id, left_at }
}

fn Stay.is_in_a_herd(self, sightings: [Sighting]) -> Bool {
  claim result
    == (@ends_at == no_end
      and any seen in sightings { seen.place_id == @place_id and seen.is_property })

  @ends_at == no_end and sightings.any(seen => seen.place_id == @place_id and seen.is_property)
}

// An animal that arrives at a place and leaves it at one instant may have passed through, or gone
// out and come back. Guessing wrongly would lose it from its herd.
pub fn is_ambiguous(sightings: [Sighting]) -> Bool {
  sightings.group_by(sighting => (sighting.place_id, sighting.at)).any((_, group) => {
    group.any(sighting => sighting.movement != group[0].movement)
  })
}

// Whether `other` marks the far end of the stay that this sighting begins or ends. Another place's
// report stands in for a missing one, unless it may only be out of order. Otherwise a carrier whose
// clock is fast would take an animal off the property that it has just delivered it to.
fn Sighting.is_bounded_by(self, other: Sighting, is_half_a_stop: Bool) -> Bool {
  if other.at == @at { return false }
  if other.place_id == @place_id or (other.at - @at).abs() > clock_slack { return true }

  // A stay on a truck or in a yard is short. If its departure is missing, the next arrival anywhere
  // has to end it.
  is_half_a_stop and other.movement == @movement
}

// The length of the stay, if this place's nearest report on that side is the far end of it.
fn time_to_other_end(history: [Sighting], index: Size) -> Duration? {
  require index < history.size
  proved require is_in_time_order(history)

  claim (result is not none) == history[index].has_other_end(history)
  claim (result is some(length) and length <= 168h) == history[index].is_paired(history)

  own = history[index]
  length = own.time_to(try nearest(history, index, other => {
    other.place_id == own.place_id and own.time_to(other) > 0s
  }))

  // That place may have several reports at that instant.
  end = try nearest(history, index, other => {
    own.time_to(other) > length
      or (own.time_to(other) == length
        and other.place_id == own.place_id
        and other.movement != own.movement)
  })

  if own.time_to(end) == length { length } else { none }
}

// Looks outward from a sighting, on its stay's side, so a long history isn't read for each stop.
fn nearest(history: [Sighting], index: Size, fits: fn(Sighting) -> Bool) -> read Sighting? {
  require index < history.size

  match history[index].movement {
    :arrived => history[index + 1..].first_where(fits)
    :left => history[..index].last_where(fits)
  }
}

// It's counted forward from an arrival, and backward from a departure.
fn Sighting.time_to(self, other: Sighting) -> Duration {
  if @movement == :arrived { other.at - @at } else { @at - other.at }
}

pub fn with_stay(take stays: List<Stay>, added: Stay) -> List<Stay> {
  claim any whole in result { whole.covers(added.place_id, added.starts_at, added.ends_at) }
  claim every part in old stays {
    any whole in result { whole.covers(part.place_id, part.starts_at, part.ends_at) }
  }

  claim if every part in old stays { part.tag == added.tag } {
    every whole in result { whole.tag == added.tag }
  }

  stays.push(added)
  merged(stays)
}

fn merged(stays: [Stay]) -> List<Stay> {
  claim every part in stays {
    any whole in result { whole.covers(part.place_id, part.starts_at, part.ends_at) }
  }

  claim are_apart(result) and is_made_of(result, stays)

  in_order = stays.sorted_by(stay => (stay.place_id, stay.starts_at))
  var joined = List<Stay>()
  for index, stay in in_order {
    invariant every part in in_order[..index] {
      any whole in joined { whole.covers(part.place_id, part.starts_at, part.ends_at) }
    }

    // Joining two stays that touch adds no instant that neither had.
    invariant are_apart(joined) and is_made_of(joined, in_order)
    invariant if joined.last() is some(whole) {
      index > 0
        and whole.place_id == in_order[index - 1].place_id
        and whole.starts_at <= in_order[index - 1].starts_at
    }

    if edit joined.last() is some(last)
        and last.place_id == stay.place_id
        and stay.starts_at <= last.ends_at {
      last.ends_at = max(last.ends_at, stay.ends_at)
    } else {
      joined.push(stay)
    }
  }

  joined
}

// ## What's promised of stays

spec fn is_in_time_order(history: [Sighting]) -> Bool {
  every j, later in history {
    every earlier in history[..j] { earlier.at <= later.at }
  }
}

spec fn Stay.covers(self, place_id: Int, from: Moment, to: Moment) -> Bool {
  @place_id == place_id and @starts_at <= from and to <= @ends_at
}

spec fn Stay.starts_with_one_of(self, sightings: [Sighting]) -> Bool {
  @starts_at == no_start or any sighting in sightings { sighting.at == @starts_at }
}

pub spec fn has_stay_at(stays: [Stay], place_id: Int, at: Moment) -> Bool {
  any stay in stays { stay.covers(place_id, at, at) }
}

// They're in order of place and then time, and those at one place don't touch.
spec fn are_apart(stays: [Stay]) -> Bool {
  every j in 0..stays.size {
    every i in 0..j {
      stays[i].place_id < stays[j].place_id
        or (stays[i].place_id == stays[j].place_id and stays[i].ends_at < stays[j].starts_at)
    }
  }
}

pub spec fn is_placed(sightings: [Sighting], place_id: Int, at: Moment, filling: Filling) -> Bool {
  any sighting in sightings {
    sighting.place_id == place_id and sighting.holds_at(at, sightings, filling)
  }
}

// An arrival holds from then on, and a departure up to then, unless that's out of its reach or a
// report in between overrules it.
spec fn Sighting.holds_at(self, at: Moment, sightings: [Sighting], filling: Filling) -> Bool {
  (if @movement == :arrived { @at <= at } else { at <= @at })
    and (filling != :traced or @reaches(at, sightings))
    and every other in sightings {
      if (@at < other.at < at or at < other.at < @at) and other.overrules(self, sightings) {
        filling != :reported and other.gets_a_day(self, sightings) and at <= other.at + 24h
      }
    }
}

// This and the next two are NOTES.md's rule, so they share nothing with the code.
spec fn Sighting.overrules(self, other: Sighting, sightings: [Sighting]) -> Bool {
  @place_id == other.place_id
    or @at > other.at + 24h
    or @at < other.at - 24h
    or (not other.is_property and @movement == other.movement and not other.is_paired(sightings))
}

// It's a property's report, and the other is an arrival on a truck or in a yard whose departure is
// missing.
spec fn Sighting.gets_a_day(self, other: Sighting, sightings: [Sighting]) -> Bool {
  @is_property
    and @place_id != other.place_id
    and not other.is_property
    and other.movement == :arrived
    and not other.is_paired(sightings)
}

spec fn Sighting.reaches(self, at: Moment, sightings: [Sighting]) -> Bool {
  @is_property or @at - 168h <= at <= @at + 168h or @has_other_end(sightings)
}

spec fn Sighting.has_other_end(self, sightings: [Sighting]) -> Bool {
  any other in sightings { @ends_with(other, sightings) }
}

spec fn Sighting.is_paired(self, sightings: [Sighting]) -> Bool {
  any other in sightings {
    @ends_with(other, sightings) and @at - 168h <= other.at <= @at + 168h
  }
}

// The two are an arrival and a later departure, from a place that has no report between.
spec fn Sighting.ends_with(self, other: Sighting, sightings: [Sighting]) -> Bool {
  (came, went) = if @movement == :arrived { (@at, other.at) } else { (other.at, @at) }
  other.place_id == @place_id
    and other.movement != @movement
    and came < went
    and every third in sightings { third.place_id != @place_id or not (came < third.at < went) }
}
