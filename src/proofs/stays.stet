part of stays

// ## Harms that the rule for stays rules out

// The order in which reports come, and repeats of them, make no difference to where an animal was.
pub proof fn late_reports_count_alike(
  on_time: [Sighting],
  late: [Sighting],
  place_id: Int,
  at: Moment,
  filling: Filling,
) {
  require every sighting in on_time { late.has(sighting) }
  require every sighting in late { on_time.has(sighting) }

  claim is_placed(on_time, place_id, at, filling) == is_placed(late, place_id, at, filling)
}

// An animal that's reported leaving a place and then coming back, with no other report from there
// in between, is never there meanwhile. So it isn't linked to one that came only while it was away.
pub proof fn is_gone_while_away(sightings: [Sighting], left: Sighting, back: Sighting, at: Moment) {
  require sightings.has(left), sightings.has(back)
  require left.place_id == back.place_id, left.at < at < back.at
  require every other in sightings {
    if other.place_id == left.place_id and left.at <= other.at <= back.at {
      other.at == if other.movement == :left { left.at } else { back.at }
    }
  }

  claim not is_placed(sightings, left.place_id, at, :traced)
}

// An animal that arrives is still there to meet others, at least until it's next reported. On a
// truck or in a yard, that's for up to a week.
pub proof fn stays_until_next_seen(sightings: [Sighting], arrival: Sighting, at: Moment) {
  require sightings.has(arrival), arrival.movement == :arrived, arrival.at <= at
  require every other in sightings { other.at <= arrival.at or at <= other.at }
  require arrival.is_property or at <= arrival.at + 168h

  claim is_placed(sightings, arrival.place_id, at, :traced)
}

// An animal is at a place from its arrival there to its departure, whatever other places' clocks
// say, as long as they're out by no more than a day. On a truck or in a yard, that's for up to a
// week.
pub proof fn stays_until_it_leaves(
  sightings: [Sighting],
  came: Sighting,
  went: Sighting,
  at: Moment,
) {
  require sightings.has(came), came.movement == :arrived
  require sightings.has(went), went.movement == :left
  require came.place_id == went.place_id, came.at <= at <= went.at
  require (came.is_property and went.is_property) or went.at <= came.at + 168h
  require every other in sightings {
    if came.at < other.at < went.at {
      other.place_id != came.place_id and (other.at <= came.at + 24h or went.at - 24h <= other.at)
    }
  }

  claim is_placed(sightings, came.place_id, at, :traced)
}

// If a truck or a yard never reports an animal leaving, a farmer whose time is up to a day early
// can't take it away from those that it met there in its first week.
pub proof fn outlasts_an_early_buyer(sightings: [Sighting], came: Sighting, at: Moment) {
  require sightings.has(came), came.movement == :arrived, not came.is_property
  require came.at <= at <= came.at + 168h
  require every other in sightings {
    if other.place_id == came.place_id {
      other.at <= came.at
    } else {
      other.at <= came.at or at <= other.at or (other.is_property and at <= other.at + 24h)
    }
  }

  claim is_placed(sightings, came.place_id, at, :traced)
}

// A truck or a yard never holds an animal for good. It has reported the animal within a week of
// that instant, or else both arriving before it and leaving after it.
pub proof fn every_stop_ends(sightings: [Sighting], place_id: Int, at: Moment) {
  require every seen in sightings { seen.place_id != place_id or not seen.is_property }
  require is_placed(sightings, place_id, at, :traced)

  claim (any seen in sightings {
    seen.place_id == place_id and at - 168h <= seen.at <= at + 168h
  })
    or ((any came in sightings {
      came.place_id == place_id and came.movement == :arrived and came.at <= at
    })
      and any went in sightings {
        went.place_id == place_id and went.movement == :left and at <= went.at
      })
}

// The week takes nothing from a stop whose arrival and departure were both reported, however long.
pub proof fn a_whole_stop_is_never_shorter(
  sightings: [Sighting],
  came: Sighting,
  went: Sighting,
  at: Moment,
) {
  require sightings.has(came), came.movement == :arrived
  require sightings.has(went), went.movement == :left
  require came.place_id == went.place_id, came.at <= at <= went.at
  require every other in sightings {
    other.place_id != came.place_id or not (came.at < other.at < went.at)
  }

  require is_placed(sightings, came.place_id, at, :reported)

  claim is_placed(sightings, came.place_id, at, :traced)
}

// Neither the day nor the week changes a stay on a property.
pub proof fn properties_are_as_reported(sightings: [Sighting], place_id: Int, at: Moment) {
  require every seen in sightings { seen.place_id != place_id or seen.is_property }

  claim every filling: Filling {
    is_placed(sightings, place_id, at, filling) == is_placed(sightings, place_id, at, :reported)
  }
}

// ## The terms that the steps of `of_animal` use

spec fn Stay.is_given_by(
  self,
  sighting: Sighting,
  sightings: [Sighting],
  filling: Filling,
) -> Bool {
  @covers(sighting.place_id, sighting.at, sighting.at) and every at: Instant {
    (@starts_at <= at <= @ends_at) == sighting.holds_at(at, sightings, filling)
  }
}

spec fn is_made_of(wholes: [Stay], parts: [Stay]) -> Bool {
  every whole in wholes {
    (any part in parts { part.tag == whole.tag and part.starts_at == whole.starts_at })
      and every at: Instant {
        if whole.starts_at <= at <= whole.ends_at { has_stay_at(parts, whole.place_id, at) }
      }
  }
}
