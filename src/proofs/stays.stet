part of stays

// ## Harms that the rule for stays rules out

// The order in which reports come, and repeats of them, make no difference to where an animal was.
pub proof fn late_reports_count_alike(
  on_time: [Sighting],
  late: [Sighting],
  place_id: Int,
  at: Moment,
) {
  require every sighting in on_time { late.has(sighting) }
  require every sighting in late { on_time.has(sighting) }

  claim is_placed(on_time, place_id, at) == is_placed(late, place_id, at)
}

// An animal that's reported leaving a place and then coming back, with no other report from there
// in between, is never there meanwhile. So it isn't linked to one that came only while it was away.
pub proof fn is_gone_while_away(sightings: [Sighting], left: Sighting, back: Sighting, at: Moment) {
  require sightings.has(left), sightings.has(back)
  require left.place_id == back.place_id, left.at < at < back.at
  require every other in sightings {
    if other.place_id == left.place_id and left.at <= other.at <= back.at {
      other.at == if other.movement == :left { left.at } else { back.at }
    }
  }

  claim not is_placed(sightings, left.place_id, at)
}

// An animal that arrives is still there to meet others, at least until it's next reported.
pub proof fn stays_until_next_seen(sightings: [Sighting], arrival: Sighting, at: Moment) {
  require sightings.has(arrival), arrival.movement == :arrived, arrival.at <= at
  require every other in sightings { other.at <= arrival.at or at <= other.at }

  claim is_placed(sightings, arrival.place_id, at)
}

// An animal is at a place from its arrival there to its departure, whatever other places' clocks
// say, as long as they're out by no more than a day. On a truck or in a yard, that's for up to a
// week.
pub proof fn stays_until_it_leaves(
  sightings: [Sighting],
  came: Sighting,
  went: Sighting,
  at: Moment,
) {
  require sightings.has(came), came.movement == :arrived
  require sightings.has(went), went.movement == :left
  require came.place_id == went.place_id, came.at <= at <= went.at
  require (came.is_property and went.is_property) or went.at <= came.at + 168h
  require every other in sightings {
    if came.at < other.at < went.at {
      other.place_id != came.place_id and (other.at <= came.at + 24h or went.at - 24h <= other.at)
    }
  }

  claim is_placed(sightings, came.place_id, at)
}

// ## The terms that the steps of `of_animal` use

spec fn Stay.is_given_by(self, sighting: Sighting, sightings: [Sighting]) -> Bool {
  @covers(sighting.place_id, sighting.at, sighting.at) and every at: Instant {
    (@starts_at <= at <= @ends_at) == sighting.holds_at(at, sightings)
  }
}

spec fn is_made_of(wholes: [Stay], parts: [Stay]) -> Bool {
  every whole in wholes {
    (any part in parts { part.tag == whole.tag }) and every at: Instant {
      if whole.starts_at <= at <= whole.ends_at { has_stay_at(parts, whole.place_id, at) }
    }
  }
}
