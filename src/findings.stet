// Where a sick animal was found. Its own case takes it to be there, even if no report says so.
import sql { Row }
import ./stays { Instant, Movement, Sighting, Stay, has_stay_at, is_placed }

pub data Finding is Row { tag: Text, place_id: Int, found_at: Moment }

// `history` has the animal's reports that haven't been withdrawn. Any later one counts as a move.
pub fn Finding.has_moved_since(self, history: [Sighting]) -> Bool {
  claim result == not @is_unmoved(history)

  history.any(seen => seen.at > @found_at) or @left_just_then(history)
}

// No report is dated after it was found, and none has it leaving that place at that instant.
pub spec fn Finding.is_unmoved(self, history: [Sighting]) -> Bool {
  every seen in history {
    seen.at < @found_at
      or (seen.at == @found_at and (seen.place_id != @place_id or seen.movement == :arrived))
  }
}

fn Finding.left_just_then(self, history: [Sighting]) -> Bool {
  history.any(
    seen => seen.at == @found_at and seen.place_id == @place_id and seen.movement == :left
  )
}

// The animal's stays in its own case. `is_property` is about the place where it was found.
pub fn Finding.stays(self, is_property: Bool, history: [Sighting]) -> List<Stay> {
  claim has_stay_at(result, @place_id, @found_at)
  claim every stay in result { stay.tag == @tag }

  // While it's listed as still there, it's traced as still there, so it meets whoever comes later.
  claim every at: Instant {
    if @is_unmoved(history) and stays.no_start <= @found_at <= at {
      has_stay_at(result, @place_id, at)
    }
  }

  // Being found doesn't take it from anywhere that it was reported.
  claim every seen in history { has_stay_at(result, seen.place_id, seen.at) }

  if @left_just_then(history) { return stays.of_animal(@tag, history) }

  sightings = @added_to(history, is_property)
  stays.with_stay(stays.of_animal(@tag, sightings), @own_stay(sightings, @earliest_start(history)))
}

// The stay that it was found in, which the week's limit doesn't end.
fn Finding.own_stay(self, sightings: [Sighting], earliest_start: Moment) -> Stay {
  proved require earliest_start <= @found_at

  claim result.tag == @tag and result.place_id == @place_id
  claim result.starts_at <= @found_at <= result.ends_at
  claim if @stays_for_good(sightings) { result.ends_at >= stays.no_end }

  unlimited = stays.of_animal(@tag, sightings, :unlimited)
  whole = unlimited.first_where(stay => {
    stay.place_id == @place_id and stay.starts_at <= @found_at <= stay.ends_at
  }) else panic("the sightings have it where it was found")

  prove if stays.no_start <= @found_at and whole.ends_at < stays.no_end {
    has_stay_at(unlimited, @place_id, whole.ends_at + 1us)
      == is_placed(sightings, @place_id, whole.ends_at + 1us, :unlimited)
  }

  Stay { ..whole, starts_at: max(whole.starts_at, earliest_start) }
}

spec fn Finding.stays_for_good(self, sightings: [Sighting]) -> Bool {
  stays.no_start <= @found_at
    and (every seen in sightings { seen.at <= @found_at })
    and every at: Instant {
      at < @found_at or is_placed(sightings, @place_id, at, :unlimited)
    }
}

// The finding counts as a report, unless the others keep the animal there past that instant. A
// report from elsewhere can end its stay just then, but that isn't a move.
fn Finding.added_to(self, history: [Sighting], is_property: Bool) -> List<Sighting> {
  claim every seen in history { result.has(seen) }
  claim if stays.no_start <= @found_at <= stays.no_end {
    is_placed(result, @place_id, @found_at, :unlimited)
  }

  claim if @is_unmoved(history) and stays.no_start <= @found_at { @stays_for_good(result) }

  reported = stays.of_animal(@tag, history, :reported)
  is_kept_there = reported.any(stay => {
    stay.place_id == @place_id and stay.starts_at <= @found_at < stay.ends_at
  })

  prove if is_kept_there and stays.no_start <= @found_at < stays.no_end {
    has_stay_at(reported, @place_id, @found_at + 1us)
  }

  prove if is_kept_there and stays.no_start <= @found_at <= stays.no_end {
    has_stay_at(reported, @place_id, @found_at)
      and is_placed(history, @place_id, @found_at, :reported)
  }

  if is_kept_there { return copy history }

  // A departure puts it there up to that time, and an arrival from then on.
  history + Movement.all.map(movement => Sighting {
    place_id: @place_id,
    is_property,
    movement,
    at: @found_at,
  })
}

// On a truck or in a yard, the finding reaches back as a departure would: to the arrival, or a
// week.
fn Finding.earliest_start(self, history: [Sighting]) -> Moment {
  own = history.filter(seen => seen.place_id == @place_id and seen.at <= @found_at)
  if own.max_by(seen => seen.at) is some(last) and last.movement == :arrived { return last.at }
  @found_at - stays.longest_stop
}
