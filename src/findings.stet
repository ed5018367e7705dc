// Where a sick animal was found. Its own case takes it to be there, even if no report says so.
import sql { Row }
import ./stays { Instant, Movement, Sighting, Stay, has_stay_at }

pub data Finding is Row { tag: Text, place_id: Int, found_at: Moment }

// `history` has the animal's reports that haven't been withdrawn. Any later one counts as a move.
pub fn Finding.has_moved_since(self, history: [Sighting]) -> Bool {
  claim result == not @is_unmoved(history)

  history.any(seen => seen.at > @found_at) or @left_just_then(history)
}

// No report is dated after it was found, and none has it leaving that place at that instant.
pub spec fn Finding.is_unmoved(self, history: [Sighting]) -> Bool {
  every seen in history {
    seen.at < @found_at
      or (seen.at == @found_at and (seen.place_id != @place_id or seen.movement == :arrived))
  }
}

fn Finding.left_just_then(self, history: [Sighting]) -> Bool {
  history.any(
    seen => seen.at == @found_at and seen.place_id == @place_id and seen.movement == :left
  )
}

// The animal's stays in its own case. `is_property` is about the place where it was found.
pub fn Finding.stays(self, is_property: Bool, history: [Sighting]) -> List<Stay> {
  claim has_stay_at(result, @place_id, @found_at)
  claim every stay in result { stay.tag == @tag }

  // While it's listed as still there, it's traced as still there, so it meets whoever comes later.
  claim every at: Instant {
    if @is_unmoved(history) and stays.no_start <= @found_at <= at {
      has_stay_at(result, @place_id, at)
    }
  }

  // Being found doesn't take it from anywhere that it was reported.
  claim every seen in history { has_stay_at(result, seen.place_id, seen.at) }

  // The reports have to keep it there past that instant, unless one has it leaving. A report from
  // elsewhere can end its stay just then too, but that isn't a move.
  reported = stays.of_animal(@tag, history)
  is_kept_there = reported.any(stay => {
    stay.place_id == @place_id and stay.starts_at <= @found_at < stay.ends_at
  })

  prove if is_kept_there and stays.no_start <= @found_at < stays.no_end {
    has_stay_at(reported, @place_id, @found_at + 1us)
  }

  if is_kept_there or @left_just_then(history) { return reported }

  // A departure puts it there up to that time, and an arrival from then on.
  found = Movement.all.map(movement => Sighting {
    place_id: @place_id,
    is_property,
    movement,
    at: @found_at,
  })

  stays.of_animal(@tag, history + found)
}
