// Where a sick animal was found. Its own case takes it to be there, even if no report says so.
import sql { Row }
import ./stays { Movement, Sighting, Stay, has_stay_at }

pub data Finding is Row { tag: Text, place_id: Int, found_at: Moment }

// `history` has the animal's reports that haven't been withdrawn. Any later one counts as a move.
pub fn Finding.has_moved_since(self, history: [Sighting]) -> Bool {
  claim result == not @is_unmoved(history)

  history.any(seen => seen.at > @found_at) or @left_just_then(history)
}

// No report is dated after it was found, and none has it leaving that place at that instant.
pub spec fn Finding.is_unmoved(self, history: [Sighting]) -> Bool {
  every seen in history {
    seen.at < @found_at
      or (seen.at == @found_at and (seen.place_id != @place_id or seen.movement == :arrived))
  }
}

fn Finding.left_just_then(self, history: [Sighting]) -> Bool {
  history.any(
    seen => seen.at == @found_at and seen.place_id == @place_id and seen.movement == :left
  )
}

// The animal's stays in its own case. `is_property` is about the place where it was found.
pub fn Finding.stays(self, is_property: Bool, history: [Sighting]) -> List<Stay> {
  claim has_stay_at(result, @place_id, @found_at)
  claim every stay in result { stay.tag == @tag }

  // Being found doesn't take it from anywhere that it was reported.
  claim every seen in history { has_stay_at(result, seen.place_id, seen.at) }

  reported = stays.of_animal(@tag, history)
  if reported.any(
    stay => stay.place_id == @place_id and stay.starts_at <= @found_at <= stay.ends_at
  ) {
    return reported
  }

  // A departure puts it there up to that time, and an arrival from then on.
  found = Movement.all.map(movement => Sighting {
    place_id: @place_id,
    is_property,
    movement,
    at: @found_at,
  })

  stays.of_animal(@tag, history + found)
}
