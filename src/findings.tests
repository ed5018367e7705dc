import ./herds { hour }

const farm = 1
const yard = 2

fn seen(place_id: Int, movement: Movement, n: Int) -> Sighting {
  Sighting { place_id, is_property: place_id == farm, movement, at: hour(n) }
}

// Its stays at this place, if it's found in the yard at hour 0.
fn spans_at(place_id: Int, history: [Sighting]) -> List<(Moment, Moment)> {
  found = Finding { tag: "S", place_id: yard, found_at: hour(0) }.stays(false, history)
  found.filter(stay => stay.place_id == place_id).map(stay => (stay.starts_at, stay.ends_at))
}

test "the week doesn't end the stay that an animal is found in, however long ago it came" {
  came = each(0, -4, -168, -500)
  arrival = seen(yard, :arrived, came)
  expect spans_at(yard, [arrival]) == [(hour(came), stays.no_end)]
  expect spans_at(yard, [arrival, seen(yard, :arrived, 30)]) == [(hour(came), stays.no_end)]
  expect spans_at(yard, [arrival, seen(farm, :arrived, 400)]) == [(hour(came), hour(424))]
}

test "its other stops in that yard reach only a week" {
  history = [
    seen(yard, :arrived, -900),
    seen(yard, :arrived, -4),
    seen(yard, :left, 4),
    seen(yard, :arrived, 900),
  ]

  expect spans_at(yard, history)
    == [(hour(-900), hour(-732)), (hour(-4), hour(4)), (hour(900), hour(1068))]
}

test "with no arrival, it has been there for a week when it's found, whenever it leaves" {
  expect spans_at(yard, []) == [(hour(-168), stays.no_end)]
  went = each(0, 5, 167, 500)
  expect spans_at(yard, [seen(yard, :left, went)]) == [(hour(-168), hour(went))]
}

test "a property's day doesn't end the stay of an animal that's found within it" {
  expect spans_at(yard, [seen(yard, :arrived, -18), seen(farm, :arrived, -12)])
    == [(hour(-18), stays.no_end)]
}

test "being found after the week doesn't take an animal off a property" {
  expect spans_at(farm, [seen(farm, :arrived, -300), seen(yard, :arrived, -293)])
    == [(hour(-300), stays.no_end)]
}
