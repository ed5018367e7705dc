import random

const farm = 1
const buyer = 2
const truck = 3  // Any later place is a yard.

fn hour(n: Int) -> Moment { Moment.from_seconds(1_800_000_000) + 1h * n }

fn seen(place_id: Int, movement: Movement, n: Int) -> Sighting {
  Sighting { place_id, is_property: place_id < truck, movement, at: hour(n) }
}

fn spans(sightings: [Sighting], filling: Filling = :traced) -> List<(Int, Moment, Moment)> {
  of_animal("A", sightings, filling).map(stay => (stay.place_id, stay.starts_at, stay.ends_at))
}

test "a homebred animal has always been home, and stays where it last arrived" {
  expect spans([]).is_empty()
  trip = [
    seen(farm, :left, 1),
    seen(truck, :arrived, 1),
    seen(truck, :left, 3),
    seen(buyer, :arrived, 3),
  ]
  expect spans(trip)
    == [(farm, no_start, hour(1)), (buyer, hour(3), no_end), (truck, hour(1), hour(3))]
}

test "an animal isn't there between leaving and coming back" {
  expect spans([seen(farm, :left, 1), seen(farm, :arrived, 5)])
    == [(farm, no_start, hour(1)), (farm, hour(5), no_end)]
}

test "an arrival elsewhere stands in for a missing departure" {
  expect spans([seen(farm, :arrived, 0), seen(truck, :arrived, 100), seen(buyer, :arrived, 102)])
    == [(farm, hour(0), hour(100)), (buyer, hour(102), no_end), (truck, hour(100), hour(126))]
}

test "a departure elsewhere stands in for a missing arrival" {
  expect spans([seen(farm, :left, 1), seen(truck, :left, 3)])
    == [(farm, no_start, hour(1)), (truck, hour(1), hour(3))]
}

test "a carrier's times don't take an animal off the property that it was delivered to" {
  late = each(1, 22)
  trip = [seen(buyer, :arrived, 0), seen(truck, :arrived, late), seen(truck, :left, late + 2)]
  expect spans(trip).has((buyer, hour(0), no_end))
}

test "a truck's arrival and departure are one stay only if they're within a week" {
  trip = [seen(truck, :arrived, 0), seen(buyer, :arrived, 2), seen(buyer, :left, 166)]
  expect spans(trip + [seen(truck, :left, 168)]).has((truck, hour(0), hour(168)))
  expect spans(trip + [seen(truck, :left, 169)]).filter(span => span.0 == truck)
    == [(truck, hour(0), hour(26)), (truck, hour(166), hour(169))]
}

test "an animal isn't on a truck between two trips, if the first one's end is missing" {
  trips = [
    seen(truck, :arrived, 0),
    seen(buyer, :arrived, 2),
    seen(truck, :arrived, 28),
    seen(truck, :left, 30),
  ]
  expect spans(trips).filter(span => span.0 == truck)
    == [(truck, hour(0), hour(26)), (truck, hour(28), hour(30))]
}

test "a property's report gets no day if the truck reported both ends within a week" {
  trip = [
    seen(truck, :arrived, 0),
    seen(buyer, :arrived, 50),
    seen(buyer, :left, 60),
    seen(truck, :left, 100),
  ]
  expect spans(trip).filter(span => span.0 == truck)
    == [(truck, hour(0), hour(50)), (truck, hour(60), hour(100))]
}

test "neither the day nor the week shows in a last place" {
  expect last_place("A", []) is none
  expect last_place("A", [seen(truck, :arrived, 0)])
    == LastPlace { tag: "A", place_id: truck, left_at: none }
  expect last_place("A", [seen(truck, :arrived, 0), seen(buyer, :left, 200)])
    == LastPlace { tag: "A", place_id: buyer, left_at: hour(200) }
  expect last_place("A", [
    seen(truck, :arrived, 0),
    seen(buyer, :arrived, 1),
    seen(buyer, :left, 2),
  ]) == LastPlace { tag: "A", place_id: buyer, left_at: hour(2) }
}

// ## Against where the animal really was

// Places 1 and 2 are properties. The animal is there for so many hours, and then takes an hour to
// reach the next.
data Stop { place_id: StopId, hours: StopHours }
type StopId = Int where 1 <= it <= 5
type StopHours = Int where 1 <= it <= 168

test "if no report is missing, each stay is as its own place has it, however the clocks differ" (
  stops: List<Stop>,
  seed: u32,
) {
  var rng = random.new(seed)
  clock_errors = List.filled_by(5, _ => rng.between(0, 24))
  var sightings = List<Sighting>(), expected = List<(Int, Moment, Moment)>(), now = 0
  for stop in stops {
    (place_id, is_property) = (stop.place_id, stop.place_id <= 2)
    from = hour(now + clock_errors[place_id - 1])
    to = from + 1h * stop.hours
    sightings.push(Sighting { place_id, is_property, movement: :arrived, at: from })
    sightings.push(Sighting { place_id, is_property, movement: :left, at: to })
    expected.push((place_id, from, to))
    now += stop.hours + 1
  }

  expect spans(sightings) == expected.sorted()
}

type HourOfDay = Int where 0 <= it <= 23

test "a stop with no departure covers the real one and then ends, if the buyer knows only the day" (
  starts: HourOfDay,
  hours: StopHours,
  has_left_home: Bool,
) {
  ends = starts + hours
  midnight = ends - ends % 24
  var sightings: List<Sighting> = [seen(truck, :arrived, starts), seen(buyer, :arrived, midnight)]
  if has_left_home { sightings.push(seen(farm, :left, 0)) }

  [(_, from, to)] = spans(sightings).filter(span => span.0 == truck) else panic("it made one stop")
  expect from == hour(starts) and hour(ends) <= to <= hour(starts + 168)
}

// ## Against a model

// A tick is 12 hours, so that gaps fall on both sides of a day and of a week, and on them.
type Tick = Int where 0 <= it <= 19
type PlaceId = Int where 1 <= it <= 4
type Drawn = (PlaceId, Movement, Tick)

fn sightings_of(drawn: [Drawn]) -> List<Sighting> {
  drawn.map(((place_id, movement, tick)) => seen(place_id, movement, tick * 12))
}

// The animal is there if a report says so, and none between that and the hour says otherwise.
fn is_there(drawn: [Drawn], place_id: Int, n: Int, filling: Filling) -> Bool {
  drawn.any(((place, movement, tick)) => {
    step = if movement == :arrived { 1 } else { -1 }
    hours_on = (n - tick * 12) * step
    if place != place_id or hours_on < 0 { return false }

    further = drawn.filter(other => (other.2 - tick) * step > 0)
    nearest = further.filter(other => other.0 == place).min_by(other => other.2 * step)?.2
    end = further.first_where(
      other => other.0 == place and other.2 == nearest and other.1 != movement
    )
    if place >= truck and end is none and filling == :traced and hours_on > 168 { return false }

    is_missing = place >= truck and not (end is some(other) and (other.2 - tick).abs() <= 14)
    further.all(((other_place, other_movement, other_tick)) => {
      gap = (other_tick - tick).abs() * 12
      stands_in = other_place == place or gap > 24 or (is_missing and other_movement == movement)
      is_put_off =
        is_missing and movement == :arrived and other_place < truck and filling != :reported
      not stands_in or hours_on <= if is_put_off { gap + 24 } else { gap }
    })
  })
}

test "one stay covers each hour that the animal was there, and none covers another" (
  drawn: List<Drawn>,
  filling: Filling,
) {
  found = spans(sightings_of(drawn), filling)
  for place_id in 1..=4 {
    for n in -174..=402 by 6 {
      covering = found.count(((place, from, to)) => place == place_id and from <= hour(n) <= to)
      expect covering == if is_there(drawn, place_id, n, filling) { 1 } else { 0 }
    }
  }
}

test "the order of reports, and repeats of them, make no difference" (
  drawn: List<Drawn>,
  seed: u32,
) {
  sightings = sightings_of(drawn)
  var jumbled = sightings + sightings, rng = random.new(seed)
  rng.shuffle(edit jumbled)
  expect spans(jumbled) == spans(sightings)
}
