import random

const farm = 1
const buyer = 2
const truck = 3

fn hour(n: Int) -> Moment { Moment.from_seconds(1_800_000_000) + 1h * n }

fn seen(place_id: Int, movement: Movement, n: Int) -> Sighting {
  Sighting { place_id, is_property: place_id != truck, movement, at: hour(n) }
}

fn spans(sightings: [Sighting]) -> List<(Int, Moment, Moment)> {
  of_animal("A", sightings).map(stay => (stay.place_id, stay.starts_at, stay.ends_at))
}

test "a homebred animal has always been home, and stays where it last arrived" {
  expect spans([]).is_empty()
  trip = [
    seen(farm, :left, 1),
    seen(truck, :arrived, 1),
    seen(truck, :left, 3),
    seen(buyer, :arrived, 3),
  ]
  expect spans(trip)
    == [(farm, no_start, hour(1)), (buyer, hour(3), no_end), (truck, hour(1), hour(3))]
}

test "an animal isn't there between leaving and coming back" {
  expect spans([seen(farm, :left, 1), seen(farm, :arrived, 5)])
    == [(farm, no_start, hour(1)), (farm, hour(5), no_end)]
}

test "an arrival elsewhere stands in for a missing departure" {
  expect spans([seen(farm, :arrived, 0), seen(truck, :arrived, 100), seen(buyer, :arrived, 102)])
    == [(farm, hour(0), hour(100)), (buyer, hour(102), no_end), (truck, hour(100), hour(102))]
}

test "a departure elsewhere stands in for a missing arrival" {
  expect spans([seen(farm, :left, 1), seen(truck, :left, 3)])
    == [(farm, no_start, hour(1)), (truck, hour(1), hour(3))]
}

test "a carrier's times don't take an animal off the property that it was delivered to" {
  late = each(1, 22)
  trip = [seen(buyer, :arrived, 0), seen(truck, :arrived, late), seen(truck, :left, late + 2)]
  expect spans(trip).has((buyer, hour(0), no_end))
}

test "a truck's arrival and departure are one stay only if they're within a week" {
  trip = [seen(truck, :arrived, 0), seen(buyer, :arrived, 2), seen(buyer, :left, 166)]
  expect spans(trip + [seen(truck, :left, 168)]).has((truck, hour(0), hour(168)))
  expect spans(trip + [seen(truck, :left, 169)]).filter(span => span.0 == truck)
    == [(truck, hour(0), hour(2)), (truck, hour(166), hour(169))]
}

test "an animal isn't on a truck between two trips, if the first one's end is missing" {
  trips = [
    seen(truck, :arrived, 0),
    seen(buyer, :arrived, 2),
    seen(truck, :arrived, 8),
    seen(truck, :left, 10),
  ]
  expect spans(trips).filter(span => span.0 == truck)
    == [(truck, hour(0), hour(2)), (truck, hour(8), hour(10))]
}

// ## Against where the animal really was

// Places 1 and 2 are properties. The animal is there for so many hours, and then takes an hour to
// reach the next.
data Stop { place_id: StopId, hours: StopHours }
type StopId = Int where 1 <= it <= 5
type StopHours = Int where 1 <= it <= 168

test "if no report is missing, each stay is as its own place has it, however the clocks differ" (
  stops: List<Stop>,
  seed: u32,
) {
  var rng = random.new(seed)
  clock_errors = List.filled_by(5, _ => rng.between(0, 24))
  var sightings = List<Sighting>(), expected = List<(Int, Moment, Moment)>(), now = 0
  for stop in stops {
    (place_id, is_property) = (stop.place_id, stop.place_id <= 2)
    from = hour(now + clock_errors[place_id - 1])
    to = from + 1h * stop.hours
    sightings.push(Sighting { place_id, is_property, movement: :arrived, at: from })
    sightings.push(Sighting { place_id, is_property, movement: :left, at: to })
    expected.push((place_id, from, to))
    now += stop.hours + 1
  }

  expect spans(sightings) == expected.sorted()
}

type HourOfDay = Int where 0 <= it <= 23

test "a stop with no departure covers the real one and then ends, if the buyer knows only the day" (
  starts: HourOfDay,
  hours: StopHours,
  has_left_home: Bool,
) {
  ends = starts + hours
  midnight = ends - ends % 24
  var sightings: List<Sighting> = [seen(truck, :arrived, starts), seen(buyer, :arrived, midnight)]
  if has_left_home { sightings.push(seen(farm, :left, 0)) }

  [(_, from, to)] = spans(sightings).filter(span => span.0 == truck) else panic("it made one stop")
  expect from == hour(starts) and hour(ends) <= to <= hour(starts + 168)
}

// ## Against a model

// A tick is 12 hours, so that gaps fall on both sides of a day, and on it.
type Tick = Int where 0 <= it <= 7
type PlaceId = Int where 1 <= it <= 3
type Drawn = (PlaceId, Movement, Tick)

fn sightings_of(drawn: [Drawn]) -> List<Sighting> {
  drawn.map(((place_id, movement, tick)) => seen(place_id, movement, tick * 12))
}

// The animal is there if a report says so, and none between that and the hour says otherwise.
fn is_there(drawn: [Drawn], place_id: Int, n: Int) -> Bool {
  drawn.any(((place, movement, tick)) => {
    own = tick * 12
    step = if movement == :arrived { 1 } else { -1 }
    further = drawn.filter(other => other.0 == place and (other.2 - tick) * step > 0)
    nearest = further.min_by(other => other.2 * step)?.2
    has_both_ends = further.any(other => other.2 == nearest and other.1 != movement)
    is_overruled = drawn.any(((other_place, other_movement, other_tick)) => {
      min(own, n) < other_tick * 12 < max(own, n)
        and (other_place == place
          or (other_tick - tick).abs() > 2
          or (place == truck and not has_both_ends and other_movement == movement))
    })

    place == place_id
      and not is_overruled
      and if movement == :arrived { own <= n } else { n <= own }
  })
}

test "one stay covers each hour that the animal was there, and none covers another" (
  drawn: List<Drawn>,
) {
  found = spans(sightings_of(drawn))
  for place_id in 1..=3 {
    for n in -6..=90 by 6 {
      covering = found.count(((place, from, to)) => place == place_id and from <= hour(n) <= to)
      expect covering == if is_there(drawn, place_id, n) { 1 } else { 0 }
    }
  }
}

test "the order of reports, and repeats of them, make no difference" (
  drawn: List<Drawn>,
  seed: u32,
) {
  sightings = sightings_of(drawn)
  var jumbled = sightings + sightings, rng = random.new(seed)
  rng.shuffle(edit jumbled)
  expect spans(jumbled) == spans(sightings)
}
