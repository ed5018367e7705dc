import random { Rng }
import ./herds { drawn_register, hour, hours, last_hour, look_up, model, stay_at }

fn from_a0(register: [Stay], since: Int = 0) -> Map<Text, Reach> {
  follow(Origin { tag: "A0", at: hour(since) }, wanted => look_up(register, wanted)).reached
}

test "an animal that left before a contact arrived isn't linked, but one that left just then is" {
  reached = from_a0([stay_at("A0", 1, 5, 9), stay_at("gone", 1, 0, 4), stay_at("going", 1, 0, 5)])
  expect reached.keys() == ["A0", "going"]
  expect reached["going"].at == hour(5)
}

test "a companion passes it only to its later companions" {
  reached = from_a0([
    stay_at("B", 1, 0, 2),
    stay_at("before", 1, 0, 9),
    stay_at("A0", 2, 3, 4),
    stay_at("B", 2, 3, 4),
    stay_at("B", 3, 5, 9),
    stay_at("after", 3, 0, 9),
  ])
  expect reached.keys() == ["A0", "B", "after"]
  expect reached["after"] == Reach { at: hour(5), via: Meeting { tag: "B", place_id: 3 }, round: 2 }
}

test "a longer chain that gets there earlier opens contacts that the short one missed" {
  reached = from_a0([
    stay_at("A0", 1, 0, 0),
    stay_at("B", 1, 0, 1),
    stay_at("C", 1, 1, 2),
    stay_at("D", 1, 2, 3),
    stay_at("A0", 2, 8, 9),
    stay_at("C", 2, 8, 9),
  ])
  expect reached.size == 4
  expect reached["C"].at == hour(1) and reached["D"].at == hour(2)
}

test "the animals reached, and when, agree with the model" {
  for seed in 0..300 {
    (register, since) = (drawn_register(seed), seed % 8)
    var expected = Map<Text, Moment>()
    expected["A0"] = hour(since)
    for mark in model(register, "A0", hours(since, last_hour)) {
      if not expected.has(mark.tag) { expected[mark.tag] = mark.at }
    }

    expect Map.of_pairs(from_a0(register, since).map((tag, reach) => (copy tag, reach.at)))
      == expected
  }
}

// Each round follows its animals through the whole of their stays, and looks at every other stay.
fn plain_search(register: [Stay], since: Int) -> Map<Text, Reach> {
  var reached = Map<Text, Reach>()
  reached["A0"] = Reach { at: hour(since), via: none, round: 0 }
  for round in 0..register.size {
    hosts = register.filter_map(stay => {
      reach = try reached.get(stay.tag)
      if reach.round == round { stay.since(reach.at) } else { none }
    })

    for guest in register {
      for host in hosts.sorted_by(stay => stay.starts_at) {
        at = max(host.starts_at, guest.starts_at)
        if host.place_id != guest.place_id or at > min(host.ends_at, guest.ends_at) { continue }
        if reached.get(guest.tag) is some(known) and known.at <= at { continue }

        via = Meeting { tag: host.tag, place_id: host.place_id }
        reached[guest.tag] = Reach { at, via, round: round + 1 }
      }
    }
  }

  reached
}

test "of chains that tie, it finds the one that a search with no short cuts does" (seed: u32) {
  (register, since) = (drawn_register(seed), Int(seed % 8))
  expect from_a0(register, since) == plain_search(register, since)
}

// ## How much a search reads

const mobs = 120

// Each day's animal takes the same drawn route, which begins with a night at place 0 that overlaps
// the next one's. So chains get long, and lead again and again to places that hold many at once.
fn drawn_supply_line(edit rng: Rng) -> List<Stay> {
  var route: List<(Int, Int)> = [(0, 26)]
  for _ in 0..rng.between(1, 4) {
    route.push((rng.below(4), [2, 26, 240, 1200, 100_000][rng.below(5)]))
  }

  var register = List<Stay>()
  for day in 0..mobs {
    var from = 24 * day
    for (place_id, length) in route {
      register.push(stay_at("A{day}", place_id, from, from + length))
      from += length + 4
    }
  }

  register
}

// A stay is read for its animal, and for its place, when that's first reached and when an earlier
// chain is found. A search that goes back over old ground reads it for most of the 120 links.
test "a search reads each stay only a few times, however long its chains get" (seed: u32) {
  var rng = random.new(seed), register = drawn_supply_line(edit rng)
  var origin = Origin { tag: "A{rng.below(mobs / 2)}", at: hour(0) }
  if rng.chance(0.5) {
    register = register.map(mirror_stay)
    origin = Origin { tag: origin.tag, at: mirror(hour(0)), course: :back_to(mirror(stays.no_end)) }
  }

  var stays_read = 0
  _ = follow(origin, wanted => {
    found = look_up(register, wanted)
    stays_read += found.size
    found
  })

  expect stays_read <= 8 * register.size
}
