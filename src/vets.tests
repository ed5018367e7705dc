import ./herds { hour, stay_at }

fn clear(place_id: Int, tags: [Text], before: Int) -> Visit {
  Visit { place_id, at: hour(100), result: :clear, tags, clear_before: hour(before) }
}

fn infected(place_id: Int, tags: [Text], at: Int = 100) -> Visit {
  Visit { place_id, at: hour(at), result: :infected, tags, clear_before: none }
}

test "an animal's latest clear_before counts, unless it's the sick one or has tested infected" {
  visits = [clear(1, ["S", "A", "B"], 9), infected(2, ["B"]), clear(3, ["A", "B", "C"], 5)]
  expected: Clearances = Map.of_pairs([("A", hour(9)), ("C", hour(5))])
  expect clearances("S", visits) == expected
  expect clearances("S", visits.reversed()) == expected
}

test "a cleared animal keeps its stays from that instant on, and others keep theirs" {
  found = [
    stay_at("A", 1, 0, 4),
    stay_at("A", 2, 0, 5),
    stay_at("A", 3, 2, 8),
    stay_at("A", 4, 6, 9),
    stay_at("B", 1, 0, 4),
  ]
  expect without_cleared(found, clearances("S", [clear(1, ["A"], 5)]))
    == [stay_at("A", 2, 5, 5), stay_at("A", 3, 5, 8), stay_at("A", 4, 6, 9), stay_at("B", 1, 0, 4)]
}

fn exposed(place_id: Int, urgency: tracing.Urgency, at: Int) -> TracedPlace {
  TracedPlace {
    ..TracedPlace.unreached(place_id, urgency, hour(at)),
    exposed_from: hour(at),
    animals: 1,
  }
}

test "an infected property is critical from its earliest such visit, or from an earlier chain" {
  traced = [
    exposed(1, :critical, 5),
    exposed(2, :high, 3),
    exposed(3, :medium, 1),
    exposed(4, :low, 9),
  ]
  visits = [infected(4, ["A"], 8), infected(5, ["A"], 6), infected(2, ["A"]), infected(4, ["A"], 7)]
  expect list(traced, [], visits, []) == [
    Listed { place: exposed(2, :critical, 3), status: :infected },
    Listed { place: traced[0], status: :due },
    Listed { place: TracedPlace.unreached(5, :critical, hour(6)), status: :infected },
    Listed {
      place: TracedPlace { ..exposed(4, :critical, 9), earliest_contact: hour(7) },
      status: :infected,
    },
    Listed { place: traced[2], status: :due },
  ]
}

test "a property is cleared once the animals that it counts have gone, by any one of its visits" {
  // It counts A, which is there until the 5th hour. B is there for longer, but is traced elsewhere.
  presences =
    [stay_at("A", 1, 0, 1), stay_at("B", 2, 0, 9)].map(stay => Presence { stay, links: 1 })
  remaining = [
    stay_at("A", 1, 0, 1),
    stay_at("A", 1, 4, 5),
    stay_at("A", 2, 6, 9),
    stay_at("B", 1, 0, 9),
  ]
  cases: List<(List<Visit>, Status)> = [
    ([], :due),
    ([clear(2, ["Z"], 6)], :due),
    ([clear(1, ["Z"], 5)], :due),
    ([clear(1, ["Z"], 6)], :cleared),
    ([clear(1, ["Z"], 2), clear(1, ["Z"], 6), clear(1, ["Z"], 5)], :cleared),
    ([infected(1, ["Z"], 2), clear(1, ["Z"], 6)], :infected),
  ]
  for (visits, expected) in cases {
    expect list([exposed(1, :high, 0)], presences, visits, remaining)[0].status == expected
  }
}
