import ./herds { hour, stay_at }

fn clear(place_id: Int, tags: [Text], before: Int) -> Visit {
  Visit { place_id, at: hour(100), result: :clear, tags, clear_before: hour(before) }
}

fn infected(place_id: Int, tags: [Text], at: Int = 100) -> Visit {
  Visit { place_id, at: hour(at), result: :infected, tags, clear_before: none }
}

test "an animal's latest clear_before counts, unless it's the sick one or has tested infected" {
  visits = [clear(1, ["S", "A", "B"], 9), infected(2, ["B"]), clear(3, ["A", "B", "C"], 5)]
  expected: Clearances = Map.of_pairs([("A", hour(9)), ("C", hour(5))])
  expect clearances("S", visits) == expected
  expect clearances("S", visits.reversed()) == expected
}

test "a cleared animal keeps its stays from that instant on, and others keep theirs" {
  found = [
    stay_at("A", 1, 0, 4),
    stay_at("A", 2, 0, 5),
    stay_at("A", 3, 2, 8),
    stay_at("A", 4, 6, 9),
    stay_at("B", 1, 0, 4),
  ]
  expect without_cleared(found, clearances("S", [clear(1, ["A"], 5)]))
    == [stay_at("A", 2, 5, 5), stay_at("A", 3, 5, 8), stay_at("A", 4, 6, 9), stay_at("B", 1, 0, 4)]
}
