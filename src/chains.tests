import ./herds { drawn_register, hour, hours, last_hour, look_up, model, stay_at }

fn from_a0(register: [Stay], since: Int = 0) -> Map<Text, Contact> {
  follow(Origin { tag: "A0", at: hour(since) }, wanted => look_up(register, wanted)).reached
}

test "an animal that left before a contact arrived isn't linked, but one that left just then is" {
  reached = from_a0([stay_at("A0", 1, 5, 9), stay_at("gone", 1, 0, 4), stay_at("going", 1, 0, 5)])
  expect reached.keys() == ["A0", "going"]
  expect reached["going"].at == hour(5)
}

test "a companion passes it only to its later companions" {
  reached = from_a0([
    stay_at("B", 1, 0, 2),
    stay_at("before", 1, 0, 9),
    stay_at("A0", 2, 3, 4),
    stay_at("B", 2, 3, 4),
    stay_at("B", 3, 5, 9),
    stay_at("after", 3, 0, 9),
  ])
  expect reached.keys() == ["A0", "B", "after"]
  expect reached["after"]
    == Contact { at: hour(5), via: Meeting { tag: "B", place_id: 3 }, round: 2 }
}

test "a longer chain that gets there earlier opens contacts that the short one missed" {
  reached = from_a0([
    stay_at("A0", 1, 0, 0),
    stay_at("B", 1, 0, 1),
    stay_at("C", 1, 1, 2),
    stay_at("D", 1, 2, 3),
    stay_at("A0", 2, 8, 9),
    stay_at("C", 2, 8, 9),
  ])
  expect reached.size == 4
  expect reached["C"].at == hour(1) and reached["D"].at == hour(2)
}

test "the animals reached, and when, agree with the model" {
  for seed in 0..300 {
    (register, since) = (drawn_register(seed), seed % 8)
    var expected = Map<Text, Moment>()
    expected["A0"] = hour(since)
    for mark in model(register, "A0", hours(since, last_hour)) {
      if not expected.has(mark.tag) { expected[mark.tag] = mark.at }
    }

    expect Map.of_pairs(from_a0(register, since).map((tag, contact) => (copy tag, contact.at)))
      == expected
  }
}
