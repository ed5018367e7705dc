// Opening and closing a case, and its list of properties as reports come in.
import tasks
import server/scenarios { becomes_true, wait }
import /src/chains
import /src/main { with_server }
import ./helpers/replies { listed_animals, properties, still_at, traced }
import ./helpers/scenes {
  add_site, feb, feb_case, home_buyer_and_yard, june, june_case, officer, open_case, outbreak,
  post_case,
}

with main

// What `properties` gives for `outbreak()`.
fn first_list() -> List<Text> {
  [
    "Homestead critical {feb(10, 10)}",
    "Buyer Creek high {feb(10, 12)}",
    "Vendor Plains medium {feb(2)}",
  ]
}

test "a case lists where companions went and where sources came from, most urgent first" {
  with_server(() => {
    id = outbreak().case_id
    expect properties(id) == first_list()
    expect officer().get("/cases").int_at("items.0.animals") == 3
  })
}

test "late reports add a property and take it off again, and others leave the revision alone" {
  with_server(() => {
    scene = outbreak()
    expect traced(scene.case_id).int_at("case.revision") == 1

    scene.clear.arrive(feb(14), ["CALF"])
    expect traced(scene.case_id).int_at("case.revision") == 1

    scene.buyer.leave(feb(13), ["CALF"])
    at_once = officer().get("/cases/{scene.case_id}")
    expect at_once.contains("Clearwater") == at_once.contains(`"is_current":true`)
    expect properties(scene.case_id) == first_list() + ["Clearwater medium {feb(14)}"]
    revised = traced(scene.case_id)
    expect [0, 3].map(n => revised.int_at("properties.{n}.added_in_revision")) == [1, 2]

    // The calf turns out to have come only after MATE had gone.
    scene.buyer.leave(feb(11), ["MATE"])
    scene.buyer.arrive(feb(12), ["CALF"])
    expect properties(scene.case_id) == first_list()
  })
}

test "properties that tie are in the order registered, and one that comes back counts as new" {
  with_server(() => {
    (home, near, far) = (add_site("Home"), add_site("Near"), add_site("Far"))
    home.leave(june(11, 6), ["A", "B"])
    far.arrive(june(11, 12), ["B"])
    report_id = near.report("arrived", june(11, 12), ["A"]).int_at("id")
    id = open_case(june_case(home))
    expect properties(id, ["added_in_revision"]) == ["Home critical 1", "Near high 1", "Far high 1"]
    expect traced(id).int_at("case.revision") == 1

    expect near.keeper.delete("/reports/{report_id}").status() == 204
    expect properties(id, ["added_in_revision"]) == ["Home critical 1", "Far high 1"]
    expect traced(id).int_at("case.revision") == 2

    near.arrive(june(11, 12), ["A"])
    expect properties(id, ["added_in_revision"]) == ["Home critical 1", "Near high 3", "Far high 1"]
    expect traced(id).int_at("case.revision") == 3
  })
}

test "a sick animal that was never reported is traced from where it was found" {
  with_server(() => {
    (home, buyer) = (add_site("Home"), add_site("Buyer"))
    home.leave(feb(9), ["SOLD"])
    buyer.arrive(feb(9, 5), ["SOLD"])
    expect properties(open_case(feb_case("HOMEBRED", home.id, 2, 8, 20)))
      == ["Home critical {feb(2)}", "Buyer high {feb(9, 5)}"]
  })
}

test "an animal that's found sick as it arrives isn't linked to one that had already left" {
  with_server(() => {
    (home, buyer) = (add_site("Home"), add_site("Buyer"))
    home.leave(feb(9), ["SOLD"])
    buyer.arrive(feb(9, 5), ["SOLD"])
    home.arrive(feb(20), ["SICK"])
    expect properties(open_case(feb_case("SICK", home.id, 2, 8, 20))) == ["Home critical {feb(20)}"]
  })
}

test "a report from elsewhere at the instant that an animal is found doesn't hide later contacts" {
  movement = each("left", "arrived")
  with_server(() => {
    (home, buyer, next) = (add_site("Home"), add_site("Buyer"), add_site("Next"))
    expect home.report(movement, feb(12), ["SICK"]).status() == 201
    buyer.arrive(feb(14), ["NEWCOMER"])
    buyer.leave(feb(16), ["NEWCOMER"])
    next.arrive(feb(16), ["NEWCOMER"])
    id = open_case(feb_case("SICK", buyer.id, 1, 5, 12))
    expect properties(id).has("Next high {feb(16)}")

    // This only confirms that it was at Buyer, so it mustn't take Next off the list.
    buyer.arrive(feb(9), ["SICK"])
    expect listed_animals(id, [home, buyer]).has(still_at("SICK", buyer))
    expect properties(id).has("Next high {feb(16)}")
  })
}

test "an animal that leaves just as it's found sick isn't linked to one that comes later" {
  with_server(() => {
    home = add_site("Home")
    home.leave(feb(12), ["SICK"])
    home.arrive(feb(14), ["NEWCOMER"])
    expect traced(open_case(feb_case("SICK", home.id, 1, 5, 12))).int_at("case.animals") == 1
  })
}

test "a carrier's fast clock doesn't hide a contact that a saleyard reported in full" {
  with_server(() => {
    (home, buyer, yard) = home_buyer_and_yard()
    yard.arrive(feb(5, 8), ["SICK"])
    yard.leave(feb(5, 16), ["SICK"])
    home.arrive(feb(5, 18), ["SICK"])
    yard.arrive(feb(5, 10), ["MATE"])
    yard.leave(feb(5, 11), ["MATE"])
    buyer.arrive(feb(5, 13), ["MATE"])
    id = open_case(feb_case("SICK", home.id, 1, 2, 12))
    expected = ["Home critical {feb(5, 18)}", "Buyer high {feb(5, 13)}"]
    expect properties(id) == expected

    // The trip to the yard was from 05:00 to 08:00.
    truck = add_site("Truck", "truck")
    truck.arrive(feb(5, 9), ["SICK"])
    truck.leave(feb(5, 12), ["SICK"])
    expect properties(id) == expected
  })
}

test "a case needs a real place, and times in order" {
  with_server(() => {
    home = add_site("Home")
    expect post_case(feb_case("A", 99, 2, 8, 20)).status() == 400
    expect post_case(feb_case("A", home.id, 9, 8, 20)).status() == 400
    expect post_case(feb_case("A", home.id, 2, 8, 7)).status() == 400
    expect post_case(feb_case("A", home.id, 8, 8, 8)).status() == 201
    expect officer().get("/cases/99").status() == 404
  })
}

test "a closed case keeps its last list" {
  with_server(() => {
    scene = outbreak()
    _ = traced(scene.case_id)
    expect officer().post("/cases/{scene.case_id}/close", "").status() == 204
    scene.clear.arrive(feb(14), ["MATE"])
    wait(10s)
    kept = officer().get("/cases/{scene.case_id}")
    expect kept.int_at("properties.size") == 3 and kept.json_at("case.is_current") == "false"
  })
}

test "a case at a saleyard with no reports lists nothing, and closing it twice changes nothing" {
  with_server(() => {
    id = open_case(june_case(add_site("Roma", "saleyard")))
    shown = traced(id)
    expect shown.int_at("case.animals") == 1 and shown.int_at("case.revision") == 1
    expect shown.json_at("properties") == "[]"
    chains = officer().get("/cases/{id}/animals/S")
    expect chains.json_at("from_sick") == "[]" and chains.json_at("to_sick") == "[]"

    expect officer().post("/cases/{id}/close", "").status() == 204
    closed = officer().get("/cases/{id}")
    expect closed.text_at("case.closed_at").starts_with("2027-03-01")
    wait(2s)
    expect officer().post("/cases/{id}/close", "").status() == 204
    expect officer().get("/cases/{id}").body == closed.body
    expect officer().post("/cases/99/close", "").status() == 404
  })
}

test "whatever fails while a case is revised, its list ends up with every report" {
  set_time_limit(5m)
  with_server(() => {
    (home, buyer) = (add_site("Home"), add_site("Buyer"))
    id = open_case(feb_case("SICK", home.id, 2, 8, 20))
    reports = [(home, "left"), (buyer, "arrived")]
    replies = simulate(() => tasks.map_index(2, n => {
      reply = reports[n].0.report(reports[n].1, feb(9), ["SOLD"])
      wait(1s)
      reply
    }))

    for n, reply in replies {
      if reply.end is :status(201) { continue }
      expect becomes_true(
        10m,
        () => reports[n].0.report(reports[n].1, feb(9), ["SOLD"]).end is :status(201),
      )
    }

    expect properties(id) == ["Home critical {feb(2)}", "Buyer high {feb(9)}"]
    expect officer().get("/cases/{id}/animals").int_at("items.size") == 2
  })
}

test "cases that are opened while reports are made and withdrawn each get their own list" {
  set_time_limit(5m)
  with_server(() => {
    (home, buyer, other) = (add_site("Home"), add_site("Buyer"), add_site("Other"))
    home.leave(feb(9), ["SOLD"])
    mistake = other.report("arrived", feb(9), ["SOLD"]).int_at("id")
    replies = simulate(only: [], () => tasks.map_index(4, n => match n {
      0 => post_case(feb_case("SICK", home.id, 2, 8, 20))
      1 => post_case(feb_case("SICK", other.id, 2, 8, 20))
      2 => buyer.report("arrived", feb(9), ["SOLD"])
      else => other.keeper.delete("/reports/{mistake}")
    }))

    expect replies.map(reply => reply.status()) == [201, 201, 201, 204]
    expect properties(replies[0].int_at("id")) == ["Home critical {feb(2)}", "Buyer high {feb(9)}"]
    expect properties(replies[1].int_at("id")) == ["Other critical {feb(2)}"]
  })
}
