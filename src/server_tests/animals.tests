// A case's animals: their chains, and where each is listed.
import /src/main { with_server }
import ./helpers/replies { animals_at, chain, gone_from, listed_animals, still_at, traced }
import ./helpers/scenes {
  Site, add_site, feb, feb_case, home_buyer_and_yard, officer, open_case, outbreak,
}

with main

fn found_on_12th(tag: Str, site: Site) -> Int { open_case(feb_case(tag, site.id, 1, 5, 12)) }

// ## Traced animals

test "an officer sees each traced animal once, with where it went" {
  with_server(() => {
    scene = outbreak()
    _ = traced(scene.case_id)
    path = "/cases/{scene.case_id}/animals"
    all = officer().get(path)
    expect all.int_at("items.size") == 3
    expect [0, 1, 2].map(n => all.text_at("items.{n}.tag")) == ["MATE", "SICK", "SOURCE"]
    expect all.int_at("items.2.last_place_id") == scene.yard.id
      and all.text_at("items.2.left_at") == feb(5, 16)
    expect officer().get("{path}?last_place_id={scene.buyer.id}").json_at("items")
      == `[{"tag":"MATE","exposed_at":"2027-02-10T08:00:00.000Z","exposed_by":"SICK",`
        + `"exposed_place_id":3,"source_at":"2027-02-10T10:00:00.000Z","source_to":"SICK",`
        + `"source_place_id":3,"last_place_id":5}]`
    expect officer().get("/cases/99/animals").status() == 404
  })
}

test "an animal's chains run forward in time, and change with late reports" {
  with_server(() => {
    scene = outbreak()
    id = scene.case_id
    scene.vendor.leave(feb(3), ["BULL"])
    scene.buyer.leave(feb(13), ["CALF"])
    expect chain(id, "bull", "to_sick") == ["BULL SOURCE {feb(3)}", "SOURCE SICK {feb(5, 16)}"]
    expect chain(id, "CALF", "from_sick") == ["SICK MATE {feb(10, 8)}", "MATE CALF {feb(10, 12)}"]

    scene.buyer.arrive(feb(12), ["CALF"])
    expect chain(id, "CALF", "from_sick") == ["SICK MATE {feb(10, 8)}", "MATE CALF {feb(12)}"]

    scene.buyer.leave(feb(11), ["MATE"])
    expect traced(id).int_at("case.animals") == 4
    expect officer().get("/cases/{id}/animals/CALF").status() == 404
  })
}

// ## Where the sick animal is listed

test "a sick animal that no report mentions is listed where it was found" {
  with_server(() => {
    (home, buyer, yard) = home_buyer_and_yard()
    expect listed_animals(found_on_12th("S", home), [home, buyer, yard]) == [still_at("S", home)]
  })
}

test "a sick animal whose arrival wasn't reported is listed where it was found, in its own case" {
  with_server(() => {
    (home, buyer, yard) = home_buyer_and_yard()
    home.leave(feb(9, 7), ["S", "M"])
    own = found_on_12th("S", buyer)
    expected = [gone_from("M", home, feb(9, 7)), still_at("S", buyer)]
    expect listed_animals(own, [home, buyer, yard]) == expected

    other = open_case(feb_case("M", home.id, 1, 5, 8))
    expect listed_animals(other, [home, buyer, yard])
      == ["M", "S"].map(tag => gone_from(tag, home, feb(9, 7)))
    expect listed_animals(own, [home, buyer, yard]) == expected
  })
}

test "a sick animal is listed where it was found, and not where it last arrived" {
  with_server(() => {
    (home, buyer, yard) = home_buyer_and_yard()
    home.arrive(feb(2), ["S"])
    expect listed_animals(found_on_12th("S", buyer), [home, buyer, yard]) == [still_at("S", buyer)]
  })
}

test "a sick animal is listed where it was found, though its reports also have it in a yard" {
  with_server(() => {
    (home, buyer, yard) = home_buyer_and_yard()
    buyer.arrive(feb(9), ["S"])
    yard.arrive(feb(9, 8), ["S"])
    expect listed_animals(found_on_12th("S", buyer), [home, buyer, yard]) == [still_at("S", buyer)]
  })
}

test "a sick animal that moves on is listed by its reports, until they're withdrawn" {
  with_server(() => {
    (home, buyer, yard) = home_buyer_and_yard()
    id = found_on_12th("S", home)
    departure = home.report("left", feb(14), ["S"]).int_at("id")
    arrival = buyer.report("arrived", feb(14, 6), ["S"]).int_at("id")
    expect listed_animals(id, [home, buyer, yard]) == [still_at("S", buyer)]

    expect buyer.keeper.delete("/reports/{arrival}").status() == 204
    expect listed_animals(id, [home, buyer, yard]) == [gone_from("S", home, feb(14))]

    expect home.keeper.delete("/reports/{departure}").status() == 204
    expect listed_animals(id, [home, buyer, yard]) == [still_at("S", home)]
  })
}

test "a sick animal that leaves a place just as it's found there is listed as gone" {
  with_server(() => {
    (home, buyer, yard) = home_buyer_and_yard()
    home.leave(feb(12), ["S"])
    expect listed_animals(found_on_12th("S", home), [home, buyer, yard])
      == [gone_from("S", home, feb(12))]
  })
}

test "a sick animal that leaves another place just as it's found is listed where it was found" {
  with_server(() => {
    (home, buyer, yard) = home_buyer_and_yard()
    home.leave(feb(12), ["S"])
    expect listed_animals(found_on_12th("S", buyer), [home, buyer, yard]) == [still_at("S", buyer)]
  })
}

test "a sick animal that arrives just as it's found hasn't moved, whoever else reports it then" {
  with_server(() => {
    (home, buyer, yard) = home_buyer_and_yard()
    for site in [home, buyer, yard] { site.arrive(feb(12), ["S"]) }
    expect listed_animals(found_on_12th("S", buyer), [home, buyer, yard]) == [still_at("S", buyer)]
  })
}

test "a closed case lists its sick animal where it was found, until it moves" {
  with_server(() => {
    home = add_site("Home")
    id = found_on_12th("S", home)
    _ = traced(id)
    expect officer().post("/cases/{id}/close", "").status() == 204
    path = "/cases/{id}/animals"
    expect animals_at(path) == [still_at("S", home)]

    home.leave(feb(14), ["S"])
    expect animals_at(path) == [gone_from("S", home, feb(14))]
  })
}
