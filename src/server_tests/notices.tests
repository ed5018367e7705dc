// What a farmer is told of a case.
import /src/main { with_server }
import ./helpers/replies {
  ShownContact, ShownNotice, at_roma, notice_at, notice_read_by, on_crate, traced,
}
import ./helpers/rows { check_upgrade_gives_same_contacts }
import ./helpers/scenes {
  Sale, clear_at, feb, feb_case, hand_over, infected_at, june, june_case, june_sale, officer,
  open_case, outbreak, post_visit,
}

with main

// T and B share the truck for two hours, and then T goes to Far and B to Buyer. Opens a case on T.
fn Sale.open_second(self, day: Int, hour: Int) -> Int {
  @truck.arrive(june(day, hour), ["T", "B"])
  @truck.leave(june(day, hour + 2), ["T", "B"])
  @far.arrive(june(day, hour + 4), ["T"])
  @buyer.arrive(june(day, hour + 4), ["B"])
  open_case(june_case(@far, "T", june(day), june(day + 1)))
}

test "a farmer is told of their own property for as long as an open case lists it" {
  with_server(() => {
    scene = outbreak()
    _ = traced(scene.case_id)
    expect scene.buyer.keeper.get("/notices").json_at("items")
      == `[{"place_id":5,"name":"Buyer Creek","urgency":"high",`
        + `"earliest_contact":"2027-02-10T12:00:00.000Z",`
        + `"contact":{"at":"2027-02-10T08:00:00.000Z","kind":"truck","place":"Kenworth"}}]`
    expect scene.clear.keeper.get("/notices").int_at("items.size") == 0

    // With two cases, the notice has the greater urgency and the earliest contact.
    second = open_case(feb_case("HOMEBRED", scene.home.id, 2, 8, 20))
    scene.buyer.leave(feb(3), ["SICK"])
    _ = (traced(scene.case_id), traced(second))
    both = scene.buyer.keeper.get("/notices")
    expect both.int_at("items.size") == 1 and both.text_at("items.0.urgency") == "high"
    expect both.text_at("items.0.earliest_contact") == feb(2)

    _ = officer().post("/cases/{scene.case_id}/close", "")
    expect scene.buyer.keeper.get("/notices").text_at("items.0.urgency") == "medium"
    _ = officer().post("/cases/{second}/close", "")
    expect scene.buyer.keeper.get("/notices").int_at("items.size") == 0
  })
}

// ## Where a farmer's cattle met the disease

test "a buyer is told of the sale, and the sick animal's owner has no contact" {
  with_server(() => {
    sale = june_sale(:to_buyer)
    expected = ShownNotice {
      place_id: sale.buyer.id,
      urgency: "high",
      earliest_contact: june(10, 18),
      contact: at_roma(june(10, 8)),
    }

    expect notice_at(sale.buyer) == expected and notice_read_by(officer(), sale.buyer) == expected
    expect sale.home.keeper.get("/notices").json_at("items")
      == `[{"place_id":1,"name":"Home","urgency":"critical","earliest_contact":"2026-06-10T18:00:00.000Z"}]`
  })
}

test "a contact follows late reports and their withdrawal, and that alone changes no list" {
  with_server(() => {
    sale = june_sale(:to_buyer)
    before = traced(sale.case_id)
    trip = [("arrived", 5), ("left", 7)].map(((movement, hour)) => {
      sale.truck.report(movement, june(10, hour), ["S", "A"]).int_at("id")
    })

    expect notice_at(sale.buyer).contact == on_crate(june(10, 5))
    expect traced(sale.case_id).json_at("properties") == before.json_at("properties")
    expect traced(sale.case_id).int_at("case.revision") == before.int_at("case.revision")

    for id in trip {
      expect sale.truck.keeper.delete("/reports/{id}").status() == 204
    }

    expect notice_at(sale.buyer).contact == at_roma(june(10, 8))
    expect traced(sale.case_id).int_at("case.revision") == before.int_at("case.revision")
  })
}

test "the contact is that of the earliest exposed animal among those that came first" {
  with_server(() => {
    sale = june_sale(:to_buyer)
    sale.yard.arrive(june(10, 12), ["B"])
    sale.yard.leave(june(10, 16), ["B"])
    id = sale.buyer.report("arrived", june(10, 18), ["B"]).int_at("id")
    expect notice_at(sale.buyer).contact == at_roma(june(10, 8))

    expect sale.buyer.keeper.delete("/reports/{id}").status() == 204
    sale.buyer.arrive(june(10, 17), ["B"])
    expect notice_at(sale.buyer).contact == at_roma(june(10, 12))
  })
}

test "of two that came together, the earlier exposed counts, and then the first tag" {
  (tag, boarded, expected) = each(
    ("B", 7, on_crate(june(10, 7))),
    ("9", 9, at_roma(june(10, 8))),
    ("9", 8, on_crate(june(10, 8))),
    ("B", 8, at_roma(june(10, 8))),
  )
  with_server(() => {
    sale = june_sale(:to_buyer)
    sale.truck.arrive(june(10, boarded), ["S", tag])
    sale.truck.leave(june(10, 10), ["S", tag])
    sale.buyer.arrive(june(10, 18), [tag])
    expect notice_at(sale.buyer).contact == expected
    check_upgrade_gives_same_contacts()
  })
}

test "an animal that's in a yard and on a property at once gives the yard, and its herd mate doesn't count" {
  with_server(() => {
    sale = june_sale(:to_buyer)
    sale.far.arrive(june(1), ["B"])
    sale.yard.arrive(june(9, 18), ["M"])
    sale.far.arrive(june(10), ["M"])
    expect notice_at(sale.far) == ShownNotice {
      place_id: sale.far.id,
      urgency: "high",
      earliest_contact: june(10),
      contact: at_roma(june(10, 8)),
    }
  })
}

test "a property that only had a possible source has no contact, even once it's infected" {
  with_server(() => {
    sale = june_sale(:to_buyer)
    sale.far.leave(june(10, 6), ["A"])
    expect notice_at(sale.far) is ShownNotice { urgency: "medium", contact: none, .. }

    expect post_visit(sale.case_id, infected_at(sale.far, ["Z"], june(28, 10))).status() == 201
    expect notice_at(sale.far) is ShownNotice { urgency: "critical", contact: none, .. }
  })
}

test "a contact follows a clear visit, and its withdrawal" {
  with_server(() => {
    sale = june_sale(:to_buyer)
    id = post_visit(sale.case_id, clear_at(sale.buyer, ["A"], june(10, 12))).int_at("id")
    expect notice_at(sale.buyer).contact == at_roma(june(10, 12))

    expect officer().delete("/visits/{id}").status() == 204
    expect notice_at(sale.buyer).contact == at_roma(june(10, 8))
  })
}

test "of two open cases, the earlier contact is given" {
  with_server(() => {
    sale = june_sale(:to_buyer)
    second = sale.open_second(5, 5)
    expect notice_at(sale.buyer).contact == on_crate(june(5, 5))

    expect officer().post("/cases/{second}/close", "").status() == 204
    expect notice_at(sale.buyer).contact == at_roma(june(10, 8))
  })
}

test "of two contacts at one instant, the older case's is given" {
  with_server(() => {
    sale = june_sale(:to_buyer)
    _ = sale.open_second(10, 8)
    expect notice_at(sale.buyer).contact == at_roma(june(10, 8))

    expect officer().post("/cases/{sale.case_id}/close", "").status() == 204
    _ = open_case(june_case(sale.home))
    expect notice_at(sale.buyer).contact == on_crate(june(10, 8))
  })
}

test "a case that has cleared the property gives no contact, and one with none hides no other's" {
  with_server(() => {
    sale = june_sale(:to_buyer)
    second = sale.open_second(5, 5)
    sale.buyer.leave(june(6), ["B"])
    expect post_visit(second, clear_at(sale.buyer, ["Z"])).status() == 201
    expect notice_at(sale.buyer).contact == at_roma(june(10, 8))

    // The first case has no contact for Home, but this one does.
    _ = open_case(june_case(sale.buyer, "A"))
    expect notice_at(sale.home).contact == at_roma(june(10, 8))
  })
}

test "a contact on a property is named only to officers, and to whoever keeps it now" {
  with_server(() => {
    scene = june_sale(:to_next)
    named = ShownContact { at: june(10, 18), kind: "property", place: "Buyer" }
    unnamed = ShownContact { ..named, place: "another property" }
    expect notice_at(scene.next).contact == unnamed
    expect notice_read_by(officer(), scene.next).contact == named

    keepers =
      [scene.next, scene.buyer].map(site => site.keeper.get("/places").int_at("items.0.keeper_id"))
    for (keeper_id, expected) in [(keepers[0], named), (keepers[1], unnamed)] {
      expect hand_over(officer(), scene.buyer.id, keeper_id).status() == 200
      expect notice_at(scene.next).contact == expected
    }
  })
}
