// These tests run the real server beside an empty database, on a simulated network and clock. The
// clock starts on 2027-03-01, just after 09:00 UTC.
import json { Json }
import random
import tasks
import server/access_test { Customer }
import server/db
import server/scenarios { anonymous, becomes_true, wait }
import server/test_db
import server/two_worlds
import ./chains { Wanted, Window }
import ./herds
import ./register
import ./stays { Stay }
import ./server_tests/helpers/district { District }
import ./server_tests/helpers/replies {
  ShownContact, ShownNotice, all_shown_of, at_roma, chain, listed_animals, notice_at,
  notice_read_by, on_crate, properties, traced,
}
import ./server_tests/helpers/rows { check_upgrade_gives_same_contacts }
import ./server_tests/helpers/scenes {
  Sale, Site, VisitBody, add_account, add_site, clear_at, feb, feb_case, hand_over, infected_at,
  june, june_case, june_sale, officer, only_home, open_case, outbreak, post_place, post_visit,
}

with main

// ## Recording vets' visits

test "a case's visits are listed in the order recorded, and a withdrawn one stays on record" {
  with_server(() => {
    scene = june_sale(:to_next)
    (vet, other_case) = (add_account("vet", "officer"), open_case(june_case(scene.home)))
    first = post_visit(scene.case_id, infected_at(scene.far, ["z 1", "Z-1"]), vet.client)
    expect first.status() == 201 and first.body == `{"id":1}`
    expect post_visit(other_case, clear_at(scene.next, ["B"])).status() == 201
    _ = scene.record(clear_at(scene.buyer, ["A", "C"]))
    expect officer().delete("/visits/1").status() == 204
    expect officer().delete("/visits/1").status() == 404

    path = "/cases/{scene.case_id}/visits"
    page = officer().get("{path}?limit=1")
    expect page.json_at("items")
      == `[{"id":1,"place_id":4,"at":"2026-06-29T10:00:00.000Z","result":"infected","tags":["Z1"],`
        + `"recorded_by":8,"withdrawn_at":`
        + page.json_at("items.0.withdrawn_at")
        + `,"withdrawn_by":1}]`
    expect page.text_at("items.0.withdrawn_at").starts_with("2027-03-01")
    expect officer().get("{path}?after={page.text_at("next")}").json_at("items")
      == `[{"id":3,"place_id":2,"at":"2026-06-28T10:00:00.000Z","result":"clear","tags":["A","C"],`
        + `"clear_before":"2026-06-20T00:00:00.000Z","recorded_by":1}]`
  })
}

test "a farmer's visit, or one that can't be right, is refused and isn't saved" {
  with_server(() => {
    scene = june_sale(:to_next)
    (path, farmer) = ("/cases/{scene.case_id}/visits", scene.buyer.keeper)
    good = clear_at(scene.buyer, ["A"])
    id = scene.record(VisitBody { ..good, clear_before: good.at })
    before = officer().get(path).body

    expect post_visit(scene.case_id, good, farmer).status() == 403
    expect farmer.get(path).status() == 403 and farmer.delete("/visits/{id}").status() == 403
    for bad in [
      clear_at(scene.yard, ["A"]),
      clear_at(add_site("Truck", "truck"), ["A"]),
      VisitBody { ..good, place_id: 99 },
      VisitBody { ..good, tags: [] },
      VisitBody { ..good, tags: ["A", "?"] },
      VisitBody { ..good, tags: List.filled_by(5001, n => "A{n}") },
      VisitBody { ..good, clear_before: none },
      VisitBody { ..good, clear_before: "2026-06-28T10:00:00.000001Z" },
      VisitBody { ..good, clear_before: "1970-01-01T00:00:00Z" },
      VisitBody { ..good, at: "2027-03-01T09:30:00Z" },
      VisitBody { ..good, result: "infected" },
      VisitBody { ..good, result: "unsure" },
    ] {
      expect post_visit(scene.case_id, bad).status() == 400
    }

    expect post_visit(99, good).status() == 404
    expect officer().get("/cases/99/visits").status() == 404
    expect officer().delete("/visits/99").status() == 404
    expect officer().get(path).body == before
    expect test_db.rows("select id from visit").size == 1
  })
}

test "a closed case keeps its visits, and a 400 or a 404 comes before its 409" {
  with_server(() => {
    scene = june_sale(:to_next)
    (path, body) = ("/cases/{scene.case_id}/visits", clear_at(scene.buyer, ["A"]))
    (kept, withdrawn) = (scene.record(body), scene.record(body))
    expect officer().delete("/visits/{withdrawn}").status() == 204
    before = officer().get(path).body

    expect officer().post("/cases/{scene.case_id}/close", "").status() == 204
    expect post_visit(scene.case_id, body).status() == 409
    expect officer().delete("/visits/{kept}").status() == 409
    expect post_visit(scene.case_id, clear_at(scene.yard, ["A"])).status() == 400
    expect officer().delete("/visits/{withdrawn}").status() == 404
    expect officer().get(path).body == before
  })
}

test "once a case's closing has been answered, no visit or withdrawal that was under way is saved" {
  set_time_limit(5m)
  with_server(() => {
    home = add_site("Home")
    (id, body) = (open_case(june_case(home)), clear_at(home, ["A"]))
    earlier = post_visit(id, body).int_at("id")
    path = "/cases/{id}/visits"
    replies = simulate(only: [], () => tasks.map_index(3, n => match n {
      0 => post_visit(id, body)
      1 => officer().delete("/visits/{earlier}")
      else => {
        expect officer().post("/cases/{id}/close", "").status() == 204
        officer().get(path)
      }
    }))

    at_close = replies[2]
    expect officer().get(path).body == at_close.body
    expect replies[0].status() == if at_close.int_at("items.size") == 2 { 201 } else { 409 }
    expect replies[1].status() == if at_close.contains("withdrawn_at") { 204 } else { 409 }
  })
}

test "of two officers who withdraw a visit at once, one does, and the record names them" {
  with_server(() => {
    callers = [officer(), add_account("vet", "officer").client]  // Their accounts are 1 and 2.
    home = add_site("Home")
    id = open_case(june_case(home))
    path = "/visits/{post_visit(id, clear_at(home, ["A"])).int_at("id")}"
    statuses = simulate(only: [], () => tasks.map_index(2, n => callers[n].delete(path).status()))
    expect statuses.sorted() == [204, 404]
    expect statuses[officer().get("/cases/{id}/visits").int_at("items.0.withdrawn_by") - 1] == 204
  })
}

// ## Cleared animals

fn Sale.list(self) -> List<Text> { properties(@case_id) }

fn all_three() -> List<Text> {
  only_home() + ["Buyer high {june(10, 18)}", "Next medium {june(15, 12)}"]
}

// The urgency of its keeper's notice, once the case is current.
fn Sale.notice(self, site: Site) -> Text? {
  _ = traced(@case_id)
  reply = site.keeper.get("/notices")
  if reply.int_at("items.size") == 0 { none } else { reply.text_at("items.0.urgency") }
}

fn Sale.exposed_at(self, tag: Str) -> Text {
  _ = traced(@case_id)
  page = json.decode<ExposedPage>(officer().get("/cases/{@case_id}/animals").body)
  page.items.first_where(animal => animal.tag == tag)?.exposed_at else "not exposed"
}

data ExposedAnimal { tag: Text, exposed_at: Text? }
data ExposedPage is Json { items: List<ExposedAnimal> }

test "herds whose only link has tested clear drop off, until that visit is withdrawn" {
  with_server(() => {
    scene = june_sale(:to_next)
    first = traced(scene.case_id)
    expect scene.list() == all_three() and first.int_at("case.animals") == 4

    id = scene.record(clear_at(scene.buyer, ["A", "C"]))
    revised = traced(scene.case_id)
    expect scene.list() == only_home() and revised.int_at("case.animals") == 1
    expect revised.int_at("case.revision") > first.int_at("case.revision")
    expect [scene.buyer, scene.next].all(site => scene.notice(site) is none)

    expect officer().delete("/visits/{id}").status() == 204
    expect scene.list() == all_three() and scene.statuses() == all_due()
    expect scene.notice(scene.buyer) == "high"
    record = officer().get("/cases/{scene.case_id}/visits")
    expect ["recorded_by", "withdrawn_by"].all(field => record.int_at("items.0.{field}") == 1)
    expect officer().delete("/visits/{id}").status() == 404
  })
}

test "a contact at the instant of clear_before still counts, and one a minute earlier doesn't" {
  with_server(() => {
    scene = june_sale(:to_next)
    _ = scene.record(clear_at(scene.buyer, ["A"], june(10, 16)))
    expect scene.exposed_at("A") == june(10, 16) and scene.list() == all_three()

    _ = scene.record(clear_at(scene.buyer, ["A"], june(10, 16, 1)))
    expect scene.list() == only_home()
  })
}

test "a cleared animal is exposed again by an untested herd mate, and keeps its last place" {
  with_server(() => {
    scene = june_sale(:to_next)
    sites = [scene.home, scene.buyer, scene.next, scene.far]
    before = listed_animals(scene.case_id, sites)
    _ = scene.record(clear_at(scene.buyer, ["C"]))
    expect scene.statuses() == all_due()
    expect scene.exposed_at("C") == june(20)
    expect chain(scene.case_id, "C", "from_sick") == ["S A {june(10, 8)}", "A C {june(20)}"]

    // A visit isn't a report, even if it's somewhere that the animal never was.
    _ = scene.record(clear_at(scene.far, ["C"]))
    expect scene.list() == all_three() and listed_animals(scene.case_id, sites) == before
  })
}

test "the sick animal is never cleared, and a visit changes nothing in another case" {
  with_server(() => {
    first = june_sale(:to_next)
    second = Sale { ..first, case_id: open_case(june_case(first.home)) }
    (_, before) = (traced(first.case_id), all_shown_of(second.case_id))

    _ = first.record(clear_at(first.buyer, ["S", "A", "C"]))
    expect becomes_true(10m, () => {
      expect officer().get("/cases/{second.case_id}").body == before[0]
      officer().get("/cases/{first.case_id}").contains(`"is_current":true`)
    })

    expect first.statuses() == ["Home critical due 1"] and all_shown_of(second.case_id) == before
    expect first.notice(first.buyer) == "high"
    expect officer().post("/cases/{second.case_id}/close", "").status() == 204
    expect first.notice(first.buyer) is none
    expect post_visit(second.case_id, clear_at(first.buyer, ["A"])).status() == 409
  })
}

test "visits, withdrawals and reports that are sent at once all count" {
  set_time_limit(5m)
  with_server(() => {
    scene = june_sale(:to_next)
    mistake = scene.record(clear_at(scene.buyer, ["A"]))
    _ = traced(scene.case_id)
    replies = simulate(only: [], () => tasks.map_index(3, n => match n {
      0 => post_visit(scene.case_id, clear_at(scene.next, ["B"]))
      1 => officer().delete("/visits/{mistake}")
      else => scene.far.report("arrived", june(16), ["C"])
    }))

    expect replies.map(reply => reply.status()) == [201, 204, 201]
    expect scene.list() == only_home() + ["Buyer high {june(10, 18)}", "Far medium {june(16)}"]
  })
}

// ## A property's status

fn Sale.statuses(self) -> List<Text> { properties(@case_id, ["status", "animals"]) }

fn all_due() -> List<Text> {
  ["Home critical due 1", "Buyer high due 3", "Next medium due 1"]
}

test "an infected visit undoes a clearance, and lists its property even if no chain reaches it" {
  with_server(() => {
    scene = june_sale(:to_next)
    expect scene.statuses() == all_due()
    _ = scene.record(clear_at(scene.buyer, ["A", "C"]))
    _ = scene.record(infected_at(scene.buyer, ["A"]))
    expect scene.statuses()
      == ["Home critical due 1", "Buyer critical infected 3", "Next medium due 1"]
    expect scene.list()[1] == "Buyer critical {june(10, 18)}"

    // M is there at the time, but no chain starts from the visit.
    scene.far.arrive(june(1), ["M"])
    id = scene.record(infected_at(scene.far, ["Z"]))
    expect scene.statuses()[2..] == ["Far critical infected 0", "Next medium due 1"]
    expect scene.list()[2] == "Far critical {june(29, 10)}"
    shown = traced(scene.case_id)
    expect not shown.json_at("properties.2").contains("_from") and shown.int_at("case.animals") == 4
    expect scene.far.keeper.get("/notices").json_at("items")
      == `[{"place_id":4,"name":"Far","urgency":"critical","earliest_contact":"2026-06-29T10:00:00.000Z"}]`

    expect officer().delete("/visits/{id}").status() == 204
    expect scene.statuses().size == 3 and scene.notice(scene.far) is none
  })
}

test "a property is cleared once its traced animals have gone, and due again if one comes back" {
  with_server(() => {
    scene = june_sale(:to_next)
    scene.buyer.leave(june(12, 8), ["A"])
    _ = scene.record(clear_at(scene.buyer, ["C"]))
    expect scene.statuses() == ["Home critical due 1", "Buyer high cleared 2", "Next medium due 1"]
    expect scene.notice(scene.buyer) is none
      and not officer().get("/notices").contains(`"name":"Buyer"`)

    scene.buyer.arrive(june(25, 9), ["A"])
    expect scene.statuses() == all_due()
    expect scene.notice(scene.buyer) == "high" and scene.exposed_at("C") == june(25, 9)
  })
}

test "a possible source that's still there keeps its property due, until it tests clear" {
  with_server(() => {
    scene = june_sale(:to_next)
    scene.far.arrive(june(1), ["M"])
    scene.far.leave(june(10, 6), ["A"])
    expect scene.statuses()[2] == "Far medium due 2"
    expect traced(scene.case_id).text_at("properties.2.source_from") == june(10)

    _ = scene.record(clear_at(scene.far, ["Z"]))
    expect scene.statuses()[2] == "Far medium due 2"

    _ = scene.record(clear_at(scene.far, ["M"]))
    expect scene.statuses()[2] == "Far medium cleared 1"

    _ = scene.record(clear_at(scene.buyer, ["A"]))
    expect scene.statuses() == ["Home critical due 1"]
  })
}

test "a sick animal keeps the property where it was found due, though no report puts it there" {
  with_server(() => {
    home = add_site("Home")
    id = open_case(june_case(home))
    expect post_visit(id, clear_at(home, ["S"])).status() == 201
    expect traced(id).text_at("properties.0.status") == "due"

    home.leave(june(19), ["S"])
    expect traced(id).text_at("properties.0.status") == "cleared"
  })
}

test "a property that one case has cleared has only another's notice" {
  with_server(() => {
    scene = june_sale(:to_next)
    scene.buyer.leave(june(12, 8), ["A"])
    _ = scene.record(clear_at(scene.buyer, ["C"]))

    // This case is on X, which meets Y in the yard. Y then meets Z, which goes to Buyer.
    scene.yard.arrive(june(21, 8), ["X", "Y"])
    scene.yard.leave(june(21, 9), ["X"])
    scene.yard.arrive(june(21, 10), ["Z"])
    scene.buyer.arrive(june(22), ["Z"])
    _ = traced(open_case(june_case(scene.yard, "X", june(21, 8), june(21, 8))))

    expect scene.statuses()[1] == "Buyer high cleared 2" and scene.notice(scene.buyer) == "medium"
    expect scene.buyer.keeper.get("/notices").text_at("items.0.earliest_contact") == june(22)
  })
}

test "a change of status alone raises the revision" {
  with_server(() => {
    scene = june_sale(:to_next)
    before = traced(scene.case_id)
    _ = scene.record(infected_at(scene.home, ["S"]))
    after = traced(scene.case_id)
    expect after.json_at("properties.0")
      == before.json_at("properties.0").replace("due", "infected")
    expect after.int_at("case.revision") == before.int_at("case.revision") + 1
  })
}

// ## Where a farmer's cattle met the disease

test "a buyer is told of the sale, and the sick animal's owner has no contact" {
  with_server(() => {
    sale = june_sale(:to_buyer)
    expected = ShownNotice {
      place_id: sale.buyer.id,
      urgency: "high",
      earliest_contact: june(10, 18),
      contact: at_roma(june(10, 8)),
    }

    expect notice_at(sale.buyer) == expected and notice_read_by(officer(), sale.buyer) == expected
    expect sale.home.keeper.get("/notices").json_at("items")
      == `[{"place_id":1,"name":"Home","urgency":"critical","earliest_contact":"2026-06-10T18:00:00.000Z"}]`
  })
}

test "a contact follows late reports and their withdrawal, and that alone changes no list" {
  with_server(() => {
    sale = june_sale(:to_buyer)
    before = traced(sale.case_id)
    trip = [("arrived", 5), ("left", 7)].map(((movement, hour)) => {
      sale.truck.report(movement, june(10, hour), ["S", "A"]).int_at("id")
    })

    expect notice_at(sale.buyer).contact == on_crate(june(10, 5))
    expect traced(sale.case_id).json_at("properties") == before.json_at("properties")
    expect traced(sale.case_id).int_at("case.revision") == before.int_at("case.revision")

    for id in trip {
      expect sale.truck.keeper.delete("/reports/{id}").status() == 204
    }

    expect notice_at(sale.buyer).contact == at_roma(june(10, 8))
    expect traced(sale.case_id).int_at("case.revision") == before.int_at("case.revision")
  })
}

test "the contact is that of the earliest exposed animal among those that came first" {
  with_server(() => {
    sale = june_sale(:to_buyer)
    sale.yard.arrive(june(10, 12), ["B"])
    sale.yard.leave(june(10, 16), ["B"])
    id = sale.buyer.report("arrived", june(10, 18), ["B"]).int_at("id")
    expect notice_at(sale.buyer).contact == at_roma(june(10, 8))

    expect sale.buyer.keeper.delete("/reports/{id}").status() == 204
    sale.buyer.arrive(june(10, 17), ["B"])
    expect notice_at(sale.buyer).contact == at_roma(june(10, 12))
  })
}

test "of two that came together, the earlier exposed counts, and then the first tag" {
  (tag, boarded, expected) = each(
    ("B", 7, on_crate(june(10, 7))),
    ("9", 9, at_roma(june(10, 8))),
    ("9", 8, on_crate(june(10, 8))),
    ("B", 8, at_roma(june(10, 8))),
  )
  with_server(() => {
    sale = june_sale(:to_buyer)
    sale.truck.arrive(june(10, boarded), ["S", tag])
    sale.truck.leave(june(10, 10), ["S", tag])
    sale.buyer.arrive(june(10, 18), [tag])
    expect notice_at(sale.buyer).contact == expected
    check_upgrade_gives_same_contacts()
  })
}

test "an animal that's in a yard and on a property at once gives the yard, and its herd mate doesn't count" {
  with_server(() => {
    sale = june_sale(:to_buyer)
    sale.far.arrive(june(1), ["B"])
    sale.yard.arrive(june(9, 18), ["M"])
    sale.far.arrive(june(10), ["M"])
    expect notice_at(sale.far) == ShownNotice {
      place_id: sale.far.id,
      urgency: "high",
      earliest_contact: june(10),
      contact: at_roma(june(10, 8)),
    }
  })
}

test "a property that only had a possible source has no contact, even once it's infected" {
  with_server(() => {
    sale = june_sale(:to_buyer)
    sale.far.leave(june(10, 6), ["A"])
    expect notice_at(sale.far) is ShownNotice { urgency: "medium", contact: none, .. }

    expect post_visit(sale.case_id, infected_at(sale.far, ["Z"], june(28, 10))).status() == 201
    expect notice_at(sale.far) is ShownNotice { urgency: "critical", contact: none, .. }
  })
}

test "a contact follows a clear visit, and its withdrawal" {
  with_server(() => {
    sale = june_sale(:to_buyer)
    id = post_visit(sale.case_id, clear_at(sale.buyer, ["A"], june(10, 12))).int_at("id")
    expect notice_at(sale.buyer).contact == at_roma(june(10, 12))

    expect officer().delete("/visits/{id}").status() == 204
    expect notice_at(sale.buyer).contact == at_roma(june(10, 8))
  })
}

// T and B share the truck for two hours, and then T goes to Far and B to Buyer. Opens a case on T.
fn Sale.open_second(self, day: Int, hour: Int) -> Int {
  @truck.arrive(june(day, hour), ["T", "B"])
  @truck.leave(june(day, hour + 2), ["T", "B"])
  @far.arrive(june(day, hour + 4), ["T"])
  @buyer.arrive(june(day, hour + 4), ["B"])
  open_case(june_case(@far, "T", june(day), june(day + 1)))
}

test "of two open cases, the earlier contact is given" {
  with_server(() => {
    sale = june_sale(:to_buyer)
    second = sale.open_second(5, 5)
    expect notice_at(sale.buyer).contact == on_crate(june(5, 5))

    expect officer().post("/cases/{second}/close", "").status() == 204
    expect notice_at(sale.buyer).contact == at_roma(june(10, 8))
  })
}

test "of two contacts at one instant, the older case's is given" {
  with_server(() => {
    sale = june_sale(:to_buyer)
    _ = sale.open_second(10, 8)
    expect notice_at(sale.buyer).contact == at_roma(june(10, 8))

    expect officer().post("/cases/{sale.case_id}/close", "").status() == 204
    _ = open_case(june_case(sale.home))
    expect notice_at(sale.buyer).contact == on_crate(june(10, 8))
  })
}

test "a case that has cleared the property gives no contact, and one with none hides no other's" {
  with_server(() => {
    sale = june_sale(:to_buyer)
    second = sale.open_second(5, 5)
    sale.buyer.leave(june(6), ["B"])
    expect post_visit(second, clear_at(sale.buyer, ["Z"])).status() == 201
    expect notice_at(sale.buyer).contact == at_roma(june(10, 8))

    // The first case has no contact for Home, but this one does.
    _ = open_case(june_case(sale.buyer, "A"))
    expect notice_at(sale.home).contact == at_roma(june(10, 8))
  })
}

test "a contact on a property is named only to officers, and to whoever keeps it now" {
  with_server(() => {
    scene = june_sale(:to_next)
    named = ShownContact { at: june(10, 18), kind: "property", place: "Buyer" }
    unnamed = ShownContact { ..named, place: "another property" }
    expect notice_at(scene.next).contact == unnamed
    expect notice_read_by(officer(), scene.next).contact == named

    keepers =
      [scene.next, scene.buyer].map(site => site.keeper.get("/places").int_at("items.0.keeper_id"))
    for (keeper_id, expected) in [(keepers[0], named), (keepers[1], unnamed)] {
      expect hand_over(officer(), scene.buyer.id, keeper_id).status() == 200
      expect notice_at(scene.next).contact == expected
    }
  })
}

// ## The whole server, against a model

test "the properties, animals, chains and notices agree with the model, as reports come and go" (
  seed: u32,
) {
  set_time_limit(5m)
  with_server(() => {
    var rng = random.new(seed), scene = District.set_up()
    reports = district.drawn_reports(edit rng)
    for round, batch in reports.chunks(reports.size.ceil_div(3)).list() {
      if round < 2 { scene.open(district.drawn_case(edit rng, reports)) }
      for report in batch { scene.send(report) }
      scene.check()
    }

    for _ in 0..4 { scene.withdraw_one(edit rng) }
    scene.check()
  })
}

// The model has no history, so this also shows that the order of reports and visits doesn't matter.
test "they agree with it as visits come and go too, before and after the reports" (seed: u32) {
  set_time_limit(5m)
  with_server(() => {
    var rng = random.new(seed), scene = District.set_up()
    reports = district.drawn_reports(edit rng)
    for _ in 0..2 { scene.open(district.drawn_case(edit rng, reports)) }
    for batch in [reports[..24], reports[24..], []] {
      for report in batch { scene.send(report) }
      scene.record_visits(edit rng, per_case: 2)
      scene.check()
    }

    for _ in 0..4 { scene.withdraw_visit(edit rng) }
    scene.check()
    check_upgrade_gives_same_contacts()
  })
}

fn in_order(found: [Stay]) -> List<Stay> {
  found.sorted_by(stay => (stay.tag[..], stay.place_id, stay.starts_at))
}

// The proofs of the search assume this.
test "the look-up returns the stays that it's asked for, to the microsecond" {
  with_server(() => {
    var rng = random.new(1), scene = District.set_up()
    for report in district.drawn_reports(edit rng) { scene.send(report) }

    with db.Pool = db.new_pool(), Db = test_db.of_scene() {
      all = db.all<Stay>("select * from {access.register().stays}")
      expect all.size > 20

      var asks: List<Wanted> = [:of_animals([]), :of_animals(["A", "G", "UNKNOWN"]), :during([])]
      for stay in all {
        for at in [stay.starts_at - 1us, stay.starts_at, stay.ends_at, stay.ends_at + 1us] {
          asks.push(:during([
            Window { place_id: stay.place_id, starts_at: at, ends_at: at },
            Window { place_id: stay.place_id + 1, starts_at: at - 48h, ends_at: at - 12h },
          ]))
        }

        // Several at one place, which overlap, touch or lie apart, and are in any order.
        asks.push(:during(List.filled_by(4, _ => {
          starts_at = herds.hour(12 * rng.below(22)) + 1us * rng.below(2)
          Window { place_id: stay.place_id, starts_at, ends_at: starts_at + 12h * rng.below(4) }
        })))
      }

      for wanted in asks {
        found = db.snapshot(tx => register.look_up(edit tx, wanted))
        expect in_order(found) == in_order(herds.look_up(all, wanted))
      }
    }
  })
}

// ## What keepers see

test "a farmer is told of their own property for as long as an open case lists it" {
  with_server(() => {
    scene = outbreak()
    _ = traced(scene.case_id)
    expect scene.buyer.keeper.get("/notices").json_at("items")
      == `[{"place_id":5,"name":"Buyer Creek","urgency":"high",`
        + `"earliest_contact":"2027-02-10T12:00:00.000Z",`
        + `"contact":{"at":"2027-02-10T08:00:00.000Z","kind":"truck","place":"Kenworth"}}]`
    expect scene.clear.keeper.get("/notices").int_at("items.size") == 0

    // With two cases, the notice has the greater urgency and the earliest contact.
    second = open_case(feb_case("HOMEBRED", scene.home.id, 2, 8, 20))
    scene.buyer.leave(feb(3), ["SICK"])
    _ = (traced(scene.case_id), traced(second))
    both = scene.buyer.keeper.get("/notices")
    expect both.int_at("items.size") == 1 and both.text_at("items.0.urgency") == "high"
    expect both.text_at("items.0.earliest_contact") == feb(2)

    _ = officer().post("/cases/{scene.case_id}/close", "")
    expect scene.buyer.keeper.get("/notices").text_at("items.0.urgency") == "medium"
    _ = officer().post("/cases/{second}/close", "")
    expect scene.buyer.keeper.get("/notices").int_at("items.size") == 0
  })
}

test "keepers are sent the same replies whether or not another property is traced" {
  set_time_limit(5m)
  two_worlds.run(with_server, worlds => {
    scene = outbreak()
    _ = worlds.secretly_either(
      owner: scene.clear.keeper,
      outsiders: [scene.buyer.keeper, scene.home.keeper, scene.yard.keeper, scene.truck.keeper],
      () => scene.clear.report("arrived", feb(25), ["MATE"]),
      () => scene.clear.report("arrived", feb(25), ["STRAY"]),
    )
    _ = traced(scene.case_id)
  })
}

test "keepers on a chain are sent the same replies whatever another property on it is called" {
  set_time_limit(5m)
  two_worlds.run(with_server, worlds => {
    scene = outbreak()
    owner = add_account("owner", "farmer")
    added = worlds.secretly_either(
      owner: owner.client,
      outsiders: [
        scene.buyer.keeper,
        scene.clear.keeper,
        scene.yard.keeper,
        scene.truck.keeper,
        anonymous(),
      ],
      () => post_place("property", "QA1", "Acacia", owner.id),
      () => post_place("property", "NZ999", "Zamia Station", owner.id),
    )

    // A calf goes there from Buyer Creek by truck, and then on to the yard.
    hidden = Site { id: added.int_at("id"), keeper: owner.client }
    scene.buyer.leave(feb(13), ["CALF"])
    for day, site in [scene.truck, hidden, scene.yard] { site.arrive(feb(13 + 2 * day), ["CALF"]) }

    // A heifer meets it there, and takes that contact to Clearwater.
    hidden.leave(feb(16), ["HEIFER"])
    scene.clear.arrive(feb(16), ["HEIFER"])
    expect traced(scene.case_id).int_at("properties.size") == 5
    expect notice_at(scene.clear).contact?.kind == "property"
    expect scene.buyer.report("arrived", feb(13), ["CALF"]).status() == 409
  })
}

// Each farmer has their own sick animal. The tests above cover farms that are on the same list.
fn set_up_farmer(name: Str) -> Customer {
  farmer = add_account(name, "farmer")
  farms = ["{name} Downs", "{name} Creek"].map(title => {
    id = post_place("property", title, title, farmer.id).int_at("id")
    Site { id, keeper: farmer.client }
  })

  for (kind, role) in [("truck", "carrier"), ("saleyard", "saleyard")] {
    title = "{name} {kind}"
    _ = post_place(kind, title, title, add_account(title, role).id)
  }

  farm = farms[0]
  farm.arrive(feb(10), [name])
  farm.leave(feb(12), [name])
  farms[1].arrive(feb(12), [name])
  case_id = open_case(feb_case(name, farm.id, 2, 8, 11))
  for body in [clear_at(farm, [name]), infected_at(farm, [name])] { _ = post_visit(case_id, body) }
  wait(3s)  // Both set-ups have to send the same requests, so this can't poll.

  for path in ["/notices", "/places/{farm.id}/reports"] {
    _ = farm.keeper.get("{path}?after={farm.keeper.get("{path}?limit=1").text_at("next")}")
  }

  Customer {
    people: [farm.keeper],
    staff: [officer()],
    staff_only: ["/accounts/*", "POST /places", "POST /places/:id/keeper", "/cases/*", "/visits/*"],
  }
}

// This finds each route by itself, including any that's added later.
test "each route keeps farmers apart" {
  set_time_limit(5m)

  // These are worked out from everyone's reports, as an arrival on one farm ends a stay on another.
  access_test.run(with_server, set_up_farmer, [
    :shared_table("edition"),
    :shared_table("stay"),
    :shared_table("last_place"),
    :shared_table("listing"),
  ])
}
