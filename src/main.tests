// These tests run the real server beside an empty database, on a simulated network and clock. The
// clock starts on 2027-03-01, just after 09:00 UTC.
import json { Json }
import random
import tasks
import time
import server/access_test { Customer }
import server/db
import server/scenarios { anonymous, becomes_true, wait }
import server/test_db
import server/two_worlds
import ./chains { Wanted, Window }
import ./herds
import ./register
import ./stays { Movement, Stay }
import ./server_tests/helpers/district { District }
import ./server_tests/helpers/replies {
  ListedAnimal, ShownContact, ShownNotice, all_shown_of, animals_at, at_roma, chain, gone_from,
  listed_animals, listing_of, notice_at, notice_read_by, on_crate, properties, still_at, traced,
}
import ./server_tests/helpers/rows { check_upgrade_gives_same_contacts }
import ./server_tests/helpers/scenes {
  Sale, Site, VisitBody, add_account, add_site, clear_at, feb, feb_case, hand_over,
  home_buyer_and_yard, infected_at, june, june_case, june_sale, officer, only_home, open_case,
  outbreak, post_place, post_visit,
}

with main

// ## Animals

test "an officer sees each traced animal once, with where it went" {
  with_server(() => {
    scene = outbreak()
    _ = traced(scene.case_id)
    path = "/cases/{scene.case_id}/animals"
    all = officer().get(path)
    expect all.int_at("items.size") == 3
    expect [0, 1, 2].map(n => all.text_at("items.{n}.tag")) == ["MATE", "SICK", "SOURCE"]
    expect all.int_at("items.2.last_place_id") == scene.yard.id
      and all.text_at("items.2.left_at") == feb(5, 16)
    expect officer().get("{path}?last_place_id={scene.buyer.id}").json_at("items")
      == `[{"tag":"MATE","exposed_at":"2027-02-10T08:00:00.000Z","exposed_by":"SICK",`
        + `"exposed_place_id":3,"source_at":"2027-02-10T10:00:00.000Z","source_to":"SICK",`
        + `"source_place_id":3,"last_place_id":5}]`
    expect officer().get("/cases/99/animals").status() == 404
  })
}

test "an animal's chains run forward in time, and change with late reports" {
  with_server(() => {
    scene = outbreak()
    id = scene.case_id
    scene.vendor.leave(feb(3), ["BULL"])
    scene.buyer.leave(feb(13), ["CALF"])
    expect chain(id, "bull", "to_sick") == ["BULL SOURCE {feb(3)}", "SOURCE SICK {feb(5, 16)}"]
    expect chain(id, "CALF", "from_sick") == ["SICK MATE {feb(10, 8)}", "MATE CALF {feb(10, 12)}"]

    scene.buyer.arrive(feb(12), ["CALF"])
    expect chain(id, "CALF", "from_sick") == ["SICK MATE {feb(10, 8)}", "MATE CALF {feb(12)}"]

    scene.buyer.leave(feb(11), ["MATE"])
    expect traced(id).int_at("case.animals") == 4
    expect officer().get("/cases/{id}/animals/CALF").status() == 404
  })
}

// ## Where the sick animal is listed

fn found_on_12th(tag: Str, site: Site) -> Int { open_case(feb_case(tag, site.id, 1, 5, 12)) }

test "a sick animal that no report mentions is listed where it was found" {
  with_server(() => {
    (home, buyer, yard) = home_buyer_and_yard()
    expect listed_animals(found_on_12th("S", home), [home, buyer, yard]) == [still_at("S", home)]
  })
}

test "a sick animal whose arrival wasn't reported is listed where it was found, in its own case" {
  with_server(() => {
    (home, buyer, yard) = home_buyer_and_yard()
    home.leave(feb(9, 7), ["S", "M"])
    own = found_on_12th("S", buyer)
    expected = [gone_from("M", home, feb(9, 7)), still_at("S", buyer)]
    expect listed_animals(own, [home, buyer, yard]) == expected

    other = open_case(feb_case("M", home.id, 1, 5, 8))
    expect listed_animals(other, [home, buyer, yard])
      == ["M", "S"].map(tag => gone_from(tag, home, feb(9, 7)))
    expect listed_animals(own, [home, buyer, yard]) == expected
  })
}

test "a sick animal is listed where it was found, and not where it last arrived" {
  with_server(() => {
    (home, buyer, yard) = home_buyer_and_yard()
    home.arrive(feb(2), ["S"])
    expect listed_animals(found_on_12th("S", buyer), [home, buyer, yard]) == [still_at("S", buyer)]
  })
}

test "a sick animal is listed where it was found, though its reports also have it in a yard" {
  with_server(() => {
    (home, buyer, yard) = home_buyer_and_yard()
    buyer.arrive(feb(9), ["S"])
    yard.arrive(feb(9, 8), ["S"])
    expect listed_animals(found_on_12th("S", buyer), [home, buyer, yard]) == [still_at("S", buyer)]
  })
}

test "a sick animal that moves on is listed by its reports, until they're withdrawn" {
  with_server(() => {
    (home, buyer, yard) = home_buyer_and_yard()
    id = found_on_12th("S", home)
    departure = home.report("left", feb(14), ["S"]).int_at("id")
    arrival = buyer.report("arrived", feb(14, 6), ["S"]).int_at("id")
    expect listed_animals(id, [home, buyer, yard]) == [still_at("S", buyer)]

    expect buyer.keeper.delete("/reports/{arrival}").status() == 204
    expect listed_animals(id, [home, buyer, yard]) == [gone_from("S", home, feb(14))]

    expect home.keeper.delete("/reports/{departure}").status() == 204
    expect listed_animals(id, [home, buyer, yard]) == [still_at("S", home)]
  })
}

test "a sick animal that leaves a place just as it's found there is listed as gone" {
  with_server(() => {
    (home, buyer, yard) = home_buyer_and_yard()
    home.leave(feb(12), ["S"])
    expect listed_animals(found_on_12th("S", home), [home, buyer, yard])
      == [gone_from("S", home, feb(12))]
  })
}

test "a sick animal that leaves another place just as it's found is listed where it was found" {
  with_server(() => {
    (home, buyer, yard) = home_buyer_and_yard()
    home.leave(feb(12), ["S"])
    expect listed_animals(found_on_12th("S", buyer), [home, buyer, yard]) == [still_at("S", buyer)]
  })
}

test "a sick animal that arrives just as it's found hasn't moved, whoever else reports it then" {
  with_server(() => {
    (home, buyer, yard) = home_buyer_and_yard()
    for site in [home, buyer, yard] { site.arrive(feb(12), ["S"]) }
    expect listed_animals(found_on_12th("S", buyer), [home, buyer, yard]) == [still_at("S", buyer)]
  })
}

test "a closed case lists its sick animal where it was found, until it moves" {
  with_server(() => {
    home = add_site("Home")
    id = found_on_12th("S", home)
    _ = traced(id)
    expect officer().post("/cases/{id}/close", "").status() == 204
    path = "/cases/{id}/animals"
    expect animals_at(path) == [still_at("S", home)]

    home.leave(feb(14), ["S"])
    expect animals_at(path) == [gone_from("S", home, feb(14))]
  })
}

// With so few of each, ties are common, and gaps fall on a day and past it.
type Beast = steer | mate
type SiteIndex = Int where 0 <= it <= 2
type Day = Int where 11 <= it <= 13

data Finding { beast: Beast, site: SiteIndex, day: Day }
data Move { beast: Beast, site: SiteIndex, movement: Movement, day: Day }
type Step = report(Move) | withdraw_latest | open(Finding)
type Steps = List<Step> where it.size <= 8

fn Beast.tag(self) -> Text { @name.upper_ascii() }

// Where a case should list an animal, given the reports that haven't been withdrawn.
fn model_listed(tag: Str, found: Finding, reports: [Move], sites: [Site]) -> ListedAnimal {
  own = reports.filter(move => move.beast.tag() == tag)
  has_moved = own.any(move => move.day > found.day)
    or own.has(Move { beast: found.beast, site: found.site, movement: :left, day: found.day })
  if tag == found.beast.tag() and not has_moved { return still_at(tag, sites[found.site]) }

  // Its reports decide. stays.tests checks the stays that they give.
  sightings = own.map(move => stays.Sighting {
    place_id: sites[move.site].id,
    is_property: move.site != 2,
    movement: move.movement,
    at: time.parse(feb(move.day)) else panic("a Day is in February"),
  })

  all = stays.of_animal(tag, sightings, :reported)
  in_a_herd = all.filter(stay => stay.ends_at == stays.no_end and stay.place_id != sites[2].id)
  last = (if in_a_herd.is_empty() { all } else { in_a_herd }).max_by(
    stay => (stay.ends_at, stay.starts_at, -stay.place_id)
  ) else panic("only a report can bring another animal into a case")
  left_at = if last.ends_at == stays.no_end { none } else { some(last.ends_at) }
  ListedAnimal { tag, last_place_id: last.place_id, left_at }
}

test "each case lists its animals where the model has them, and opening one changes no other" (
  first: Finding,
  steps: Steps,
) {
  set_time_limit(5m)
  with_server(() => {
    (home, buyer, yard) = home_buyer_and_yard()
    sites = [home, buyer, yard]
    var cases = Map<Int, Finding>(), reports = Map<Int, Move>()
    for step in [Step.open(first)] + steps {
      match step {
        :report(move) => {
          reply = sites[move.site].report(move.movement.name, feb(move.day), [move.beast.tag()])
          clashes = reports.any((_, other) => {
            other != move and Move { ..other, movement: move.movement } == move
          })

          expect reply.status() == if clashes { 409 } else { 201 }
          if not clashes { reports[reply.int_at("id")] = move }
        }
        :withdraw_latest => if reports.keys().max() is some(id) {
          expect officer().delete("/reports/{id}").status() == 204
          _ = reports.swap_remove(id)
        }
        :open(found) => {
          before = cases.map((id, _) => all_shown_of(id))
          id = open_case(feb_case(found.beast.tag(), sites[found.site].id, 1, 5, found.day))
          _ = traced(id)
          expect cases.map((other, _) => all_shown_of(other)) == before
          cases[id] = found
        }
      }

      for id, found in cases {
        animals = listed_animals(id, sites)
        expect animals.count(animal => animal.tag == found.beast.tag()) == 1
        expect animals
          == animals.map(animal => model_listed(animal.tag, found, reports.values(), sites))
      }
    }
  })
}

// ## Stops that are reported at only one end

fn Sale.exposed_from(self) -> List<Text> { properties(@case_id, ["exposed_from"]) }

fn home_and_buyer(exposed_from: Str) -> List<Text> { only_home() + ["Buyer high {exposed_from}"] }

test "a buyer who knows only the day doesn't take an animal out of the sale, but a truck does" {
  with_server(() => {
    sale = june_sale()
    sale.yard.arrive(june(9, 18), ["A"])
    sale.buyer.arrive(june(10), ["A"])
    expect sale.exposed_from() == home_and_buyer(june(10, 8))

    sale.buyer.leave(june(10, 20), ["A"])
    expect listing_of(sale, "A") == gone_from("A", sale.buyer, june(10, 20))

    sale.truck.arrive(june(10, 6), ["A"])
    sale.truck.leave(june(10, 7), ["A"])
    expect sale.exposed_from() == only_home()
  })
}

test "a property's report that stands in for a yard's counts as just 24 hours later" {
  (at, expected) = each((june(9, 8), home_and_buyer(june(10, 8))), (june(9, 7, 59), only_home()))
  with_server(() => {
    sale = june_sale()
    sale.yard.arrive(june(8, 18), ["A"])
    sale.buyer.arrive(at, ["A"])
    expect sale.exposed_from() == expected
  })
}

test "an animal that's never reported out of a yard misses a sale more than a week later" {
  with_server(() => {
    sale = june_sale()
    sale.buyer.arrive(june(3), ["A"])
    sale.yard.arrive(june(3, 7), ["A"])
    expect sale.exposed_from() == only_home()
  })
}

test "it meets a sale just a week later, and is listed on the property where it still is" {
  with_server(() => {
    sale = june_sale()
    sale.buyer.arrive(june(3), ["A"])
    sale.yard.arrive(june(3, 8), ["A"])
    expect sale.exposed_from() == home_and_buyer(june(10, 8))
    expect listing_of(sale, "A") == still_at("A", sale.buyer)
  })
}

test "an animal is among its buyer's, whatever a truck or a yard says of the day that it came" {
  with_server(() => {
    sale = june_sale()
    var rng = random.new(1), tags = List.filled_by(100, n => "A{n.zero_pad(2)}")
    sale.buyer.arrive(june(10, 12), tags)
    sale.yard.arrive(june(10, 9), tags)
    for hour in 0..24 by 2 {
      site = if rng.chance(0.5) { sale.yard } else { sale.truck }
      some_tags = tags.filter(_ => rng.chance(0.1))
      expect site.report(Movement.all[rng.below(2)].name, june(10, hour), some_tags).status() == 201
    }

    path = "/cases/{sale.case_id}/animals?last_place_id={sale.buyer.id}&limit=100"
    _ = traced(sale.case_id)
    expect animals_at(path) == tags.map(tag => still_at(tag, sale.buyer))
  })
}

test "a departure from a yard reaches back a week, or to its arrival however long before" {
  with_server(() => {
    sale = june_sale()
    sale.yard.leave(june(20, 17), ["A"])
    sale.buyer.arrive(june(20, 19), ["A"])
    expect sale.exposed_from() == only_home()

    sale.yard.arrive(june(1, 7), ["A"])
    expect sale.exposed_from() == home_and_buyer(june(20, 19))
  })
}

test "a sick animal that's found in a yard stays there past the week, in its own case" {
  with_server(() => {
    (home, buyer, yard) = home_buyer_and_yard()
    yard.arrive(june(10, 8), ["S"])
    id = open_case(june_case(yard, found_at: june(10, 12)))
    yard.arrive(june(24, 8), ["A"])
    yard.leave(june(24, 16), ["A"])
    buyer.arrive(june(24, 18), ["A"])
    expect properties(id, ["exposed_from"]) == ["Buyer high {june(24, 18)}"]
    expect listed_animals(id, [home, buyer, yard]) == [still_at("A", buyer), still_at("S", yard)]
  })
}

// ## Recording vets' visits

test "a case's visits are listed in the order recorded, and a withdrawn one stays on record" {
  with_server(() => {
    scene = june_sale(:to_next)
    (vet, other_case) = (add_account("vet", "officer"), open_case(june_case(scene.home)))
    first = post_visit(scene.case_id, infected_at(scene.far, ["z 1", "Z-1"]), vet.client)
    expect first.status() == 201 and first.body == `{"id":1}`
    expect post_visit(other_case, clear_at(scene.next, ["B"])).status() == 201
    _ = scene.record(clear_at(scene.buyer, ["A", "C"]))
    expect officer().delete("/visits/1").status() == 204
    expect officer().delete("/visits/1").status() == 404

    path = "/cases/{scene.case_id}/visits"
    page = officer().get("{path}?limit=1")
    expect page.json_at("items")
      == `[{"id":1,"place_id":4,"at":"2026-06-29T10:00:00.000Z","result":"infected","tags":["Z1"],`
        + `"recorded_by":8,"withdrawn_at":`
        + page.json_at("items.0.withdrawn_at")
        + `,"withdrawn_by":1}]`
    expect page.text_at("items.0.withdrawn_at").starts_with("2027-03-01")
    expect officer().get("{path}?after={page.text_at("next")}").json_at("items")
      == `[{"id":3,"place_id":2,"at":"2026-06-28T10:00:00.000Z","result":"clear","tags":["A","C"],`
        + `"clear_before":"2026-06-20T00:00:00.000Z","recorded_by":1}]`
  })
}

test "a farmer's visit, or one that can't be right, is refused and isn't saved" {
  with_server(() => {
    scene = june_sale(:to_next)
    (path, farmer) = ("/cases/{scene.case_id}/visits", scene.buyer.keeper)
    good = clear_at(scene.buyer, ["A"])
    id = scene.record(VisitBody { ..good, clear_before: good.at })
    before = officer().get(path).body

    expect post_visit(scene.case_id, good, farmer).status() == 403
    expect farmer.get(path).status() == 403 and farmer.delete("/visits/{id}").status() == 403
    for bad in [
      clear_at(scene.yard, ["A"]),
      clear_at(add_site("Truck", "truck"), ["A"]),
      VisitBody { ..good, place_id: 99 },
      VisitBody { ..good, tags: [] },
      VisitBody { ..good, tags: ["A", "?"] },
      VisitBody { ..good, tags: List.filled_by(5001, n => "A{n}") },
      VisitBody { ..good, clear_before: none },
      VisitBody { ..good, clear_before: "2026-06-28T10:00:00.000001Z" },
      VisitBody { ..good, clear_before: "1970-01-01T00:00:00Z" },
      VisitBody { ..good, at: "2027-03-01T09:30:00Z" },
      VisitBody { ..good, result: "infected" },
      VisitBody { ..good, result: "unsure" },
    ] {
      expect post_visit(scene.case_id, bad).status() == 400
    }

    expect post_visit(99, good).status() == 404
    expect officer().get("/cases/99/visits").status() == 404
    expect officer().delete("/visits/99").status() == 404
    expect officer().get(path).body == before
    expect test_db.rows("select id from visit").size == 1
  })
}

test "a closed case keeps its visits, and a 400 or a 404 comes before its 409" {
  with_server(() => {
    scene = june_sale(:to_next)
    (path, body) = ("/cases/{scene.case_id}/visits", clear_at(scene.buyer, ["A"]))
    (kept, withdrawn) = (scene.record(body), scene.record(body))
    expect officer().delete("/visits/{withdrawn}").status() == 204
    before = officer().get(path).body

    expect officer().post("/cases/{scene.case_id}/close", "").status() == 204
    expect post_visit(scene.case_id, body).status() == 409
    expect officer().delete("/visits/{kept}").status() == 409
    expect post_visit(scene.case_id, clear_at(scene.yard, ["A"])).status() == 400
    expect officer().delete("/visits/{withdrawn}").status() == 404
    expect officer().get(path).body == before
  })
}

test "once a case's closing has been answered, no visit or withdrawal that was under way is saved" {
  set_time_limit(5m)
  with_server(() => {
    home = add_site("Home")
    (id, body) = (open_case(june_case(home)), clear_at(home, ["A"]))
    earlier = post_visit(id, body).int_at("id")
    path = "/cases/{id}/visits"
    replies = simulate(only: [], () => tasks.map_index(3, n => match n {
      0 => post_visit(id, body)
      1 => officer().delete("/visits/{earlier}")
      else => {
        expect officer().post("/cases/{id}/close", "").status() == 204
        officer().get(path)
      }
    }))

    at_close = replies[2]
    expect officer().get(path).body == at_close.body
    expect replies[0].status() == if at_close.int_at("items.size") == 2 { 201 } else { 409 }
    expect replies[1].status() == if at_close.contains("withdrawn_at") { 204 } else { 409 }
  })
}

test "of two officers who withdraw a visit at once, one does, and the record names them" {
  with_server(() => {
    callers = [officer(), add_account("vet", "officer").client]  // Their accounts are 1 and 2.
    home = add_site("Home")
    id = open_case(june_case(home))
    path = "/visits/{post_visit(id, clear_at(home, ["A"])).int_at("id")}"
    statuses = simulate(only: [], () => tasks.map_index(2, n => callers[n].delete(path).status()))
    expect statuses.sorted() == [204, 404]
    expect statuses[officer().get("/cases/{id}/visits").int_at("items.0.withdrawn_by") - 1] == 204
  })
}

// ## Cleared animals

fn Sale.list(self) -> List<Text> { properties(@case_id) }

fn all_three() -> List<Text> {
  only_home() + ["Buyer high {june(10, 18)}", "Next medium {june(15, 12)}"]
}

// The urgency of its keeper's notice, once the case is current.
fn Sale.notice(self, site: Site) -> Text? {
  _ = traced(@case_id)
  reply = site.keeper.get("/notices")
  if reply.int_at("items.size") == 0 { none } else { reply.text_at("items.0.urgency") }
}

fn Sale.exposed_at(self, tag: Str) -> Text {
  _ = traced(@case_id)
  page = json.decode<ExposedPage>(officer().get("/cases/{@case_id}/animals").body)
  page.items.first_where(animal => animal.tag == tag)?.exposed_at else "not exposed"
}

data ExposedAnimal { tag: Text, exposed_at: Text? }
data ExposedPage is Json { items: List<ExposedAnimal> }

test "herds whose only link has tested clear drop off, until that visit is withdrawn" {
  with_server(() => {
    scene = june_sale(:to_next)
    first = traced(scene.case_id)
    expect scene.list() == all_three() and first.int_at("case.animals") == 4

    id = scene.record(clear_at(scene.buyer, ["A", "C"]))
    revised = traced(scene.case_id)
    expect scene.list() == only_home() and revised.int_at("case.animals") == 1
    expect revised.int_at("case.revision") > first.int_at("case.revision")
    expect [scene.buyer, scene.next].all(site => scene.notice(site) is none)

    expect officer().delete("/visits/{id}").status() == 204
    expect scene.list() == all_three() and scene.statuses() == all_due()
    expect scene.notice(scene.buyer) == "high"
    record = officer().get("/cases/{scene.case_id}/visits")
    expect ["recorded_by", "withdrawn_by"].all(field => record.int_at("items.0.{field}") == 1)
    expect officer().delete("/visits/{id}").status() == 404
  })
}

test "a contact at the instant of clear_before still counts, and one a minute earlier doesn't" {
  with_server(() => {
    scene = june_sale(:to_next)
    _ = scene.record(clear_at(scene.buyer, ["A"], june(10, 16)))
    expect scene.exposed_at("A") == june(10, 16) and scene.list() == all_three()

    _ = scene.record(clear_at(scene.buyer, ["A"], june(10, 16, 1)))
    expect scene.list() == only_home()
  })
}

test "a cleared animal is exposed again by an untested herd mate, and keeps its last place" {
  with_server(() => {
    scene = june_sale(:to_next)
    sites = [scene.home, scene.buyer, scene.next, scene.far]
    before = listed_animals(scene.case_id, sites)
    _ = scene.record(clear_at(scene.buyer, ["C"]))
    expect scene.statuses() == all_due()
    expect scene.exposed_at("C") == june(20)
    expect chain(scene.case_id, "C", "from_sick") == ["S A {june(10, 8)}", "A C {june(20)}"]

    // A visit isn't a report, even if it's somewhere that the animal never was.
    _ = scene.record(clear_at(scene.far, ["C"]))
    expect scene.list() == all_three() and listed_animals(scene.case_id, sites) == before
  })
}

test "the sick animal is never cleared, and a visit changes nothing in another case" {
  with_server(() => {
    first = june_sale(:to_next)
    second = Sale { ..first, case_id: open_case(june_case(first.home)) }
    (_, before) = (traced(first.case_id), all_shown_of(second.case_id))

    _ = first.record(clear_at(first.buyer, ["S", "A", "C"]))
    expect becomes_true(10m, () => {
      expect officer().get("/cases/{second.case_id}").body == before[0]
      officer().get("/cases/{first.case_id}").contains(`"is_current":true`)
    })

    expect first.statuses() == ["Home critical due 1"] and all_shown_of(second.case_id) == before
    expect first.notice(first.buyer) == "high"
    expect officer().post("/cases/{second.case_id}/close", "").status() == 204
    expect first.notice(first.buyer) is none
    expect post_visit(second.case_id, clear_at(first.buyer, ["A"])).status() == 409
  })
}

test "visits, withdrawals and reports that are sent at once all count" {
  set_time_limit(5m)
  with_server(() => {
    scene = june_sale(:to_next)
    mistake = scene.record(clear_at(scene.buyer, ["A"]))
    _ = traced(scene.case_id)
    replies = simulate(only: [], () => tasks.map_index(3, n => match n {
      0 => post_visit(scene.case_id, clear_at(scene.next, ["B"]))
      1 => officer().delete("/visits/{mistake}")
      else => scene.far.report("arrived", june(16), ["C"])
    }))

    expect replies.map(reply => reply.status()) == [201, 204, 201]
    expect scene.list() == only_home() + ["Buyer high {june(10, 18)}", "Far medium {june(16)}"]
  })
}

// ## A property's status

fn Sale.statuses(self) -> List<Text> { properties(@case_id, ["status", "animals"]) }

fn all_due() -> List<Text> {
  ["Home critical due 1", "Buyer high due 3", "Next medium due 1"]
}

test "an infected visit undoes a clearance, and lists its property even if no chain reaches it" {
  with_server(() => {
    scene = june_sale(:to_next)
    expect scene.statuses() == all_due()
    _ = scene.record(clear_at(scene.buyer, ["A", "C"]))
    _ = scene.record(infected_at(scene.buyer, ["A"]))
    expect scene.statuses()
      == ["Home critical due 1", "Buyer critical infected 3", "Next medium due 1"]
    expect scene.list()[1] == "Buyer critical {june(10, 18)}"

    // M is there at the time, but no chain starts from the visit.
    scene.far.arrive(june(1), ["M"])
    id = scene.record(infected_at(scene.far, ["Z"]))
    expect scene.statuses()[2..] == ["Far critical infected 0", "Next medium due 1"]
    expect scene.list()[2] == "Far critical {june(29, 10)}"
    shown = traced(scene.case_id)
    expect not shown.json_at("properties.2").contains("_from") and shown.int_at("case.animals") == 4
    expect scene.far.keeper.get("/notices").json_at("items")
      == `[{"place_id":4,"name":"Far","urgency":"critical","earliest_contact":"2026-06-29T10:00:00.000Z"}]`

    expect officer().delete("/visits/{id}").status() == 204
    expect scene.statuses().size == 3 and scene.notice(scene.far) is none
  })
}

test "a property is cleared once its traced animals have gone, and due again if one comes back" {
  with_server(() => {
    scene = june_sale(:to_next)
    scene.buyer.leave(june(12, 8), ["A"])
    _ = scene.record(clear_at(scene.buyer, ["C"]))
    expect scene.statuses() == ["Home critical due 1", "Buyer high cleared 2", "Next medium due 1"]
    expect scene.notice(scene.buyer) is none
      and not officer().get("/notices").contains(`"name":"Buyer"`)

    scene.buyer.arrive(june(25, 9), ["A"])
    expect scene.statuses() == all_due()
    expect scene.notice(scene.buyer) == "high" and scene.exposed_at("C") == june(25, 9)
  })
}

test "a possible source that's still there keeps its property due, until it tests clear" {
  with_server(() => {
    scene = june_sale(:to_next)
    scene.far.arrive(june(1), ["M"])
    scene.far.leave(june(10, 6), ["A"])
    expect scene.statuses()[2] == "Far medium due 2"
    expect traced(scene.case_id).text_at("properties.2.source_from") == june(10)

    _ = scene.record(clear_at(scene.far, ["Z"]))
    expect scene.statuses()[2] == "Far medium due 2"

    _ = scene.record(clear_at(scene.far, ["M"]))
    expect scene.statuses()[2] == "Far medium cleared 1"

    _ = scene.record(clear_at(scene.buyer, ["A"]))
    expect scene.statuses() == ["Home critical due 1"]
  })
}

test "a sick animal keeps the property where it was found due, though no report puts it there" {
  with_server(() => {
    home = add_site("Home")
    id = open_case(june_case(home))
    expect post_visit(id, clear_at(home, ["S"])).status() == 201
    expect traced(id).text_at("properties.0.status") == "due"

    home.leave(june(19), ["S"])
    expect traced(id).text_at("properties.0.status") == "cleared"
  })
}

test "a property that one case has cleared has only another's notice" {
  with_server(() => {
    scene = june_sale(:to_next)
    scene.buyer.leave(june(12, 8), ["A"])
    _ = scene.record(clear_at(scene.buyer, ["C"]))

    // This case is on X, which meets Y in the yard. Y then meets Z, which goes to Buyer.
    scene.yard.arrive(june(21, 8), ["X", "Y"])
    scene.yard.leave(june(21, 9), ["X"])
    scene.yard.arrive(june(21, 10), ["Z"])
    scene.buyer.arrive(june(22), ["Z"])
    _ = traced(open_case(june_case(scene.yard, "X", june(21, 8), june(21, 8))))

    expect scene.statuses()[1] == "Buyer high cleared 2" and scene.notice(scene.buyer) == "medium"
    expect scene.buyer.keeper.get("/notices").text_at("items.0.earliest_contact") == june(22)
  })
}

test "a change of status alone raises the revision" {
  with_server(() => {
    scene = june_sale(:to_next)
    before = traced(scene.case_id)
    _ = scene.record(infected_at(scene.home, ["S"]))
    after = traced(scene.case_id)
    expect after.json_at("properties.0")
      == before.json_at("properties.0").replace("due", "infected")
    expect after.int_at("case.revision") == before.int_at("case.revision") + 1
  })
}

// ## Where a farmer's cattle met the disease

test "a buyer is told of the sale, and the sick animal's owner has no contact" {
  with_server(() => {
    sale = june_sale(:to_buyer)
    expected = ShownNotice {
      place_id: sale.buyer.id,
      urgency: "high",
      earliest_contact: june(10, 18),
      contact: at_roma(june(10, 8)),
    }

    expect notice_at(sale.buyer) == expected and notice_read_by(officer(), sale.buyer) == expected
    expect sale.home.keeper.get("/notices").json_at("items")
      == `[{"place_id":1,"name":"Home","urgency":"critical","earliest_contact":"2026-06-10T18:00:00.000Z"}]`
  })
}

test "a contact follows late reports and their withdrawal, and that alone changes no list" {
  with_server(() => {
    sale = june_sale(:to_buyer)
    before = traced(sale.case_id)
    trip = [("arrived", 5), ("left", 7)].map(((movement, hour)) => {
      sale.truck.report(movement, june(10, hour), ["S", "A"]).int_at("id")
    })

    expect notice_at(sale.buyer).contact == on_crate(june(10, 5))
    expect traced(sale.case_id).json_at("properties") == before.json_at("properties")
    expect traced(sale.case_id).int_at("case.revision") == before.int_at("case.revision")

    for id in trip {
      expect sale.truck.keeper.delete("/reports/{id}").status() == 204
    }

    expect notice_at(sale.buyer).contact == at_roma(june(10, 8))
    expect traced(sale.case_id).int_at("case.revision") == before.int_at("case.revision")
  })
}

test "the contact is that of the earliest exposed animal among those that came first" {
  with_server(() => {
    sale = june_sale(:to_buyer)
    sale.yard.arrive(june(10, 12), ["B"])
    sale.yard.leave(june(10, 16), ["B"])
    id = sale.buyer.report("arrived", june(10, 18), ["B"]).int_at("id")
    expect notice_at(sale.buyer).contact == at_roma(june(10, 8))

    expect sale.buyer.keeper.delete("/reports/{id}").status() == 204
    sale.buyer.arrive(june(10, 17), ["B"])
    expect notice_at(sale.buyer).contact == at_roma(june(10, 12))
  })
}

test "of two that came together, the earlier exposed counts, and then the first tag" {
  (tag, boarded, expected) = each(
    ("B", 7, on_crate(june(10, 7))),
    ("9", 9, at_roma(june(10, 8))),
    ("9", 8, on_crate(june(10, 8))),
    ("B", 8, at_roma(june(10, 8))),
  )
  with_server(() => {
    sale = june_sale(:to_buyer)
    sale.truck.arrive(june(10, boarded), ["S", tag])
    sale.truck.leave(june(10, 10), ["S", tag])
    sale.buyer.arrive(june(10, 18), [tag])
    expect notice_at(sale.buyer).contact == expected
    check_upgrade_gives_same_contacts()
  })
}

test "an animal that's in a yard and on a property at once gives the yard, and its herd mate doesn't count" {
  with_server(() => {
    sale = june_sale(:to_buyer)
    sale.far.arrive(june(1), ["B"])
    sale.yard.arrive(june(9, 18), ["M"])
    sale.far.arrive(june(10), ["M"])
    expect notice_at(sale.far) == ShownNotice {
      place_id: sale.far.id,
      urgency: "high",
      earliest_contact: june(10),
      contact: at_roma(june(10, 8)),
    }
  })
}

test "a property that only had a possible source has no contact, even once it's infected" {
  with_server(() => {
    sale = june_sale(:to_buyer)
    sale.far.leave(june(10, 6), ["A"])
    expect notice_at(sale.far) is ShownNotice { urgency: "medium", contact: none, .. }

    expect post_visit(sale.case_id, infected_at(sale.far, ["Z"], june(28, 10))).status() == 201
    expect notice_at(sale.far) is ShownNotice { urgency: "critical", contact: none, .. }
  })
}

test "a contact follows a clear visit, and its withdrawal" {
  with_server(() => {
    sale = june_sale(:to_buyer)
    id = post_visit(sale.case_id, clear_at(sale.buyer, ["A"], june(10, 12))).int_at("id")
    expect notice_at(sale.buyer).contact == at_roma(june(10, 12))

    expect officer().delete("/visits/{id}").status() == 204
    expect notice_at(sale.buyer).contact == at_roma(june(10, 8))
  })
}

// T and B share the truck for two hours, and then T goes to Far and B to Buyer. Opens a case on T.
fn Sale.open_second(self, day: Int, hour: Int) -> Int {
  @truck.arrive(june(day, hour), ["T", "B"])
  @truck.leave(june(day, hour + 2), ["T", "B"])
  @far.arrive(june(day, hour + 4), ["T"])
  @buyer.arrive(june(day, hour + 4), ["B"])
  open_case(june_case(@far, "T", june(day), june(day + 1)))
}

test "of two open cases, the earlier contact is given" {
  with_server(() => {
    sale = june_sale(:to_buyer)
    second = sale.open_second(5, 5)
    expect notice_at(sale.buyer).contact == on_crate(june(5, 5))

    expect officer().post("/cases/{second}/close", "").status() == 204
    expect notice_at(sale.buyer).contact == at_roma(june(10, 8))
  })
}

test "of two contacts at one instant, the older case's is given" {
  with_server(() => {
    sale = june_sale(:to_buyer)
    _ = sale.open_second(10, 8)
    expect notice_at(sale.buyer).contact == at_roma(june(10, 8))

    expect officer().post("/cases/{sale.case_id}/close", "").status() == 204
    _ = open_case(june_case(sale.home))
    expect notice_at(sale.buyer).contact == on_crate(june(10, 8))
  })
}

test "a case that has cleared the property gives no contact, and one with none hides no other's" {
  with_server(() => {
    sale = june_sale(:to_buyer)
    second = sale.open_second(5, 5)
    sale.buyer.leave(june(6), ["B"])
    expect post_visit(second, clear_at(sale.buyer, ["Z"])).status() == 201
    expect notice_at(sale.buyer).contact == at_roma(june(10, 8))

    // The first case has no contact for Home, but this one does.
    _ = open_case(june_case(sale.buyer, "A"))
    expect notice_at(sale.home).contact == at_roma(june(10, 8))
  })
}

test "a contact on a property is named only to officers, and to whoever keeps it now" {
  with_server(() => {
    scene = june_sale(:to_next)
    named = ShownContact { at: june(10, 18), kind: "property", place: "Buyer" }
    unnamed = ShownContact { ..named, place: "another property" }
    expect notice_at(scene.next).contact == unnamed
    expect notice_read_by(officer(), scene.next).contact == named

    keepers =
      [scene.next, scene.buyer].map(site => site.keeper.get("/places").int_at("items.0.keeper_id"))
    for (keeper_id, expected) in [(keepers[0], named), (keepers[1], unnamed)] {
      expect hand_over(officer(), scene.buyer.id, keeper_id).status() == 200
      expect notice_at(scene.next).contact == expected
    }
  })
}

// ## The whole server, against a model

test "the properties, animals, chains and notices agree with the model, as reports come and go" (
  seed: u32,
) {
  set_time_limit(5m)
  with_server(() => {
    var rng = random.new(seed), scene = District.set_up()
    reports = district.drawn_reports(edit rng)
    for round, batch in reports.chunks(reports.size.ceil_div(3)).list() {
      if round < 2 { scene.open(district.drawn_case(edit rng, reports)) }
      for report in batch { scene.send(report) }
      scene.check()
    }

    for _ in 0..4 { scene.withdraw_one(edit rng) }
    scene.check()
  })
}

// The model has no history, so this also shows that the order of reports and visits doesn't matter.
test "they agree with it as visits come and go too, before and after the reports" (seed: u32) {
  set_time_limit(5m)
  with_server(() => {
    var rng = random.new(seed), scene = District.set_up()
    reports = district.drawn_reports(edit rng)
    for _ in 0..2 { scene.open(district.drawn_case(edit rng, reports)) }
    for batch in [reports[..24], reports[24..], []] {
      for report in batch { scene.send(report) }
      scene.record_visits(edit rng, per_case: 2)
      scene.check()
    }

    for _ in 0..4 { scene.withdraw_visit(edit rng) }
    scene.check()
    check_upgrade_gives_same_contacts()
  })
}

fn in_order(found: [Stay]) -> List<Stay> {
  found.sorted_by(stay => (stay.tag[..], stay.place_id, stay.starts_at))
}

// The proofs of the search assume this.
test "the look-up returns the stays that it's asked for, to the microsecond" {
  with_server(() => {
    var rng = random.new(1), scene = District.set_up()
    for report in district.drawn_reports(edit rng) { scene.send(report) }

    with db.Pool = db.new_pool(), Db = test_db.of_scene() {
      all = db.all<Stay>("select * from {access.register().stays}")
      expect all.size > 20

      var asks: List<Wanted> = [:of_animals([]), :of_animals(["A", "G", "UNKNOWN"]), :during([])]
      for stay in all {
        for at in [stay.starts_at - 1us, stay.starts_at, stay.ends_at, stay.ends_at + 1us] {
          asks.push(:during([
            Window { place_id: stay.place_id, starts_at: at, ends_at: at },
            Window { place_id: stay.place_id + 1, starts_at: at - 48h, ends_at: at - 12h },
          ]))
        }

        // Several at one place, which overlap, touch or lie apart, and are in any order.
        asks.push(:during(List.filled_by(4, _ => {
          starts_at = herds.hour(12 * rng.below(22)) + 1us * rng.below(2)
          Window { place_id: stay.place_id, starts_at, ends_at: starts_at + 12h * rng.below(4) }
        })))
      }

      for wanted in asks {
        found = db.snapshot(tx => register.look_up(edit tx, wanted))
        expect in_order(found) == in_order(herds.look_up(all, wanted))
      }
    }
  })
}

// ## What keepers see

test "a farmer is told of their own property for as long as an open case lists it" {
  with_server(() => {
    scene = outbreak()
    _ = traced(scene.case_id)
    expect scene.buyer.keeper.get("/notices").json_at("items")
      == `[{"place_id":5,"name":"Buyer Creek","urgency":"high",`
        + `"earliest_contact":"2027-02-10T12:00:00.000Z",`
        + `"contact":{"at":"2027-02-10T08:00:00.000Z","kind":"truck","place":"Kenworth"}}]`
    expect scene.clear.keeper.get("/notices").int_at("items.size") == 0

    // With two cases, the notice has the greater urgency and the earliest contact.
    second = open_case(feb_case("HOMEBRED", scene.home.id, 2, 8, 20))
    scene.buyer.leave(feb(3), ["SICK"])
    _ = (traced(scene.case_id), traced(second))
    both = scene.buyer.keeper.get("/notices")
    expect both.int_at("items.size") == 1 and both.text_at("items.0.urgency") == "high"
    expect both.text_at("items.0.earliest_contact") == feb(2)

    _ = officer().post("/cases/{scene.case_id}/close", "")
    expect scene.buyer.keeper.get("/notices").text_at("items.0.urgency") == "medium"
    _ = officer().post("/cases/{second}/close", "")
    expect scene.buyer.keeper.get("/notices").int_at("items.size") == 0
  })
}

test "keepers are sent the same replies whether or not another property is traced" {
  set_time_limit(5m)
  two_worlds.run(with_server, worlds => {
    scene = outbreak()
    _ = worlds.secretly_either(
      owner: scene.clear.keeper,
      outsiders: [scene.buyer.keeper, scene.home.keeper, scene.yard.keeper, scene.truck.keeper],
      () => scene.clear.report("arrived", feb(25), ["MATE"]),
      () => scene.clear.report("arrived", feb(25), ["STRAY"]),
    )
    _ = traced(scene.case_id)
  })
}

test "keepers on a chain are sent the same replies whatever another property on it is called" {
  set_time_limit(5m)
  two_worlds.run(with_server, worlds => {
    scene = outbreak()
    owner = add_account("owner", "farmer")
    added = worlds.secretly_either(
      owner: owner.client,
      outsiders: [
        scene.buyer.keeper,
        scene.clear.keeper,
        scene.yard.keeper,
        scene.truck.keeper,
        anonymous(),
      ],
      () => post_place("property", "QA1", "Acacia", owner.id),
      () => post_place("property", "NZ999", "Zamia Station", owner.id),
    )

    // A calf goes there from Buyer Creek by truck, and then on to the yard.
    hidden = Site { id: added.int_at("id"), keeper: owner.client }
    scene.buyer.leave(feb(13), ["CALF"])
    for day, site in [scene.truck, hidden, scene.yard] { site.arrive(feb(13 + 2 * day), ["CALF"]) }

    // A heifer meets it there, and takes that contact to Clearwater.
    hidden.leave(feb(16), ["HEIFER"])
    scene.clear.arrive(feb(16), ["HEIFER"])
    expect traced(scene.case_id).int_at("properties.size") == 5
    expect notice_at(scene.clear).contact?.kind == "property"
    expect scene.buyer.report("arrived", feb(13), ["CALF"]).status() == 409
  })
}

// Each farmer has their own sick animal. The tests above cover farms that are on the same list.
fn set_up_farmer(name: Str) -> Customer {
  farmer = add_account(name, "farmer")
  farms = ["{name} Downs", "{name} Creek"].map(title => {
    id = post_place("property", title, title, farmer.id).int_at("id")
    Site { id, keeper: farmer.client }
  })

  for (kind, role) in [("truck", "carrier"), ("saleyard", "saleyard")] {
    title = "{name} {kind}"
    _ = post_place(kind, title, title, add_account(title, role).id)
  }

  farm = farms[0]
  farm.arrive(feb(10), [name])
  farm.leave(feb(12), [name])
  farms[1].arrive(feb(12), [name])
  case_id = open_case(feb_case(name, farm.id, 2, 8, 11))
  for body in [clear_at(farm, [name]), infected_at(farm, [name])] { _ = post_visit(case_id, body) }
  wait(3s)  // Both set-ups have to send the same requests, so this can't poll.

  for path in ["/notices", "/places/{farm.id}/reports"] {
    _ = farm.keeper.get("{path}?after={farm.keeper.get("{path}?limit=1").text_at("next")}")
  }

  Customer {
    people: [farm.keeper],
    staff: [officer()],
    staff_only: ["/accounts/*", "POST /places", "POST /places/:id/keeper", "/cases/*", "/visits/*"],
  }
}

// This finds each route by itself, including any that's added later.
test "each route keeps farmers apart" {
  set_time_limit(5m)

  // These are worked out from everyone's reports, as an arrival on one farm ends a stay on another.
  access_test.run(with_server, set_up_farmer, [
    :shared_table("edition"),
    :shared_table("stay"),
    :shared_table("last_place"),
    :shared_table("listing"),
  ])
}
