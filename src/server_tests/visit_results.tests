// What vets' visits do to a case's animals, its list and its notices.
import json { Json }
import tasks
import server/scenarios { becomes_true }
import /src/main { with_server }
import ./helpers/replies { all_shown_of, chain, listed_animals, properties, traced }
import ./helpers/scenes {
  Sale, Site, add_site, clear_at, infected_at, june, june_case, june_sale, officer, only_home,
  open_case, post_visit,
}

with main

fn Sale.list(self) -> List<Text> { properties(@case_id) }

fn Sale.statuses(self) -> List<Text> { properties(@case_id, ["status", "animals"]) }

// The urgency of its keeper's notice, once the case is current.
fn Sale.notice(self, site: Site) -> Text? {
  _ = traced(@case_id)
  reply = site.keeper.get("/notices")
  if reply.int_at("items.size") == 0 { none } else { reply.text_at("items.0.urgency") }
}

data ExposedAnimal { tag: Text, exposed_at: Text? }
data ExposedPage is Json { items: List<ExposedAnimal> }

fn Sale.exposed_at(self, tag: Str) -> Text {
  _ = traced(@case_id)
  page = json.decode<ExposedPage>(officer().get("/cases/{@case_id}/animals").body)
  page.items.first_where(animal => animal.tag == tag)?.exposed_at else "not exposed"
}

// What `list` and `statuses` give before any visit.
fn all_three() -> List<Text> {
  only_home() + ["Buyer high {june(10, 18)}", "Next medium {june(15, 12)}"]
}

fn all_due() -> List<Text> {
  ["Home critical due 1", "Buyer high due 3", "Next medium due 1"]
}

// ## Cleared animals

test "herds whose only link has tested clear drop off, until that visit is withdrawn" {
  with_server(() => {
    scene = june_sale(:to_next)
    first = traced(scene.case_id)
    expect scene.list() == all_three() and first.int_at("case.animals") == 4

    id = scene.record(clear_at(scene.buyer, ["A", "C"]))
    revised = traced(scene.case_id)
    expect scene.list() == only_home() and revised.int_at("case.animals") == 1
    expect revised.int_at("case.revision") > first.int_at("case.revision")
    expect [scene.buyer, scene.next].all(site => scene.notice(site) is none)

    expect officer().delete("/visits/{id}").status() == 204
    expect scene.list() == all_three() and scene.statuses() == all_due()
    expect scene.notice(scene.buyer) == "high"
    record = officer().get("/cases/{scene.case_id}/visits")
    expect ["recorded_by", "withdrawn_by"].all(field => record.int_at("items.0.{field}") == 1)
    expect officer().delete("/visits/{id}").status() == 404
  })
}

test "a contact at the instant of clear_before still counts, and one a minute earlier doesn't" {
  with_server(() => {
    scene = june_sale(:to_next)
    _ = scene.record(clear_at(scene.buyer, ["A"], june(10, 16)))
    expect scene.exposed_at("A") == june(10, 16) and scene.list() == all_three()

    _ = scene.record(clear_at(scene.buyer, ["A"], june(10, 16, 1)))
    expect scene.list() == only_home()
  })
}

test "a cleared animal is exposed again by an untested herd mate, and keeps its last place" {
  with_server(() => {
    scene = june_sale(:to_next)
    sites = [scene.home, scene.buyer, scene.next, scene.far]
    before = listed_animals(scene.case_id, sites)
    _ = scene.record(clear_at(scene.buyer, ["C"]))
    expect scene.statuses() == all_due()
    expect scene.exposed_at("C") == june(20)
    expect chain(scene.case_id, "C", "from_sick") == ["S A {june(10, 8)}", "A C {june(20)}"]

    // A visit isn't a report, even if it's somewhere that the animal never was.
    _ = scene.record(clear_at(scene.far, ["C"]))
    expect scene.list() == all_three() and listed_animals(scene.case_id, sites) == before
  })
}

test "the sick animal is never cleared, and a visit changes nothing in another case" {
  with_server(() => {
    first = june_sale(:to_next)
    second = Sale { ..first, case_id: open_case(june_case(first.home)) }
    (_, before) = (traced(first.case_id), all_shown_of(second.case_id))

    _ = first.record(clear_at(first.buyer, ["S", "A", "C"]))
    expect becomes_true(10m, () => {
      expect officer().get("/cases/{second.case_id}").body == before[0]
      officer().get("/cases/{first.case_id}").contains(`"is_current":true`)
    })

    expect first.statuses() == ["Home critical due 1"] and all_shown_of(second.case_id) == before
    expect first.notice(first.buyer) == "high"
    expect officer().post("/cases/{second.case_id}/close", "").status() == 204
    expect first.notice(first.buyer) is none
    expect post_visit(second.case_id, clear_at(first.buyer, ["A"])).status() == 409
  })
}

test "visits, withdrawals and reports that are sent at once all count" {
  set_time_limit(5m)
  with_server(() => {
    scene = june_sale(:to_next)
    mistake = scene.record(clear_at(scene.buyer, ["A"]))
    _ = traced(scene.case_id)
    replies = simulate(only: [], () => tasks.map_index(3, n => match n {
      0 => post_visit(scene.case_id, clear_at(scene.next, ["B"]))
      1 => officer().delete("/visits/{mistake}")
      else => scene.far.report("arrived", june(16), ["C"])
    }))

    expect replies.map(reply => reply.status()) == [201, 204, 201]
    expect scene.list() == only_home() + ["Buyer high {june(10, 18)}", "Far medium {june(16)}"]
  })
}

// ## A property's status

test "an infected visit undoes a clearance, and lists its property even if no chain reaches it" {
  with_server(() => {
    scene = june_sale(:to_next)
    expect scene.statuses() == all_due()
    _ = scene.record(clear_at(scene.buyer, ["A", "C"]))
    _ = scene.record(infected_at(scene.buyer, ["A"]))
    expect scene.statuses()
      == ["Home critical due 1", "Buyer critical infected 3", "Next medium due 1"]
    expect scene.list()[1] == "Buyer critical {june(10, 18)}"

    // M is there at the time, but no chain starts from the visit.
    scene.far.arrive(june(1), ["M"])
    id = scene.record(infected_at(scene.far, ["Z"]))
    expect scene.statuses()[2..] == ["Far critical infected 0", "Next medium due 1"]
    expect scene.list()[2] == "Far critical {june(29, 10)}"
    shown = traced(scene.case_id)
    expect not shown.json_at("properties.2").contains("_from") and shown.int_at("case.animals") == 4
    expect scene.far.keeper.get("/notices").json_at("items")
      == `[{"place_id":4,"name":"Far","urgency":"critical","earliest_contact":"2026-06-29T10:00:00.000Z"}]`

    expect officer().delete("/visits/{id}").status() == 204
    expect scene.statuses().size == 3 and scene.notice(scene.far) is none
  })
}

test "a property is cleared once its traced animals have gone, and due again if one comes back" {
  with_server(() => {
    scene = june_sale(:to_next)
    scene.buyer.leave(june(12, 8), ["A"])
    _ = scene.record(clear_at(scene.buyer, ["C"]))
    expect scene.statuses() == ["Home critical due 1", "Buyer high cleared 2", "Next medium due 1"]
    expect scene.notice(scene.buyer) is none
      and not officer().get("/notices").contains(`"name":"Buyer"`)

    scene.buyer.arrive(june(25, 9), ["A"])
    expect scene.statuses() == all_due()
    expect scene.notice(scene.buyer) == "high" and scene.exposed_at("C") == june(25, 9)
  })
}

test "a possible source that's still there keeps its property due, until it tests clear" {
  with_server(() => {
    scene = june_sale(:to_next)
    scene.far.arrive(june(1), ["M"])
    scene.far.leave(june(10, 6), ["A"])
    expect scene.statuses()[2] == "Far medium due 2"
    expect traced(scene.case_id).text_at("properties.2.source_from") == june(10)

    _ = scene.record(clear_at(scene.far, ["Z"]))
    expect scene.statuses()[2] == "Far medium due 2"

    _ = scene.record(clear_at(scene.far, ["M"]))
    expect scene.statuses()[2] == "Far medium cleared 1"

    _ = scene.record(clear_at(scene.buyer, ["A"]))
    expect scene.statuses() == ["Home critical due 1"]
  })
}

test "a sick animal keeps the property where it was found due, though no report puts it there" {
  with_server(() => {
    home = add_site("Home")
    id = open_case(june_case(home))
    expect post_visit(id, clear_at(home, ["S"])).status() == 201
    expect traced(id).text_at("properties.0.status") == "due"

    home.leave(june(19), ["S"])
    expect traced(id).text_at("properties.0.status") == "cleared"
  })
}

test "a property that one case has cleared has only another's notice" {
  with_server(() => {
    scene = june_sale(:to_next)
    scene.buyer.leave(june(12, 8), ["A"])
    _ = scene.record(clear_at(scene.buyer, ["C"]))

    // This case is on X, which meets Y in the yard. Y then meets Z, which goes to Buyer.
    scene.yard.arrive(june(21, 8), ["X", "Y"])
    scene.yard.leave(june(21, 9), ["X"])
    scene.yard.arrive(june(21, 10), ["Z"])
    scene.buyer.arrive(june(22), ["Z"])
    _ = traced(open_case(june_case(scene.yard, "X", june(21, 8), june(21, 8))))

    expect scene.statuses()[1] == "Buyer high cleared 2" and scene.notice(scene.buyer) == "medium"
    expect scene.buyer.keeper.get("/notices").text_at("items.0.earliest_contact") == june(22)
  })
}

test "a change of status alone raises the revision" {
  with_server(() => {
    scene = june_sale(:to_next)
    before = traced(scene.case_id)
    _ = scene.record(infected_at(scene.home, ["S"]))
    after = traced(scene.case_id)
    expect after.json_at("properties.0")
      == before.json_at("properties.0").replace("due", "infected")
    expect after.int_at("case.revision") == before.int_at("case.revision") + 1
  })
}
