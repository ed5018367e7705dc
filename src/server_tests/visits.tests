// Recording, listing and withdrawing vets' visits. visit_results.tests has what they do to a case.
import tasks
import server/test_db
import /src/main { with_server }
import ./helpers/scenes {
  VisitBody, add_account, add_site, clear_at, infected_at, june_case, june_sale, officer, open_case,
  post_visit,
}

with main

test "a case's visits are listed in the order recorded, and a withdrawn one stays on record" {
  with_server(() => {
    scene = june_sale(:to_next)
    (vet, other_case) = (add_account("vet", "officer"), open_case(june_case(scene.home)))
    first = post_visit(scene.case_id, infected_at(scene.far, ["z 1", "Z-1"]), vet.client)
    expect first.status() == 201 and first.body == `{"id":1}`
    expect post_visit(other_case, clear_at(scene.next, ["B"])).status() == 201
    _ = scene.record(clear_at(scene.buyer, ["A", "C"]))
    expect officer().delete("/visits/1").status() == 204
    expect officer().delete("/visits/1").status() == 404

    path = "/cases/{scene.case_id}/visits"
    page = officer().get("{path}?limit=1")
    expect page.json_at("items")
      == `[{"id":1,"place_id":4,"at":"2026-06-29T10:00:00.000Z","result":"infected","tags":["Z1"],`
        + `"recorded_by":8,"withdrawn_at":`
        + page.json_at("items.0.withdrawn_at")
        + `,"withdrawn_by":1}]`
    expect page.text_at("items.0.withdrawn_at").starts_with("2027-03-01")
    expect officer().get("{path}?after={page.text_at("next")}").json_at("items")
      == `[{"id":3,"place_id":2,"at":"2026-06-28T10:00:00.000Z","result":"clear","tags":["A","C"],`
        + `"clear_before":"2026-06-20T00:00:00.000Z","recorded_by":1}]`
  })
}

test "a farmer's visit, or one that can't be right, is refused and isn't saved" {
  with_server(() => {
    scene = june_sale(:to_next)
    (path, farmer) = ("/cases/{scene.case_id}/visits", scene.buyer.keeper)
    good = clear_at(scene.buyer, ["A"])
    id = scene.record(VisitBody { ..good, clear_before: good.at })
    before = officer().get(path).body

    expect post_visit(scene.case_id, good, farmer).status() == 403
    expect farmer.get(path).status() == 403 and farmer.delete("/visits/{id}").status() == 403
    for bad in [
      clear_at(scene.yard, ["A"]),
      clear_at(add_site("Truck", "truck"), ["A"]),
      VisitBody { ..good, place_id: 99 },
      VisitBody { ..good, tags: [] },
      VisitBody { ..good, tags: ["A", "?"] },
      VisitBody { ..good, tags: List.filled_by(5001, n => "A{n}") },
      VisitBody { ..good, clear_before: none },
      VisitBody { ..good, clear_before: "2026-06-28T10:00:00.000001Z" },
      VisitBody { ..good, clear_before: "1970-01-01T00:00:00Z" },
      VisitBody { ..good, at: "2027-03-01T09:30:00Z" },
      VisitBody { ..good, result: "infected" },
      VisitBody { ..good, result: "unsure" },
    ] {
      expect post_visit(scene.case_id, bad).status() == 400
    }

    expect post_visit(99, good).status() == 404
    expect officer().get("/cases/99/visits").status() == 404
    expect officer().delete("/visits/99").status() == 404
    expect officer().get(path).body == before
    expect test_db.rows("select id from visit").size == 1
  })
}

test "a closed case keeps its visits, and a 400 or a 404 comes before its 409" {
  with_server(() => {
    scene = june_sale(:to_next)
    (path, body) = ("/cases/{scene.case_id}/visits", clear_at(scene.buyer, ["A"]))
    (kept, withdrawn) = (scene.record(body), scene.record(body))
    expect officer().delete("/visits/{withdrawn}").status() == 204
    before = officer().get(path).body

    expect officer().post("/cases/{scene.case_id}/close", "").status() == 204
    expect post_visit(scene.case_id, body).status() == 409
    expect officer().delete("/visits/{kept}").status() == 409
    expect post_visit(scene.case_id, clear_at(scene.yard, ["A"])).status() == 400
    expect officer().delete("/visits/{withdrawn}").status() == 404
    expect officer().get(path).body == before
  })
}

test "once a case's closing has been answered, no visit or withdrawal that was under way is saved" {
  set_time_limit(5m)
  with_server(() => {
    home = add_site("Home")
    (id, body) = (open_case(june_case(home)), clear_at(home, ["A"]))
    earlier = post_visit(id, body).int_at("id")
    path = "/cases/{id}/visits"
    replies = simulate(only: [], () => tasks.map_index(3, n => match n {
      0 => post_visit(id, body)
      1 => officer().delete("/visits/{earlier}")
      else => {
        expect officer().post("/cases/{id}/close", "").status() == 204
        officer().get(path)
      }
    }))

    at_close = replies[2]
    expect officer().get(path).body == at_close.body
    expect replies[0].status() == if at_close.int_at("items.size") == 2 { 201 } else { 409 }
    expect replies[1].status() == if at_close.contains("withdrawn_at") { 204 } else { 409 }
  })
}

test "of two officers who withdraw a visit at once, one does, and the record names them" {
  with_server(() => {
    callers = [officer(), add_account("vet", "officer").client]  // Their accounts are 1 and 2.
    home = add_site("Home")
    id = open_case(june_case(home))
    path = "/visits/{post_visit(id, clear_at(home, ["A"])).int_at("id")}"
    statuses = simulate(only: [], () => tasks.map_index(2, n => callers[n].delete(path).status()))
    expect statuses.sorted() == [204, 404]
    expect statuses[officer().get("/cases/{id}/visits").int_at("items.0.withdrawn_by") - 1] == 204
  })
}
