// Registering places, and handing them to new keepers.
import tasks
import /src/main { with_server }
import ./helpers/replies { traced }
import ./helpers/scenes {
  add_account, add_site, feb, hand_over, june, june_sale, officer, post_place,
}

with main

test "an officer sees every place, and a keeper only their own" {
  with_server(() => {
    (_, truck) = (add_site("Wattle Downs"), add_site("Road train", "truck"))
    expect officer().get("/places").int_at("items.size") == 2
    own = truck.keeper.get("/places")
    expect own.int_at("items.size") == 1 and own.text_at("items.0.name") == "Road train"
  })
}

test "a place needs a keeper of the right role, and a code of its own" {
  with_server(() => {
    farmer = add_account("ann", "farmer")
    expect post_place("truck", "T1", "Ute", farmer.id).status() == 400
    expect post_place("property", "P1", "Home", 99).status() == 400
    expect post_place("property", "qabc 1234", "Home", farmer.id).text_at("code") == "QABC1234"
    expect post_place("property", "QABC1234", "Other", farmer.id).status() == 409
  })
}

test "a sold property, its notice and its reports go to the buyer, and no trace changes" {
  with_server(() => {
    sale = june_sale()
    (home, ann) = (sale.home.id, sale.home.keeper)
    (bo, carrier) = (add_account("Bo", "farmer"), add_account("Cy", "carrier"))
    before = traced(sale.case_id).body
    path = "/places/{home}/reports"
    report = "/reports/{ann.get(path).int_at("items.0.id")}"

    expect hand_over(ann, home, bo.id).status() == 403
    expect hand_over(officer(), home, carrier.id).status() == 400
    expect hand_over(officer(), home, 99).status() == 400
    expect hand_over(officer(), 99, bo.id).status() == 404
    for _ in 0..2 {
      handed = hand_over(officer(), home, bo.id)
      expect handed.status() == 200 and handed.int_at("keeper_id") == bo.id
      expect bo.client.get("/places").json_at("items") == "[{handed.body}]"
    }

    expect bo.client.get("/notices").text_at("items.0.urgency") == "critical"
    expect bo.client.get(path).int_at("items.size") == 1
    expect bo.client.delete(report).status() == 403

    expect ["/notices", "/places"].all(list => ann.get(list).int_at("items.size") == 0)
    expect ann.get(path).status() == 404 and ann.delete(report).status() == 404
    expect sale.home.report("left", june(14), ["S"]).status() == 404
    expect officer().get("/cases/{sale.case_id}").body == before
  })
}

test "once a handover has been answered, nothing that the seller had under way is saved" {
  set_time_limit(5m)
  with_server(() => {
    (farm, bo) = (add_site("Home"), add_account("Bo", "farmer"))
    earlier = farm.report("arrived", feb(1), ["A"]).int_at("id")
    path = "/places/{farm.id}/reports"
    replies = simulate(only: [], () => tasks.map_index(3, n => match n {
      0 => farm.report("left", feb(2), ["A"])
      1 => farm.keeper.delete("/reports/{earlier}")
      else => {
        expect hand_over(officer(), farm.id, bo.id).status() == 200
        bo.client.get(path)
      }
    }))

    inherited = replies[2]
    expect bo.client.get(path).body == inherited.body
    expect replies[0].status() == if inherited.int_at("items.size") == 2 { 201 } else { 404 }
    expect replies[1].status() == if inherited.contains("withdrawn_at") { 204 } else { 404 }
  })
}
