// Whether a reply says that it's up to date.
import tasks
import server/scenarios { becomes_true }
import /src/main { with_server }
import ./helpers/replies { notices_are_current, traced }
import ./helpers/scenes { clear_at, june, june_case, june_sale, officer, open_case }

with main

fn standing_at(path: Str) -> (Text, Text) {
  reply = officer().get(path)
  (reply.json_at("is_current"), reply.text_at("traced_at"))
}

test "a case's animals and chains say whether it's current, and notices whether all open cases are" {
  with_server(() => {
    sale = june_sale()
    sale.home.arrive(june(11), ["A"])
    traced_at = traced(sale.case_id).text_at("case.traced_at")
    animals = "/cases/{sale.case_id}/animals"
    second_page = "{animals}?after={officer().get("{animals}?limit=1").text_at("next")}"
    paths = [copy animals, second_page, "{animals}?last_place_id={sale.truck.id}", "{animals}/S"]
    standings = paths.map(path => standing_at(path))
    expect standings.all(standing => standing == ("true", traced_at))
    expect notices_are_current([officer(), sale.truck.keeper]) == ["true", "true"]

    expect officer().post("/cases/{sale.case_id}/close", "").status() == 204
    sale.buyer.arrive(june(12), ["NEW"])
    expect officer().get("/cases/{sale.case_id}").json_at("case.is_current") == "false"
    expect paths.all(path => standing_at(path) == ("false", traced_at))
    expect notices_are_current([officer(), sale.truck.keeper]) == ["true", "true"]
  })
}

test "notices are behind for every caller, straight after a report or a new case" {
  with_server(() => {
    sale = june_sale()
    callers = [officer(), sale.home.keeper, sale.buyer.keeper, sale.truck.keeper]
    _ = traced(sale.case_id)
    sale.buyer.arrive(june(12), ["NEW"])
    expect notices_are_current(callers) == List.filled(4, "false")

    _ = traced(sale.case_id)
    second = open_case(june_case(sale.buyer))
    expect notices_are_current(callers) == List.filled(4, "false")
    expect officer().get("/cases/{second}/animals").json_at("is_current") == "false"

    _ = traced(second)
    expect notices_are_current(callers) == List.filled(4, "true")
  })
}

test "a visit or its withdrawal leaves its own case behind, and the notices, but no other case" {
  with_server(() => {
    scene = june_sale(:to_next)
    (case, other) = ("/cases/{scene.case_id}", open_case(june_case(scene.home)))
    untouched = traced(other).body
    for is_withdrawal in [false, true] {
      _ = traced(scene.case_id)
      if is_withdrawal {
        expect officer().delete("/visits/1").status() == 204
      } else {
        _ = scene.record(clear_at(scene.far, ["Z"]))
      }

      for path in [copy case, "{case}/animals", "{case}/animals/S", "/notices"] {
        expect officer().get(path).contains(`"is_current":false`)
      }

      expect officer().get("/cases/{other}").body == untouched

      // Far isn't listed, so this visit leaves the list as it was.
      expect traced(scene.case_id).int_at("case.revision") == 1
      expect notices_are_current([officer()]) == ["true"]
      expect officer().get("/cases/{other}").body == untouched
    }
  })
}

test "callers who read while a trace is saved aren't told that the old one is current" {
  set_time_limit(5m)
  with_server(() => {
    sale = june_sale()
    sale.buyer.arrive(june(11), ["A"])
    sale.home.arrive(june(12), ["B"])
    _ = traced(sale.case_id)
    sale.yard.arrive(june(10, 9), ["A", "B"])

    animals = "/cases/{sale.case_id}/animals"
    news: List<(Text, Text)> = [
      ("/notices", "Buyer"),
      (copy animals, `"tag":"A"`),
      ("{animals}/B", june(10, 9)),
    ]
    simulate(only: [], () => {
      _ = tasks.map_index(news.size, n => {
        expect becomes_true(10m, () => {
          reply = officer().get(news[n].0)
          is_current = reply.json_at("is_current") == "true"
          expect reply.contains(news[n].1) == is_current
          is_current
        })
      })
    })
  })
}
