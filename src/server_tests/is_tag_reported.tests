// Whether a case says that a report names its tag.
import random
import server/scenarios { wait }
import /src/main { with_server }
import ./helpers/district { District }
import ./helpers/replies { properties, traced }
import ./helpers/scenes {
  add_site, infected_at, june, june_case, june_sale, officer, open_case, post_case, post_visit,
}

with main

// What the case shows by itself, which the list of cases has to agree with.
fn is_tag_reported(case_id: Int) -> Text {
  shown = officer().get("/cases/{case_id}").json_at("case.is_tag_reported")
  expect officer().get("/cases").json_at("items.{case_id - 1}.is_tag_reported") == shown
  shown
}

test "a case on a mistyped tag is accepted, and says that no report names it" {
  with_server(() => {
    home = june_sale(:to_buyer).home
    (mistyped, right) = (post_case(june_case(home, "X")), post_case(june_case(home, "s")))
    expect mistyped.status() == 201 and mistyped.json_at("is_tag_reported") == "false"
    expect right.status() == 201 and right.json_at("is_tag_reported") == "true"

    (x, s) = (mistyped.int_at("id"), right.int_at("id"))
    expect traced(x).int_at("case.animals") == 3
      and properties(x, ["status"]) == ["Home critical due"]
    expect properties(s, ["status"]) == ["Home critical due", "Buyer high due"]
    expect is_tag_reported(x) == "false" and is_tag_reported(s) == "true"
  })
}

test "that follows reports and withdrawals at once, even in a closed case, and not visits" {
  with_server(() => {
    home = june_sale(:to_buyer).home
    id = open_case(june_case(home, "X"))
    expect post_visit(id, infected_at(home, ["X"], june(14))).status() == 201
    expect is_tag_reported(id) == "false"
    report_id = home.report("arrived", june(1), ["X"]).int_at("id")
    expect is_tag_reported(id) == "true"
    expect home.keeper.delete("/reports/{report_id}").status() == 204
    expect is_tag_reported(id) == "false"

    before = traced(id)
    expect officer().post("/cases/{id}/close", "").status() == 204
    home.arrive(june(2), ["X"])
    expect is_tag_reported(id) == "true"
    wait(10s)
    after = officer().get("/cases/{id}")
    for field in ["properties", "case.revision"] {
      expect after.json_at(field) == before.json_at(field)
    }
  })
}

test "a case that's retried under its key gets the first reply, though its tag is now reported" {
  with_server(() => {
    (home, caller) = (add_site("Home"), officer().with_header("idempotency-key", "k"))
    first = post_case(june_case(home), caller)
    expect first.status() == 201 and first.json_at("is_tag_reported") == "false"

    home.arrive(june(1), ["S"])
    again = post_case(june_case(home), caller)
    expect again.status() == 201 and again.body == first.body
    cases = officer().get("/cases")
    expect cases.int_at("items.size") == 1 and cases.json_at("items.0.is_tag_reported") == "true"
  })
}

test "a case's tag is reported just when a report in force names it, wherever and whenever" (
  seed: u32,
) {
  with_server(() => {
    var rng = random.new(seed), scene = District.set_up()
    reports = copy district.drawn_reports(edit rng)[..6]
    for report in reports {
      scene.open(district.drawn_case(edit rng, reports))
      scene.send(report)
      scene.check_flags()
    }

    for _ in 0..3 {
      scene.withdraw_one(edit rng)
      scene.open(district.drawn_case(edit rng, reports))
      scene.check_flags()
    }
  })
}
