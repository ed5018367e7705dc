// Holds the whole server to the model in helpers/district.tests, on drawn reports, visits and
// cases.
import random
import /src/main { with_server }
import ./helpers/district { District }
import ./helpers/rows { check_upgrade_gives_same_contacts }

with main

test "the properties, animals, chains and notices agree with the model, as reports come and go" (
  seed: u32,
) {
  set_time_limit(5m)
  with_server(() => {
    var rng = random.new(seed), scene = District.set_up()
    reports = district.drawn_reports(edit rng)
    for round, batch in reports.chunks(reports.size.ceil_div(3)).list() {
      if round < 2 { scene.open(district.drawn_case(edit rng, reports)) }
      for report in batch { scene.send(report) }
      scene.check()
    }

    for _ in 0..4 { scene.withdraw_one(edit rng) }
    scene.check()
  })
}

// The model has no history, so this also shows that the order of reports and visits doesn't matter.
test "they agree with it as visits come and go too, before and after the reports" (seed: u32) {
  set_time_limit(5m)
  with_server(() => {
    var rng = random.new(seed), scene = District.set_up()
    reports = district.drawn_reports(edit rng)
    for _ in 0..2 { scene.open(district.drawn_case(edit rng, reports)) }
    for batch in [reports[..24], reports[24..], []] {
      for report in batch { scene.send(report) }
      scene.record_visits(edit rng, per_case: 2)
      scene.check()
    }

    for _ in 0..4 { scene.withdraw_visit(edit rng) }
    scene.check()
    check_upgrade_gives_same_contacts()
  })
}
