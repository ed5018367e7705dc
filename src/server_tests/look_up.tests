// The register's look-up, by which a trace reads stays.
import random
import server/db
import server/test_db
import /src/access
import /src/chains { Wanted, Window }
import /src/herds
import /src/main { with_server }
import /src/register
import /src/stays { Stay }
import ./helpers/district { District }

with main

fn in_order(found: [Stay]) -> List<Stay> {
  found.sorted_by(stay => (stay.tag[..], stay.place_id, stay.starts_at))
}

// The proofs of the search assume this.
test "the look-up returns the stays that it's asked for, to the microsecond" {
  with_server(() => {
    var rng = random.new(1), scene = District.set_up()
    for report in district.drawn_reports(edit rng) { scene.send(report) }

    with db.Pool = db.new_pool(), db.Db = test_db.of_scene() {
      all = db.all<Stay>("select * from {access.register().stays}")
      expect all.size > 20

      var asks: List<Wanted> = [:of_animals([]), :of_animals(["A", "G", "UNKNOWN"]), :during([])]
      for stay in all {
        for at in [stay.starts_at - 1us, stay.starts_at, stay.ends_at, stay.ends_at + 1us] {
          asks.push(:during([
            Window { place_id: stay.place_id, starts_at: at, ends_at: at },
            Window { place_id: stay.place_id + 1, starts_at: at - 48h, ends_at: at - 12h },
          ]))
        }

        // Several at one place, which overlap, touch or lie apart, and are in any order.
        asks.push(:during(List.filled_by(4, _ => {
          starts_at = herds.hour(12 * rng.below(22)) + 1us * rng.below(2)
          Window { place_id: stay.place_id, starts_at, ends_at: starts_at + 12h * rng.below(4) }
        })))
      }

      for wanted in asks {
        found = db.snapshot(tx => register.look_up(edit tx, wanted))
        expect in_order(found) == in_order(herds.look_up(all, wanted))
      }
    }
  })
}
