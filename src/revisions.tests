import fake_net
import server/db { Schema }
import server/row
import server/test_db
import ./database

with fake_net.Network = test_db.network(),
  Net = fake_net.FakeNet {},
  test_db.TestDb = test_db.new(database.Migrations.steps)

test "a report that lands between a trace and its save leaves the list behind, and it says so" {
  test_db.connect(
    db.all_read_committed(),
    connection => with db.Pool = db.new_pool(), db.Db = connection {
      _ = db.execute(
        db.unchecked(
          "insert into place (kind, code, name, keeper_id) values ('property', 'P', 'Farm', 1)"
        )
      )
      case = row.required(db.execute_one<Case>("""
        insert into {access.results().cases} (tag, place_id, sources_from, infectious_from, found_at)
        values ('SICK', 1, now(), now(), now()) returning *
        """))

      early = db.snapshot(tx => trace_case(edit tx, case))
      db.transaction(tx => {
        tx.execute(db.unchecked("""
          insert into report (place_id, movement, at, tags, reported_by)
          values (1, 'arrived', now(), array['LATE'], 1)
          """))
        register.add(edit tx, 1, ["LATE"])
      })

      db.transaction(tx => save(edit tx, copy case, early))
      expect standing() == Standing { animals: 1, is_current: false }

      again = db.snapshot(tx => trace_case(edit tx, case))
      db.transaction(tx => save(edit tx, copy case, again))
      expect standing() == Standing { animals: 2, is_current: true }
    },
  )
}

data Standing is Row { animals: Int, is_current: Bool }

fn standing() -> Standing {
  row.required(db.one<Standing>("""
    select animals, traced_edition = number as is_current
    from {access.results().cases} cross join {access.edition()}
    """))
}
