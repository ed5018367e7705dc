import fake_net
import sql { Row }
import server/db { Schema }
import server/row
import server/test_db
import ./database
import ./register
import ./saved_traces { save }

with fake_net.Network = test_db.network(),
  Net = fake_net.FakeNet {},
  test_db.TestDb = test_db.new(database.Migrations.steps)

fn open_case() -> Case {
  _ = db.execute(
    db.unchecked(
      "insert into place (kind, code, name, keeper_id) values ('property', 'P', 'Farm', 1)"
    )
  )
  row.required(db.execute_one<Case>("""
    insert into {access.results().cases} (tag, place_id, sources_from, infectious_from, found_at)
    values ('SICK', 1, now(), now(), now()) returning *
    """))
}

test "a report that lands between a trace and its save leaves the list behind, and it says so" {
  test_db.connect(
    db.all_read_committed(),
    connection => with db.Pool = db.new_pool(), db.Db = connection {
      case = open_case()
      early = db.snapshot(tx => trace_case(edit tx, case))
      db.transaction(tx => {
        tx.execute(db.unchecked("""
          insert into report (place_id, movement, at, tags, reported_by)
          values (1, 'arrived', now(), array['LATE'], 1)
          """))
        register.add(edit tx, 1, ["LATE"])
      })

      db.transaction(tx => save(edit tx, copy case, early))
      expect standing() == Standing { animals: 1, is_current: false }

      again = db.snapshot(tx => trace_case(edit tx, case))
      db.transaction(tx => save(edit tx, copy case, again))
      expect standing() == Standing { animals: 2, is_current: true }
    },
  )
}

test "so does a visit, and so does its withdrawal" {
  changes: List<Sql> = [
    """
      insert into visit (case_id, place_id, at, result, tags, recorded_by)
      values (1, 1, now(), 'infected', array['A'], 1)
      """,
    "update visit set withdrawn_at = now(), withdrawn_by = 1",
  ]

  test_db.connect(
    db.all_read_committed(),
    connection => with db.Pool = db.new_pool(), db.Db = connection {
      case = open_case()
      for change in changes {
        early = db.snapshot(tx => trace_case(edit tx, case))
        _ = db.execute(db.unchecked(copy change))
        db.transaction(tx => save(edit tx, copy case, early))
        expect not standing().is_current

        again = db.snapshot(tx => trace_case(edit tx, case))
        db.transaction(tx => save(edit tx, copy case, again))
        expect standing().is_current
      }
    },
  )
}

data Standing is Row { animals: Int, is_current: Bool }

fn standing() -> Standing {
  row.required(db.one<Standing>("""
    select animals, is_current
    from {access.results().cases} join {access.progress()} progress on case_id = id
    """))
}
