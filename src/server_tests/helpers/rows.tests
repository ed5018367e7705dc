// Looks at the running server's tables, for what no route shows.
import sql
import server/db
import server/test_db
import /src/database

// Each stay in the register, as its tag, its place, and the days that it starts and ends.
pub fn saved_stays() -> List<Text> {
  test_db.rows("""
    select concat_ws(' ', tag, place_id, to_char(starts_at at time zone 'UTC', 'YYYY-MM-DD'),
      to_char(ends_at at time zone 'UTC', 'YYYY-MM-DD'))
    from stay order by tag, starts_at
    """)
    .filter_map(row => row[0])
}

// The upgrade has its own copy of the rule for contacts.
pub fn check_upgrade_gives_same_contacts() {
  query: Sql = "select contact_at, contact_place_id from listing order by case_id, rank"
  from_traces = test_db.rows(query)
  with db.Pool = db.new_pool(), db.Db = test_db.of_scene() {
    _ = db.execute(db.unchecked("update listing set contact_at = null, contact_place_id = null"))
    _ = db.execute(db.unchecked(copy database.fill_contacts))
  }

  expect test_db.rows(query) == from_traces
}
