// Each test sends statements that no route would, as a later change or another program might.
import fake_net
import server/db { Schema }
import server/test_db

with fake_net.Network = test_db.network(),
  Net = fake_net.FakeNet {},
  test_db.TestDb = test_db.new(Migrations.steps)

// Runs them in one transaction. Returns "saved", or else why they were refused.
fn commit(statements: [Sql]) -> Text {
  test_db.connect(
    db.all_read_committed(),
    connection => with db.Pool = db.new_pool(), db.Db = connection {
      db.transaction(tx => {
        for statement in statements { tx.execute(db.unchecked(copy statement)) }
      }) catch e {
        return "{e.detail()}"
      }

      "saved"
    },
  )
}

// A and B arrived at a farm on the 1st.
fn set_up() {
  expect commit([
    "insert into place (kind, code, name, keeper_id) values ('property', 'P', 'Farm', 1), ('property', 'Q', 'Next', 1)",
    "insert into report (place_id, movement, at, tags, reported_by) values (1, 'arrived', '2027-02-01 00:00Z', array['A', 'B'], 1)",
    "insert into mention values ('A', 1), ('B', 1)",
    "insert into stay select tag, 1, '2027-02-01 00:00Z', '9999-12-31 23:59:59Z' from mention",
    "insert into last_place select tag, 1, null from mention",
  ]) == "saved"
}

const b_leaves: Sql = """
  insert into report (id, place_id, movement, at, tags, reported_by)
  values (2, 1, 'left', '2027-02-05 00:00Z', array['B'], 1)
  """

const mention_b: Sql = "insert into mention values ('B', 2)"
const clear_b: Sql = "delete from stay where tag = 'B'"
const end_b: Sql = "insert into stay values ('B', 1, '2027-02-01 00:00Z', '2027-02-05 00:00Z')"
const unplace_b: Sql = "delete from last_place where tag = 'B'"
const place_b: Sql = "insert into last_place values ('B', 1, '2027-02-05 00:00Z')"
const withdraw: Sql = "update report set withdrawn_at = now(), withdrawn_by = 1"
const clear_all: Sql = "with cleared as (delete from stay) delete from last_place"

test "a commit is refused unless the stays and last places match the reports" {
  set_up()
  rule = "stays_match_reports"
  expect commit([b_leaves]).contains(rule)
  expect commit([b_leaves, mention_b]).contains(rule)
  expect commit([withdraw]).contains(rule)
  expect commit([clear_b]).contains(rule)
  expect commit([clear_b, end_b]).contains(rule)
  expect commit(["insert into stay values ('UNREPORTED', 1, now(), now())"]).contains(rule)
  expect commit(["insert into stay values ('A', 1, now(), now())"]).contains(rule)
  expect commit([unplace_b]).contains(rule)
  expect commit(["insert into last_place values ('UNREPORTED', 1, null)"]).contains(rule)
  expect commit([b_leaves, mention_b, clear_b, end_b]).contains(rule)
  expect commit([b_leaves, mention_b, unplace_b, place_b]).contains(rule)

  // A's is right, and has the same reports and stays.
  both: Sql = "insert into last_place values ('A', 1, null), ('B', 2, null)"
  expect commit(["delete from last_place", both]).contains(rule)

  expect commit([b_leaves, mention_b, clear_b, end_b, unplace_b, place_b]) == "saved"
  expect commit([withdraw, clear_all]) == "saved"
}

// If this fails, bring database.stet's comments and the folders in migrations/ up to date.
test "the check's functions in force are those that database.stet names" {
  (name, file) = each(("stays_match_reports", copy half_stops), ("check_register", copy last_place))
  body = test_db.connect(
    db.all_read_committed(),
    connection => with db.Pool = db.new_pool(), db.Db = connection {
      db.one<Text>(db.unchecked("select prosrc from pg_proc where proname = {name}"))
    },
  )

  expect body is some(text) and file.with_placeholders().contains(text)
}

test "a change that would get round that check is refused" {
  set_up()
  expect commit(["update stay set ends_at = starts_at"]).contains("stay_is_only_replaced")
  expect commit(["update last_place set place_id = 2"]).contains("last_place_is_only_replaced")
  expect commit(["update mention set tag = tag || 'X'"]).contains("mention_is_final")
  expect commit(["delete from mention", clear_all]).contains("mention_is_kept")
  expect commit(["update place set kind = 'truck'"]).contains("place_keeps_kind")
  expect commit(["update report set tags = array['A']"]).contains("report_keeps_its_tags")
}

test "a withdrawal is refused unless it names the report's maker or an officer" {
  set_up()
  expect commit(["insert into account (name, role) values ('Ann', 'farmer')"]) == "saved"
  by_nobody: Sql = "update report set withdrawn_at = now()"
  by_ann: Sql = "update report set withdrawn_at = now(), withdrawn_by = 2"
  expect commit([by_nobody, clear_all]).contains("maker_or_officer_withdraws")
  expect commit([by_ann, clear_all]).contains("maker_or_officer_withdraws")
}

const open_case: Sql = """
  insert into trace_case (tag, place_id, sources_from, infectious_from, found_at)
  values ('A', 1, now(), now(), now())
  """

fn current_cases() -> Int? {
  test_db.connect(
    db.all_read_committed(),
    connection => with db.Pool = db.new_pool(), db.Db = connection {
      db.one<Int>(
        db.unchecked("select count(*) from trace_case, edition where traced_edition = number")
      )
    },
  )
}

test "no list is left current by a commit that adds or withdraws a report, whoever sends it" {
  set_up()
  mark_current: Sql = "update trace_case set traced_edition = (select number from edition)"
  expect commit([open_case, mark_current]) == "saved" and current_cases() == 1
  expect commit([b_leaves, mention_b, clear_b, end_b, unplace_b, place_b, mark_current]) == "saved"
  expect current_cases() == 0

  expect commit([mark_current]) == "saved" and current_cases() == 1
  expect commit([withdraw, clear_all]) == "saved" and current_cases() == 0
}

test "a list can't become current without being traced" {
  set_up()
  expect commit([open_case]) == "saved"
  expect commit(["update trace_case set traced_edition = 99"]).contains("trace_is_never_ahead")
  expect commit(["update edition set number = 0"]).contains("edition_only_rises")
  expect commit([
    """
      insert into trace_case (tag, place_id, sources_from, infectious_from, found_at, traced_edition)
      select 'B', 1, now(), now(), now(), number from edition
      """,
  ]).contains("case_starts_untraced")
}

test "a visit can't be changed in any way that would leave its case current" {
  set_up()
  visit: Sql = """
    insert into visit (case_id, place_id, at, result, tags, recorded_by)
    values (1, 1, now(), 'infected', array['A'], 1)
    """
  withdrawal: Sql = "update visit set withdrawn_at = now(), withdrawn_by = 1"
  moved: Sql = "update visit set withdrawn_at = now(), withdrawn_by = 1, case_id = 2"
  restored: Sql = "update visit set withdrawn_at = null, withdrawn_by = null"
  rule = "visit_is_only_withdrawn"

  expect commit([open_case, open_case, visit]) == "saved"
  expect commit(["delete from visit"]).contains("visit_is_kept")
  expect commit(["update visit set tags = array['B']"]).contains(rule)
  expect commit([moved]).contains(rule)
  expect commit([withdrawal]) == "saved"
  expect commit([restored]).contains(rule)
}
