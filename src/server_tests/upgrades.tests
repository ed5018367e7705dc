// Each test starts today's server on a database that an older build left.
import sql
import server/test_db
import /src/main { with_upgraded_server }
import ./helpers/replies { at_roma, chain, gone_from, listed_animals, notice_at, still_at, traced }
import ./helpers/rows { saved_stays }
import ./helpers/scenes { Site, clear_at, feb, june, officer, post_visit }

with main

// `migrations` is how many steps that commit's database.stet has. Each comment names the next step.
table Build              | commit: Str | migrations: Size {
  before_whole_stops     | "155db22"   | 18  // reported_stays
  before_one_admin_token | "93f7f87"   | 20  // admin_has_no_saved_token
  before_half_stops      | "1a5879d"   | 21  // last_place
  before_visits          | "546b1f6"   | 29  // create_visit
  before_contacts        | "b178b00"   | 34  // add_contact
}

fn upgrade_from(build: Build, rows: [Sql], scene: fn()) {
  with_upgraded_server(build.migrations, rows, scene)
}

// SICK's stay in the yard has a hole where MATE's is, and MATE's case is marked as current.
const rows_with_a_split_stay: List<Sql> = [
  """
    insert into place (kind, code, name, keeper_id)
    values ('saleyard', 'Y', 'Yard', 1), ('truck', 'T', 'Truck', 1), ('property', 'B', 'Buyer', 1)
    """,
  """
    do $$ begin
      insert into animal values ('SICK'), ('MATE');
      insert into report (place_id, movement, at, tags, reported_by) values
        (1, 'arrived', '2027-02-05 08:00Z', array['SICK'], 1),
        (1, 'left', '2027-02-05 16:00Z', array['SICK'], 1),
        (2, 'arrived', '2027-02-05 09:00Z', array['SICK'], 1),
        (2, 'left', '2027-02-05 12:00Z', array['SICK'], 1),
        (1, 'arrived', '2027-02-05 10:00Z', array['MATE'], 1),
        (3, 'arrived', '2027-02-05 11:00Z', array['MATE'], 1),
        (3, 'arrived', '2027-02-05 16:00Z', array['SICK'], 1);
      insert into mention select tags[1], id from report;
      insert into stay values
        ('SICK', 1, '2027-02-05 08:00Z', '2027-02-05 09:00Z'),
        ('SICK', 1, '2027-02-05 12:00Z', '2027-02-05 16:00Z'),
        ('SICK', 2, '2027-02-05 09:00Z', '2027-02-05 12:00Z'),
        ('SICK', 3, '2027-02-05 16:00Z', '9999-12-31 23:59:59Z'),
        ('MATE', 1, '2027-02-05 10:00Z', '2027-02-05 11:00Z'),
        ('MATE', 3, '2027-02-05 11:00Z', '9999-12-31 23:59:59Z');
    end $$
    """,
  """
    insert into trace_case (tag, place_id, sources_from, infectious_from, found_at)
    values ('MATE', 3, '2027-02-01 00:00Z', '2027-02-01 00:00Z', '2027-02-12 00:00Z')
    """,
  "update trace_case set traced_edition = (select number from edition)",
]

test "an upgrade joins the stays that other places' clocks had split, and revises open cases" {
  upgrade_from(:before_whole_stops, rows_with_a_split_stay, () => {
    expect chain(1, "SICK", "from_sick") == ["MATE SICK {feb(5, 10)}"]
  })
}

test "an upgrade ends a token that was issued to the first officer, and no other" {
  rows: List<Sql> = [
    "insert into account (name, role) values ('vet', 'officer')",
    "update account set token_hash = sha256(name::bytea)",
  ]

  upgrade_from(:before_one_admin_token, rows, () => {
    expect test_db.rows("select name from account where token_hash is not null") == [[some("vet")]]
  })
}

test "a report that was withdrawn before an upgrade has no withdrawn_by" {
  rows: List<Sql> = [
    "insert into place (kind, code, name, keeper_id) values ('property', 'P', 'Farm', 1)",
    """
      with added as (
        insert into report (place_id, movement, at, tags, reported_by, withdrawn_at)
        values (1, 'left', now(), array['A'], 1, now()) returning id)
      insert into mention select 'A', id from added
      """,
  ]

  upgrade_from(:before_half_stops, rows, () => {
    listed = officer().get("/places/1/reports")
    expect listed.int_at("items.0.reported_by") == 1
    expect listed.contains("withdrawn_at") and not listed.contains("withdrawn_by")
  })
}

// By the old rule, A is in the yard only until 00:00, and B is there for good.
const rows_with_half_stops: List<Sql> = [
  """
    insert into place (kind, code, name, keeper_id)
    values ('saleyard', 'Y', 'Yard', 1), ('property', 'B', 'Buyer', 1)
    """,
  """
    do $$ begin
      insert into animal values ('A'), ('B'), ('S');
      insert into report (place_id, movement, at, tags, reported_by) values
        (1, 'arrived', '2026-06-09 18:00Z', array['A'], 1),
        (2, 'arrived', '2026-06-10 00:00Z', array['A', 'B'], 1),
        (1, 'arrived', '2026-06-10 07:00Z', array['B'], 1),
        (1, 'arrived', '2026-06-10 08:00Z', array['S'], 1),
        (1, 'left', '2026-06-10 16:00Z', array['S'], 1);
      insert into mention select unnest(tags), id from report;
      insert into stay select tag, place_id, lower(span), upper(span) from reported_stays(array['A', 'B', 'S']);
    end $$
    """,
  """
    insert into trace_case (tag, place_id, sources_from, infectious_from, found_at)
    values ('S', 1, '2026-06-10 00:00Z', '2026-06-10 00:00Z', '2026-06-10 12:00Z')
    """,
  "update trace_case set traced_edition = (select number from edition)",
]

test "an upgrade gives saved reports the day and the week, and revises open cases" {
  upgrade_from(:before_half_stops, rows_with_half_stops, () => {
    (yard, buyer) = (Site { id: 1, keeper: officer() }, Site { id: 2, keeper: officer() })
    expect chain(1, "A", "from_sick") == ["S A {june(10, 8)}"]
    expect saved_stays().has("B 1 2026-06-10 2026-06-17")
    expect listed_animals(1, [yard, buyer])
      == [still_at("A", buyer), still_at("B", buyer), gone_from("S", yard, june(10, 16))]
  })
}

// An open case and a closed one, each with a current list that has only the farm.
const rows_with_saved_lists: List<Sql> = [
  "insert into place (kind, code, name, keeper_id) values ('property', 'P', 'Farm', 1)",
  """
    insert into trace_case (tag, place_id, sources_from, infectious_from, found_at, closed_at)
    select 'S', 1, '2026-06-10Z', '2026-06-10Z', '2026-06-13Z', closed_at
    from (values (null), (now())) as cases (closed_at)
    """,
  """
    insert into listing
    select id, 1, 0, 'critical', sources_from, sources_from, sources_from, 1, 1 from trace_case
    """,
  "update trace_case set traced_edition = (select number from edition), revision = 1, animals = 1",
]

test "a list that was saved before an upgrade is still current, with every property due" {
  upgrade_from(:before_visits, rows_with_saved_lists, () => {
    for id in [1, 2] {
      shown = officer().get("/cases/{id}")
      expect shown.json_at("case.is_current") == "true" and shown.int_at("case.revision") == 1
      expect shown.text_at("properties.0.status") == "due"
    }

    // Tracing it again finds the same list.
    farm = Site { id: 1, keeper: officer() }
    expect post_visit(1, clear_at(farm, ["Z"])).status() == 201
    expect traced(1).int_at("case.revision") == 1 and officer().get("/notices").contains("Farm")
  })
}

// A met S at Roma, and went to Buyer. Two cases on S have saved that, but only the first is
// current.
const rows_without_contacts: List<Sql> = [
  """
    insert into place (kind, code, name, keeper_id)
    values ('saleyard', 'R', 'Roma Saleyards', 1), ('property', 'B', 'Buyer', 1)
    """,
  """
    do $$ begin
      insert into animal values ('A');
      insert into report (place_id, movement, at, tags, reported_by) values
        (1, 'arrived', '2026-06-10 08:00Z', array['A'], 1),
        (1, 'left', '2026-06-10 16:00Z', array['A'], 1),
        (2, 'arrived', '2026-06-10 18:00Z', array['A'], 1);
      insert into mention select 'A', id from report;
      insert into stay values
        ('A', 1, '2026-06-10 08:00Z', '2026-06-10 16:00Z'),
        ('A', 2, '2026-06-10 18:00Z', '9999-12-31 23:59:59Z');
      insert into last_place values ('A', 2, null);
    end $$
    """,
  """
    insert into trace_case (tag, place_id, sources_from, infectious_from, found_at, revision, animals)
    select 'S', 1, '2026-06-10Z', '2026-06-10Z', '2026-06-10Z', 1, 2 from generate_series(1, 2)
    """,
  """
    insert into listing
    select id, 2, 0, 'high', '2026-06-10 18:00Z', '2026-06-10 18:00Z', null, 1, 1 from trace_case
    """,
  """
    insert into traced_animal (case_id, tag, exposed_at, exposed_by, exposed_place_id)
    select id, 'S', infectious_from, null, null from trace_case
    union all select id, 'A', '2026-06-10 08:00Z', 'S', 1 from trace_case
    """,
  "update trace_case set traced_edition = (select number from edition) where id = 1",
]

test "cases that were open before an upgrade get their contacts, and keep their revisions" {
  (kept, closed) = each((1, 2), (2, 1))
  upgrade_from(:before_contacts, rows_without_contacts, () => {
    expect officer().get("/cases/1").json_at("case.is_current") == "true"
    expect officer().post("/cases/{closed}/close", "").status() == 204
    expect notice_at(Site { id: 2, keeper: officer() }).contact == at_roma(june(10, 8))
    expect traced(kept).int_at("case.revision") == 1
  })
}
