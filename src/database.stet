// The tables, and the rules that the database checks before each commit.
import sql
import server/db
import server/db_rules
import server/idempotency_sql
import server/jobs_sql

// ## The check that stays match reports
// Before each commit, the trigger function `check_register` calls `stays_match_reports`, which has
// the database's own copy of the rule for stays. Each of the next four files defines that function,
// in place of the one before. They can't be edited, not even their comments, so each still reads as
// it did when it shipped. The one in force is in half_stops.sql.

// Its table and triggers, which note what a commit changes, are still in force. Its
// `check_register` and `stays_match_reports` aren't.
const check_register: Sql = embed "migrations/partly_replaced/check_register.sql"

// None of this is still in force.
const reported_stays: Sql = embed "migrations/replaced/reported_stays.sql"

// Its table, its triggers and its `check_register` are still in force. Its `stays_match_reports`
// isn't.
const last_place: Sql = embed "migrations/partly_replaced/last_place.sql"

// All of this is in force.
const half_stops: Sql = embed "migrations/half_stops.sql"

// ## The migrations

pub const fill_contacts: Sql = embed "migrations/fill_contacts.sql"

pub type Migrations {}

// At startup the server runs any of these that it hasn't run before. To change a table, add a step
// at the end, and never edit one that has run.
pub Migrations is db.Schema {
  steps = [
    db.app_id("14755b26aa2cf6d3"),
    idempotency_sql.create_table,
    db.step(
      "create_account",
      """
        create table account (
          id bigserial primary key,
          name text not null,
          role text not null,
          token_hash bytea unique);
        insert into account (name, role) values ('admin', 'officer')
        """,
    ),
    db.step(
      "create_place",
      """
        create table place (
          id bigserial primary key,
          kind text not null,
          code text not null unique,
          name text not null,
          keeper_id bigint not null references account);
        create index place_by_keeper on place (keeper_id, id)
        """,
    ),
    db.step(
      "create_report",
      """
        create table report (
          id bigserial primary key,
          place_id bigint not null references place,
          movement text not null,
          at timestamptz not null,
          tags text[] not null,
          reported_by bigint not null references account,
          reported_at timestamptz not null default now(),
          withdrawn_at timestamptz);
        create index report_by_place on report (place_id, id)
        """,
    ),
    // All of this is worked out from the reports.
    db.step(
      "create_register",
      """
        create table animal (tag text collate "C" primary key);
        create table mention (
          tag text collate "C",
          report_id bigint references report,
          primary key (tag, report_id));
        create table stay (
          tag text collate "C",
          place_id bigint,
          starts_at timestamptz,
          ends_at timestamptz not null check (starts_at <= ends_at),
          primary key (tag, place_id, starts_at));
        create index stay_by_place on stay (place_id, ends_at, starts_at)
        """,
    ),
    jobs_sql.create_calls_table,
    // The edition's one row counts the changes to the register.
    db.step(
      "create_case",
      """
        create table edition (number bigint not null);
        insert into edition values (1);
        create table trace_case (
          id bigserial primary key,
          tag text not null,
          place_id bigint not null references place,
          sources_from timestamptz not null,
          infectious_from timestamptz not null,
          found_at timestamptz not null,
          closed_at timestamptz,
          revision bigint not null default 0,
          traced_edition bigint not null default 0,
          traced_at timestamptz,
          animals bigint not null default 0);
        create index open_case on trace_case (id) where closed_at is null;
        create table listing (
          case_id bigint references trace_case,
          place_id bigint references place,
          rank bigint not null,
          urgency text not null,
          earliest_contact timestamptz not null,
          exposed_from timestamptz,
          source_from timestamptz,
          animals bigint not null,
          added_in_revision bigint not null,
          primary key (case_id, place_id));
        create index listing_by_place on listing (place_id, case_id)
        """,
    ),
    db.step(
      "create_traced_animal",
      """
        create table traced_animal (
          case_id bigint,
          tag text collate "C",
          exposed_at timestamptz,
          exposed_by text,
          exposed_place_id bigint,
          source_at timestamptz,
          source_to text,
          source_place_id bigint,
          constraint counted_once primary key (case_id, tag))
        """,
    ),
    db.step("check_register", check_register),
    // That check doesn't look for these kinds of change, so they're refused.
    db_rules.on_update("stay_is_only_replaced", "stay", "false"),
    db_rules.on_update("mention_is_final", "mention", "false"),
    db_rules.on_delete("mention_is_kept", "mention", "false"),
    db_rules.on_update(
      "place_keeps_kind_and_keeper",
      "place",
      "new.kind = old.kind and new.keeper_id = old.keeper_id",
    ),
    db_rules.on_update("report_keeps_its_tags", "report", "new.tags = old.tags"),
    // With these, a list is current only if it was saved since the last report was committed.
    db_rules.on_update("edition_only_rises", "edition", "new.number > old.number"),
    db_rules.on_insert("case_starts_untraced", "trace_case", "new.traced_edition = 0"),
    db_rules.on_update(
      "trace_is_never_ahead",
      "trace_case",
      "new.traced_edition <= (select number from edition)",
    ),
    // An older build would work out some stays by the old rule, and have those reports refused.
    db.step("reported_stays", reported_stays).block_rollback(),
    // Only an animal that has two stays within a week at one truck or yard can have had one split.
    // It's locked as in `register.revise`. The commit has every open case traced again.
    db.step(
      "join_split_stays",
      """
        do $$
        declare
          tags text[] := array(
            select tag from animal where tag in (
              select tag from stay as earlier
              join stay as later using (tag, place_id)
              join place on place.id = place_id
              where kind <> 'property'
                and later.starts_at > earlier.ends_at
                and later.starts_at <= earlier.ends_at + interval '168 hours')
            order by tag for update);
        begin
          delete from stay where tag = any(tags);
          insert into stay select tag, place_id, lower(span), upper(span) from reported_stays(tags);
        end $$
        """,
    ),
    // The first officer's only token is ADMIN_TOKEN, so changing that ends all of its access.
    db.step(
      "admin_has_no_saved_token",
      """
        update account set token_hash = null where id = 1;
        alter table account add constraint admin_has_no_saved_token
          check (id <> 1 or token_hash is null)
        """,
    ),
    // An older build wouldn't save last places, and would have its reports refused.
    db.step("last_place", last_place).block_rollback(),
    db_rules.on_update("last_place_is_only_replaced", "last_place", "false"),
    db.step("half_stops", half_stops).block_rollback(),
    // The animals whose stays change are locked as in `register.revise`. The edition rises even if
    // there are none, since a sick animal's stays in its own case aren't saved.
    db.step(
      "revise_half_stops",
      """
        do $$
        declare
          tags text[];
        begin
          for tags in
            select array_agg(tag) from (select tag, row_number() over (order by tag) as n from animal) numbered
            group by n / 1000 order by n / 1000
          loop
            tags := array(
              select tag from animal
              where tag in (select tag from spans_of_reports(tags) where traced <> reported)
              order by tag for update);
            delete from stay where tag = any(tags);
            insert into stay select tag, place_id, lower(span), upper(span) from (
              select tag, place_id, unnest(range_agg(traced)) as span
              from spans_of_reports(tags) group by tag, place_id) revised;
          end loop;
          update edition set number = number + 1;
        end $$
        """,
    ),
    // An older build wouldn't say who withdraws a report, and would have that refused.
    db.step(
      "add_withdrawn_by",
      "alter table report add column withdrawn_by bigint references account",
    ).block_rollback(),
    db_rules.on_update(
      "maker_or_officer_withdraws",
      "report",
      """
        new.withdrawn_at is null or new.withdrawn_by = old.reported_by
          or exists (select 1 from account where id = new.withdrawn_by and role = 'officer')
        """,
    ),
    // A place can now be handed over.
    db_rules.on_update("place_keeps_kind", "place", "new.kind = old.kind"),
    db_rules.drop("place_keeps_kind_and_keeper"),
    db.step(
      "create_visit",
      """
        create table visit (
          id bigserial primary key,
          case_id bigint not null references trace_case,
          place_id bigint not null references place,
          at timestamptz not null,
          result text not null,
          tags text[] not null,
          clear_before timestamptz check (clear_before <= at),
          recorded_by bigint not null references account,
          withdrawn_at timestamptz,
          withdrawn_by bigint references account,
          check ((result = 'clear') = (clear_before is not null)),
          check ((withdrawn_at is null) = (withdrawn_by is null)));
        create index visit_by_case on visit (case_id, id) include (withdrawn_at)
        """,
    ),
    // `traced_changes` rises with each trace that's saved, whichever edition called for it. An
    // older build would save a list without its visits, and leave it marked as having them.
    db.step(
      "add_traced_visit_edition",
      """
        alter table trace_case add column traced_visit_edition bigint not null default 0;
        alter table trace_case add column traced_changes bigint not null
          generated always as (traced_edition + traced_visit_edition) stored
        """,
    ).block_rollback(),
    // With these, every change to a case's visits raises its edition in `access.progress`.
    db_rules.on_delete("visit_is_kept", "visit", "false"),
    db_rules.on_update(
      "visit_is_only_withdrawn",
      "visit",
      """
        old.withdrawn_at is null and new.withdrawn_at is not null and new.case_id = old.case_id
        """,
    ),
    db.step("add_status", "alter table listing add column status text not null default 'due'"),
    // An older build would save a list without its contacts, and leave it marked as current.
    db.step(
      "add_contact",
      """
        alter table listing
          add column contact_at timestamptz,
          add column contact_place_id bigint references place,
          add check ((contact_at is null) = (contact_place_id is null))
        """,
    ).block_rollback(),
    // Some databases have had a step named `fill_contacts` here, so don't use that name again.
    db.step("fill_missing_contacts", fill_contacts).ignorable(),
    // The check knows a mob by comparing its animals' lists of stays. A bitmap scan gives those in
    // their order on disk, which differs between animals, so each would be checked by itself.
    db.step("check_in_index_order", "alter function check_register set enable_bitmapscan = off")
      .ignorable(),
  ]
}
