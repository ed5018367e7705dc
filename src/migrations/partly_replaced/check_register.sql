-- A migration, so never edit it. Before any commit that changes reports or stays, this checks that
-- those animals' stays are just what their reports give, and then raises the edition.
--
-- db_rules could say the same, but it checks a row at a time, and made large reports ten times as
-- slow. Here each statement notes its animals, and one query checks them all.

-- No row outlives its transaction.
create unlogged table unchecked_change (
  made_in xid8 not null default pg_current_xact_id(),
  report_id bigint,
  tags text[] not null);
alter table unchecked_change alter tags set storage external;
create index unchecked_change_by_transaction on unchecked_change (made_in);

create function note_report() returns trigger language plpgsql as $$
begin
  insert into unchecked_change (report_id, tags) values (new.id, new.tags);
  return null;
end $$;

create function note_animals() returns trigger language plpgsql as $$
begin
  insert into unchecked_change (tags) select array_agg(distinct tag) from changed having count(*) > 0;
  return null;
end $$;

create trigger note_report after insert or update on report
  for each row execute function note_report();
create trigger note_added after insert on stay referencing new table as changed
  for each statement execute function note_animals();
create trigger note_removed after delete on stay referencing old table as changed
  for each statement execute function note_animals();

-- NOTES.md's rule for stays, as stays.stet also has it. If that changes, replace this function in a
-- new step, or the new stays will be refused.
create function stays_match_reports(wanted text[]) returns boolean language plpgsql stable as $$
begin
  return not exists (
    -- The limits fix the order of the joins, so that no plan reads every report.
    with seen as (
      select mention.tag, report.place_id, report.movement, report.at, place.kind
      from mention,
        lateral (select * from report where id = mention.report_id limit 1) as report,
        lateral (select * from place where id = report.place_id limit 1) as place
      where mention.tag = any(wanted) and report.withdrawn_at is null
    ), spans as (
      select tag, place_id, case movement
        when 'arrived' then tstzrange(at, least(
          first_value(at) over (here groups between 1 following and 1 following),
          first_value(at) over (anywhere range between '24:00:00.000001' following and unbounded following),
          case when kind <> 'property' then
            first_value(at) over (alike groups between 1 following and 1 following) end,
          '9999-12-31 23:59:59Z'), '[]')
        else tstzrange(greatest(
          last_value(at) over (here groups between 1 preceding and 1 preceding),
          last_value(at) over (anywhere range between unbounded preceding and '24:00:00.000001' preceding),
          case when kind <> 'property' then
            last_value(at) over (alike groups between 1 preceding and 1 preceding) end,
          '1970-01-01 00:00:00Z'), at, '[]')
        end as span
      from seen
      window here as (partition by tag, place_id order by at),
        anywhere as (partition by tag order by at),
        alike as (partition by tag, movement order by at)
    )
    select from (
      select tag, place_id, unnest(range_agg(span)) as span from spans group by tag, place_id
      union all
      select tag, place_id, tstzrange(starts_at, ends_at, '[]') from stay where tag = any(wanted)
    ) as given_and_saved
    group by tag, place_id, span having count(*) <> 2);
end $$;

-- A connection keeps its plans, so those made while the tables are small have to use the indexes.
-- Compiling one, or starting workers for it, would take far longer than checking a small report.
create function check_register() returns trigger language plpgsql
  set enable_seqscan = off set jit = off set max_parallel_workers_per_gather = 0
  set plan_cache_mode = force_generic_plan as $$
declare
  samples text[];
begin
  -- This is called for each noted change, and the first call checks them all.
  if not exists (select from unchecked_change where made_in = new.made_in) then return null; end if;

  -- Animals that have the same reports and the same stays need only one check between them.
  with changes as (
    delete from unchecked_change where made_in = new.made_in returning report_id, tags
  ), animals as (
    select tag, array_remove(array_agg(report_id), null) as reported_in,
      array(select report_id from mention where mention.tag = noted.tag) as mentioned_in,
      array(select (place_id, starts_at, ends_at) from stay where stay.tag = noted.tag) as stays
    from (select report_id, unnest(tags) collate "C" as tag from changes) as noted group by tag
  ), mobs as (
    select min(tag) as tag, reported_in <@ mentioned_in as is_mentioned
    from animals group by reported_in, mentioned_in, stays
  )
  select array_agg(tag) into samples from mobs having bool_and(is_mentioned);

  if samples is null or not stays_match_reports(samples) then
    raise check_violation using constraint = 'stays_match_reports',
      message = 'the stays would not match the reports';
  end if;

  -- This row stays locked until the commit, so editions are committed in order.
  update edition set number = number + 1;
  return null;
end $$;

create constraint trigger check_register after insert on unchecked_change
  deferrable initially deferred for each row execute function check_register();
