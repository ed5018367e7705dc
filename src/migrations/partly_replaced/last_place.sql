-- A migration, so never edit it. This saves where each animal was last, and adds that to the check
-- in check_register.sql.

-- A report that was committed meanwhile would be missed.
lock table report in share mode;

create table last_place (
  tag text collate "C" primary key,
  place_id bigint not null,
  left_at timestamptz);

insert into last_place
select distinct on (tag) tag, place_id, nullif(ends_at, '9999-12-31 23:59:59Z')
from stay join place on place.id = place_id
order by tag, ends_at desc, (ends_at = '9999-12-31 23:59:59Z' and kind = 'property') desc,
  starts_at desc, place_id;

create trigger note_added after insert on last_place referencing new table as changed
  for each statement execute function note_animals();
create trigger note_removed after delete on last_place referencing old table as changed
  for each statement execute function note_animals();

create or replace function stays_match_reports(wanted text[]) returns boolean
  language plpgsql stable as $$
begin
  return not exists (
    with given as (select * from reported_stays(wanted))
    select from (
      select tag, place_id, span from given
      union all
      select tag, place_id, tstzrange(starts_at, ends_at, '[]') from stay where tag = any(wanted)
    ) as stays
    group by tag, place_id, span having count(*) <> 2
    union all
    select from (
      (select distinct on (tag) tag, place_id, nullif(upper(span), '9999-12-31 23:59:59Z') as left_at
        from given join place on place.id = place_id
        order by tag, upper(span) desc,
          (upper(span) = '9999-12-31 23:59:59Z' and kind = 'property') desc, lower(span) desc, place_id)
      union all
      select tag, place_id, left_at from last_place where tag = any(wanted)
    ) as last_places
    group by tag, place_id, left_at having count(*) <> 2);
end $$;

-- This is as in check_register.sql, but for `last_seen`.
create or replace function check_register() returns trigger language plpgsql
  set enable_seqscan = off set jit = off set max_parallel_workers_per_gather = 0
  set plan_cache_mode = force_generic_plan as $$
declare
  samples text[];
begin
  -- This is called for each noted change, and the first call checks them all.
  if not exists (select from unchecked_change where made_in = new.made_in) then return null; end if;

  -- Animals that have the same reports, stays and last place need only one check between them.
  with changes as (
    delete from unchecked_change where made_in = new.made_in returning report_id, tags
  ), animals as (
    select tag, array_remove(array_agg(report_id), null) as reported_in,
      array(select report_id from mention where mention.tag = noted.tag) as mentioned_in,
      array(select (place_id, starts_at, ends_at) from stay where stay.tag = noted.tag) as stays,
      array(select (place_id, left_at) from last_place where last_place.tag = noted.tag) as last_seen
    from (select report_id, unnest(tags) collate "C" as tag from changes) as noted group by tag
  ), mobs as (
    select min(tag) as tag, reported_in <@ mentioned_in as is_mentioned
    from animals group by reported_in, mentioned_in, stays, last_seen
  )
  select array_agg(tag) into samples from mobs having bool_and(is_mentioned);

  if samples is null or not stays_match_reports(samples) then
    raise check_violation using constraint = 'stays_match_reports',
      message = 'the stays would not match the reports';
  end if;

  -- This row stays locked until the commit, so editions are committed in order.
  update edition set number = number + 1;
  return null;
end $$;
