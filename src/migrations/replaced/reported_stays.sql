-- A migration, so never edit it. This is NOTES.md's rule for stays, as stays.stet also has it, in
-- place of the one in check_register.sql. If that changes, replace this function in a new step, or
-- the new stays will be refused.
create function reported_stays(wanted text[])
  returns table (tag text, place_id bigint, span tstzrange) language sql stable as $$
  -- The limits fix the order of the joins, so that no plan reads every report.
  with seen as (
    select mention.tag, report.place_id, report.movement, report.at, place.kind
    from mention,
      lateral (select * from report where id = mention.report_id limit 1) as report,
      lateral (select * from place where id = report.place_id limit 1) as place
    where mention.tag = any(wanted) and report.withdrawn_at is null
  ), spans as (
    select tag, place_id, case movement
      when 'arrived' then tstzrange(at, least(
        first_value(at) over next_here,
        first_value(at) over (anywhere range between '24:00:00.000001' following and unbounded following),
        case when kind <> 'property' and (bool_or(movement = 'left') over next_here
            and first_value(at) over next_here <= at + interval '168 hours') is not true then
          first_value(at) over (alike groups between 1 following and 1 following) end,
        '9999-12-31 23:59:59Z'), '[]')
      else tstzrange(greatest(
        last_value(at) over last_here,
        last_value(at) over (anywhere range between unbounded preceding and '24:00:00.000001' preceding),
        case when kind <> 'property' and (bool_or(movement = 'arrived') over last_here
            and last_value(at) over last_here >= at - interval '168 hours') is not true then
          last_value(at) over (alike groups between 1 preceding and 1 preceding) end,
        '1970-01-01 00:00:00Z'), at, '[]')
      end as span
    from seen
    window here as (partition by tag, place_id order by at),
      next_here as (here groups between 1 following and 1 following),
      last_here as (here groups between 1 preceding and 1 preceding),
      anywhere as (partition by tag order by at),
      alike as (partition by tag, movement order by at)
  )
  select tag, place_id, unnest(range_agg(span)) from spans group by tag, place_id
$$;

create or replace function stays_match_reports(wanted text[]) returns boolean
  language plpgsql stable as $$
begin
  return not exists (
    select from (
      select tag, place_id, span from reported_stays(wanted)
      union all
      select tag, place_id, tstzrange(starts_at, ends_at, '[]') from stay where tag = any(wanted)
    ) as given_and_saved
    group by tag, place_id, span having count(*) <> 2);
end $$;
