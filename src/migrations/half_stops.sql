-- A migration, so never edit it. This is NOTES.md's rule for stays and last places, as stays.stet
-- also has it, in place of the one in reported_stays.sql. If that changes, replace these functions
-- in a new step, or the new stays will be refused.

-- The span that each report gives. `traced` has a half-reported stop's day and week, and `reported`
-- doesn't.
create function spans_of_reports(wanted text[])
  returns table (tag text, place_id bigint, is_property boolean, reported tstzrange, traced tstzrange)
  language sql stable as $$
  -- The limits fix the order of the joins, so that no plan reads every report.
  with seen as (
    select mention.tag, report.place_id, report.at, report.movement = 'arrived' as is_arrival,
      place.kind = 'property' as is_property,
      case place.kind when 'property' then report.at + interval '24 hours' else report.at end as late_at
    from mention,
      lateral (select * from report where id = mention.report_id limit 1) as report,
      lateral (select * from place where id = report.place_id limit 1) as place
    where mention.tag = any(wanted) and report.withdrawn_at is null
  ), neighbours as (
    select *,
      first_value(at) over next_here as next_here,
      last_value(at) over last_here as last_here,
      case when is_arrival then bool_or(not is_arrival) over next_here
        else bool_or(is_arrival) over last_here end is true as has_other_end,
      min(at) over a_day_after as next_anywhere,
      min(late_at) over a_day_after as next_anywhere_late,
      min(at) filter (where is_arrival) over any_after as next_arrival,
      min(late_at) filter (where is_arrival) over any_after as next_arrival_late,
      max(at) over a_day_before as last_anywhere,
      max(at) filter (where not is_arrival) over any_before as last_departure
    from seen
    window here as (partition by tag, place_id order by at),
      next_here as (here groups between 1 following and 1 following),
      last_here as (here groups between 1 preceding and 1 preceding),
      -- Each of these frames only grows, so a long history takes one pass.
      backward as (partition by tag order by at desc),
      a_day_after as (backward range between unbounded preceding and '24:00:00.000001' preceding),
      any_after as (backward groups between unbounded preceding and 1 preceding),
      forward as (partition by tag order by at),
      a_day_before as (forward range between unbounded preceding and '24:00:00.000001' preceding),
      any_before as (forward groups between unbounded preceding and 1 preceding)
  ), stops as (
    select *,
      not is_property and not (has_other_end and interval '168 hours'
        >= case when is_arrival then next_here - at else at - last_here end) as is_half,
      case when not is_property and not has_other_end then interval '168 hours' end as longest
    from neighbours
  ), ends as (
    select *,
      least(next_here, next_anywhere, case when is_half then next_arrival end,
        '9999-12-31 23:59:59Z') as ends_at,
      greatest(last_here, last_anywhere, case when is_half then last_departure end,
        '1970-01-01 00:00:00Z') as starts_at
    from stops
  )
  select tag, place_id, is_property,
    case when is_arrival then tstzrange(at, ends_at, '[]') else tstzrange(starts_at, at, '[]') end,
    case
      when not is_arrival then tstzrange(greatest(starts_at, at - longest), at, '[]')
      when is_half then
        tstzrange(at, least(next_here, next_anywhere_late, next_arrival_late, at + longest), '[]')
      else tstzrange(at, ends_at, '[]') end
  from ends
$$;

drop function reported_stays;

create or replace function stays_match_reports(wanted text[]) returns boolean
  language plpgsql stable as $$
begin
  return not exists (
    with given as (
      select tag, place_id, is_property, range_agg(reported) as reported, range_agg(traced) as traced
      from spans_of_reports(wanted) group by tag, place_id, is_property
    )
    select from (
      select tag, place_id, unnest(traced) as span from given
      union all
      select tag, place_id, tstzrange(starts_at, ends_at, '[]') from stay where tag = any(wanted)
    ) as stays
    group by tag, place_id, span having count(*) <> 2
    union all
    select from (
      (select distinct on (tag) tag, place_id, nullif(upper(span), '9999-12-31 23:59:59Z') as left_at
        from given, unnest(reported) as span
        order by tag, upper(span) desc,
          (upper(span) = '9999-12-31 23:59:59Z' and is_property) desc, lower(span) desc, place_id)
      union all
      select tag, place_id, left_at from last_place where tag = any(wanted)
    ) as last_places
    group by tag, place_id, left_at having count(*) <> 2);
end $$;
