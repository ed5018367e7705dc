#!/usr/bin/env python3
"""A herd that has moved every day for years is sold, and then that report is withdrawn."""
import time
from datetime import datetime, timezone

from service import add_places, call, open_case, running, send, sql, traced


def in_2023(month, day):
    return datetime(2023, month, day, tzinfo=timezone.utc)


def load_history(head, places, days, intakes=1):
    """Each day up to 2023-04-14, the herd leaves one of these places at 06:00, and is at the next at
    08:00. It ends at the first. Its animals joined it over the first `intakes` days, which gives it
    that many different histories. The database checks these rows against each other as usual."""
    sql(f"""
        create temporary table leg as
        select n, (array{places})[({days} - n) % {len(places)} + 1] as place_id,
          case when n > 0 then day + interval '8 hours' end as came,
          case when n < {days} then day + interval '30 hours' end as went
        from generate_series(0, {days}) as n,
          lateral (select timestamptz '2023-04-14Z' - interval '24 hours' * ({days} - n) as day) as days;
        create temporary table member as
        select tag, n % {intakes} as first_leg from unnest(array{head}) with ordinality as head (tag, n);

        insert into animal select tag from member;
        with added as (
          insert into report (place_id, movement, at, tags, reported_by)
          select place_id, movement, at, array(select tag from member where first_leg <= n), 1
          from leg, lateral (values ('arrived', came), ('left', went)) as ends (movement, at)
          where at is not null order by at returning id, tags)
        insert into mention select unnest(tags), id from added;
        insert into stay
        select tag, place_id, coalesce(came, 'epoch'), coalesce(went, '9999-12-31 23:59:59Z')
        from leg join member on first_leg <= n order by n;
        insert into last_place select tag, {places[0]}, null from member""")


def check_sale(head, dairy, buyer):
    def counts():
        [found] = traced([case])
        assert all(listed["urgency"] == "critical" for listed in found["properties"])
        return [(listed["place_id"], listed["animals"]) for listed in found["properties"]]

    started = time.monotonic()
    report = send((buyer, "arrived", in_2023(5, 1), head))
    print(f"reported {len(head)} head in {time.monotonic() - started:.1f} s")

    case = open_case(head[0], buyer, in_2023(4, 20), in_2023(5, 2))
    assert counts() == [(dairy, len(head)), (buyer, len(head))]
    call(f"/reports/{report}", method="DELETE")
    assert counts() == [(dairy, len(head)), (buyer, 1)]
    call(f"{case}/close", {})


if __name__ == "__main__":
    with running():
        dairy, block, buyer = add_places("property", "farmer", 3)
        herd = [f"H{n}" for n in range(500)]
        load_history(herd, [dairy, block], days=1200)
        check_sale(herd, dairy, buyer)
