#!/usr/bin/env python3
"""Upgrades a database from before notices had a contact, straight after its first large trace.

Postgres has no statistics on the traced animals by then, and the upgrade mustn't depend on them.
SALES=60 makes that 300,001 animals.
"""
import os
import time

from outbreak import FARMS, MOB, at, reports_of
from service import add_places, current_notices, open_case, running, send, sql, traced

SALES = int(os.environ.get("SALES", 20))


def trace_sales():
    [yard] = add_places("saleyard", "saleyard", 1)
    farms = add_places("property", "farmer", FARMS * (SALES + 1))
    for sale in range(SALES):
        for report in reports_of(sale, yard, farms, unscanned=100):
            send(report)

    sql("analyze report, mention, stay")
    [found] = traced([open_case("SICK", farms[0], at(0, 0), at(0, 0))])
    assert found["case"]["animals"] == SALES * FARMS * MOB + 1


def check_notices():
    notices = current_notices(page_size=1000)
    assert ["contact" in notice for notice in notices] == [False] + [True] * SALES * FARMS


def check_upgrade():
    # This leaves the database as that older build would have.
    sql("""
        alter table listing drop column contact_at, drop column contact_place_id;
        delete from st_step where name like '%contact%'""")

    started = time.monotonic()
    with running(seconds_to_start=SALES):
        print(f"upgraded in {time.monotonic() - started:.1f} s")
        check_notices()


if __name__ == "__main__":
    with running():
        sql("""
            alter table listing set (autovacuum_enabled = false);
            alter table traced_animal set (autovacuum_enabled = false)""")
        trace_sales()

    check_upgrade()

    # With these, the statistics are fresh, but say that any case is small.
    sql("""
        with closed as (
          insert into trace_case (tag, place_id, sources_from, infectious_from, found_at, closed_at)
          select 'OLD1', 2, now(), now(), now(), now() from generate_series(1, 3000) returning id
        ), listed as (insert into listing select id, 2, 0, 'critical', now(), now(), null, 20, 1 from closed)
        insert into traced_animal (case_id, tag) select id, 'OLD' || n from closed, generate_series(1, 20) n;
        analyze trace_case, listing, traced_animal""")
    check_upgrade()
