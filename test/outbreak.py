#!/usr/bin/env python3
"""Runs a large outbreak through two copies of the built server, which share a database.

Each sale takes 5,000 head from 20 properties, and sends them to 20 others, which sell at the next.
The reports are sent in a random order, several at once, after the case has been opened.
Then vets visit every property. Before all that, one is handed over while its seller is reporting.
"""
import os
import random
import time
import urllib.error
from concurrent.futures import ThreadPoolExecutor
from datetime import datetime, timedelta, timezone

from service import add_places, call, current_notices, open_case, running, send, traced, wait_until

SALES = int(os.environ.get("SALES", 8))
FARMS, MOB = 20, 250


def at(sale, hour):
    return datetime(2025, 1, 1, tzinfo=timezone.utc) + timedelta(days=2 * sale, hours=hour)


def tags(sale):
    """These are as long and as many as a report may have."""
    return [f"{sale * FARMS * MOB + n:032}" for n in range(FARMS * MOB)]


def reports_of(sale, yard, farms, unscanned=0):
    head = tags(sale)
    yield yard, "arrived", at(sale, 8), head
    yield yard, "left", at(sale, 16), head[: len(head) - unscanned]
    for n in range(FARMS):
        yield farms[sale * FARMS + n], "left", at(sale, 6), head[n * MOB : (n + 1) * MOB]
        yield farms[(sale + 1) * FARMS + n], "arrived", at(sale, 18), head[n::FARMS]


def check_outbreak():
    [yard] = add_places("saleyard", "saleyard", 1)
    farms = add_places("property", "farmer", FARMS * (SALES + 1))
    case = open_case("SICK", farms[0], at(0, 0), at(0, 0))

    reports = [report for sale in range(SALES) for report in reports_of(sale, yard, farms)]
    random.Random(1).shuffle(reports)
    started = time.monotonic()
    with ThreadPoolExecutor(6) as pool:
        list(pool.map(send, reports))
    print(f"reported in {time.monotonic() - started:.1f} s")
    [found] = traced([case])

    # Each buyer at the first sale gets some of the sick animal's own companions.
    urgencies = ["high", "medium"] + ["low"] * SALES
    expected = [(farms[0], "critical", at(0, 0), MOB + 1)]
    for n, farm in enumerate(farms[FARMS:]):
        sale = n // FARMS
        bought_and_bred = MOB if sale == SALES - 1 else 2 * MOB
        expected.append((farm, urgencies[sale], at(sale, 18), bought_and_bred))

    assert found["case"]["animals"] == SALES * FARMS * MOB + 1
    for wanted, got in zip(expected, found["properties"], strict=True):
        contact = datetime.fromisoformat(got["earliest_contact"])
        assert wanted == (got["place_id"], got["urgency"], contact, got["animals"]), (wanted, got)

    assert len(call(f"{case}/animals/{tags(SALES - 1)[0]}")["from_sick"]) == SALES
    assert len(call(f"{case}/animals?last_place_id={farms[-1]}")["items"]) == MOB
    [sick] = call(f"{case}/animals?last_place_id={farms[0]}")["items"]
    assert sick["tag"] == "SICK" and "left_at" not in sick, sick
    assert len(call(f"/places/{yard}/reports")["items"]) == min(2 * SALES, 50)
    return case, farms


def check_contacts(farms):
    """Each buyer's first tag was exposed on the first of that sale's vendors, before it was sold."""
    notices = current_notices(page_size=50)
    assert [notice["place_id"] for notice in notices] == farms[:1] + farms[FARMS:]
    assert "contact" not in notices[0]
    for n, notice in enumerate(notices[1:]):
        sale, contact = n // FARMS, notice["contact"]
        wanted = (at(sale - 1, 18) if sale else at(0, 0), "property", f"property {sale * FARMS}")
        got = (datetime.fromisoformat(contact["at"]), contact["kind"], contact["place"])
        assert wanted == got, (wanted, got)


def check_visits(case, farms):
    def visit(farm, head):
        when = at(SALES + 1, 0).isoformat()
        body = {"place_id": farm, "at": when, "result": "clear", "tags": head, "clear_before": when}
        return call(f"{case}/visits", body)["id"]

    def statuses():
        [found] = traced([case])
        return [(listed["place_id"], listed["status"]) for listed in found["properties"]]

    # Every chain goes through the first sale.
    everyone = statuses()
    first_sale = visit(farms[FARMS], tags(0))
    assert statuses() == [(farms[0], "due")]
    call(f"/visits/{first_sale}", method="DELETE")
    assert statuses() == everyone

    # The last sale's buyers have all their cattle tested. The rest have one tested that isn't traced.
    heads = [["UNTRACED"]] * (len(farms) - FARMS) + [tags(SALES - 1)[n::FARMS] for n in range(FARMS)]
    started = time.monotonic()
    with ThreadPoolExecutor(6) as pool:
        list(pool.map(visit, farms, heads))
    print(f"visited in {time.monotonic() - started:.1f} s")
    assert statuses() == everyone[:-FARMS]

    send((farms[0], "left", at(SALES, 0), ["SICK"]))
    assert statuses() == [(farms[0], "cleared")] + everyone[1:-FARMS]


def check_handover():
    """A seller who keeps reporting can't hold a handover off, or get a report in after it."""
    seller, buyer = (call("/accounts", {"name": name, "role": "farmer"})["id"] for name in "AB")
    token = call(f"/accounts/{seller}/token", {})["token"]
    body = {"kind": "property", "code": "sold", "name": "sold", "keeper_id": seller}
    place = "/places/%d" % call("/places", body)["id"]

    def count_reports():
        return len(call(f"{place}/reports?limit=50")["items"])

    def report_until_refused(mob):
        head = [f"M{mob}N{n}" for n in range(1000)]
        report = {"movement": "arrived", "at": at(0, 0).isoformat(), "tags": head}
        for sent in range(30):
            try:
                call(f"{place}/reports", report, token=token)
            except urllib.error.HTTPError as refusal:
                assert refusal.code == 404, refusal
                return sent
        raise AssertionError("the handover was held off")

    with ThreadPoolExecutor(6) as pool:
        accepted = pool.map(report_until_refused, range(6))
        wait_until(count_reports)
        call(f"{place}/keeper", {"keeper_id": buyer})
        inherited = count_reports()
        assert min(sum(accepted), 50) == inherited


if __name__ == "__main__":
    with running(copies=2):
        check_handover()
        case, farms = check_outbreak()
        check_contacts(farms)
        check_visits(case, farms)
