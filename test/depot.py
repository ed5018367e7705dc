#!/usr/bin/env python3
"""A depot holds each day's mob overnight, so that it meets the next, and all go to one feedlot.

That makes a chain of 729 links, each of which leads back to the same large herd.
"""
from concurrent.futures import ThreadPoolExecutor
from datetime import datetime, timedelta, timezone

from service import add_places, call, open_case, running, send, traced

DAYS = 730


def at(day, hour=0):
    return datetime(2025, 1, 1, tzinfo=timezone.utc) + timedelta(days=day, hours=hour)


def send_mobs(depot, feedlot, size):
    def send_mob(day):
        head = [f"D{day}N{n}" for n in range(size)]
        send((depot, "arrived", at(day, 8), head))
        send((depot, "left", at(day + 1, 10), head))
        send((feedlot, "arrived", at(day + 1, 14), head))

    with ThreadPoolExecutor(4) as pool:
        list(pool.map(send_mob, range(DAYS)))


def check_one_case():
    [depot], [feedlot] = add_places("saleyard", "saleyard", 1), add_places("property", "farmer", 1)
    send_mobs(depot, feedlot, 200)
    case = open_case("D0N0", feedlot, at(0), at(5))
    [found] = traced([case], seconds=30)

    [listed] = found["properties"]
    assert (listed["place_id"], listed["urgency"], listed["status"]) == (feedlot, "critical", "due")
    assert found["case"]["animals"] == listed["animals"] == 146_000
    assert datetime.fromisoformat(listed["earliest_contact"]) == at(1, 14)
    assert len(call(f"{case}/animals/D{DAYS - 1}N0")["from_sick"]) == DAYS - 1


if __name__ == "__main__":
    with running():
        check_one_case()
