#!/usr/bin/env python3
"""test/depot.py with 584,000 animals and two cases, which mustn't hold up a third for long."""
import sys
import time
from pathlib import Path

sys.path.append(str(Path(__file__).parent.parent / "test"))
from depot import at, send_mobs
from service import add_places, call, open_case, running, traced

with running():
    [depot] = add_places("saleyard", "saleyard", 1)
    feedlot, other = add_places("property", "farmer", 2)
    send_mobs(depot, feedlot, 800)
    cases = [open_case(tag, feedlot, at(0), at(5)) for tag in ["D0N0", "D0N1"]]
    time.sleep(2)
    cases.append(open_case("UNREPORTED", other, at(0), at(5)))

    totals = [found["case"]["animals"] for found in traced(cases, seconds=118)]
    assert totals == [584_000, 584_000, 1], totals
    notices = [(notice["place_id"], notice["urgency"]) for notice in call("/notices")["items"]]
    assert notices == [(feedlot, "critical"), (other, "critical")], notices
