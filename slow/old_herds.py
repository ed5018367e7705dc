#!/usr/bin/env python3
"""test/old_herd.py with each other way for a report's animals to have a great deal of history."""
import sys
from pathlib import Path

sys.path.append(str(Path(__file__).parent.parent / "test"))
from old_herd import check_sale, load_history
from service import add_places, running

# Head, days, different histories, and whether every second night is in a yard.
HERDS = [
    (5000, 400, 1, False),  # the largest report
    (500, 1500, 500, False),  # no two animals alike
    (500, 1500, 500, True),
    (20, 15_000, 20, True),  # more reports than a lifetime has
]

with running():
    [yard] = add_places("saleyard", "saleyard", 1)
    farms = add_places("property", "farmer", 3 * len(HERDS))
    for n, (size, days, intakes, is_yarded) in enumerate(HERDS):
        dairy, block, buyer = farms[3 * n : 3 * n + 3]
        herd = [f"H{n}N{number}" for number in range(size)]
        load_history(herd, [dairy, yard if is_yarded else block], days, intakes)
        check_sale(herd, dairy, buyer)
