#!/usr/bin/env python3
"""Times a new beekeeper's list of 25,000 placements, beside 300,000 that have been analyzed.

Every row is saved through the routes. It needs the same settings as largest.sh, autovacuum included.
"""
import datetime
import pathlib
import sys
import time

sys.path.insert(0, str(pathlib.Path(__file__).parent.parent / "test"))
from harness import add, analyze, at_once, join, read_list, serving


def supply(grower, names, contract_count, hive_count):
    """New beekeepers share out the hives and the contracts. Returns their tokens and placements."""
    today, week = datetime.date.today(), datetime.timedelta(7)
    keepers = [join(name, "beekeeper") for name in names]
    apiaries = [add(keeper, "/apiaries", {"name": "Ridge"})["id"] for keeper in keepers]
    contracts = [add(grower, "/contracts", {
        "crop": "Almonds", "starts_on": str(today - week), "ends_on": str(today + week),
        "hive_count": 100_000, "min_frames": 4, "bands": [{"min_frames": 4, "rate": 150}],
    })["id"] for _ in range(contract_count)]

    def place(i):
        keeper, apiary = keepers[i % len(names)], apiaries[i % len(names)]
        hive = add(keeper, f"/apiaries/{apiary}/hives", {"tag": f"hive {i}"}, i)["id"]
        path = f"/contracts/{contracts[i % contract_count]}/placements"
        return add(keeper, path, {"hive_id": hive}, i)

    return keepers, at_once("placements", hive_count, place)


with serving():
    gus, ida = join("Gus", "grower"), join("Ida", "inspector")
    supply(gus, ["Ann", "Bo", "Cy", "Di"], 16, 300_000)
    analyze("account, apiary, hive, contract, placement, inspection")

    [eve], placed = supply(gus, ["Eve"], 1, 25_000)
    at_once("inspections", 2_500, lambda i: add(
        ida, f"/placements/{placed[10 * i]['id']}/inspections", {"frames": 7}, i))

    for name, token in [("Gus", gus), ("Ida", ida), ("Eve", eve)] * 2:
        began = time.monotonic()
        pages = read_list(token, f"/contracts/{placed[0]['contract_id']}/placements")
        took = time.monotonic() - began
        print(f"{name} read {len(pages)} pages in {took:.1f} s", flush=True)
        assert [len(page) for page in pages] == [500] * 50
        assert sum(row["latest_frames"] == 7 for page in pages for row in page) == 2_500
        assert took < 5
