#!/usr/bin/env python3
"""Runs a season on two copies of the built server that share a database, with requests that race.

A tenth of the placements are cancelled and made again. Then every hive is found weak and replaced,
and the replacements each have an inspection voided, and are moved to another apiary.
A second contract is then filled under a booking, while a stranger tries for its slots.
The argument is the contract's hive count. PROGRAM, PORT and an empty DATABASE_URL have to be set.
"""
import datetime
import statistics
import sys
import time

from harness import accepted, add, at_once, call, get, join, serving

HIVES = int(sys.argv[1]) if len(sys.argv) > 1 else 300


def season():
    keeper, inspector = join("🐝" * 200, "beekeeper"), join("Ida", "inspector")
    grower = join("Gus", "grower")
    today, week = datetime.date.today(), datetime.timedelta(7)
    contract = add(grower, "/contracts", {
        "crop": "Almonds", "starts_on": str(today - week), "ends_on": str(today + week),
        "hive_count": HIVES, "min_frames": 4,
        "bands": [{"min_frames": frames, "rate": frames * 10_000} for frames in range(101)],
    })["id"]
    apiary = add(keeper, "/apiaries", {"name": "Ridge"})["id"]
    hives = at_once("hives", 2 * HIVES + 20, lambda i: add(
        keeper, f"/apiaries/{apiary}/hives", {"tag": f"hive {i}"}, i)["id"])

    # Twenty hives too many arrive.
    placed = accepted(at_once("placements", HIVES + 20, lambda i: call(
        keeper, "POST", f"/contracts/{contract}/placements", {"hive_id": hives[i]}, i,
    )), "contract_full")
    assert sorted(placement["slot"] for placement in placed) == list(range(1, HIVES + 1))

    # Each cancellation is sent to both copies, and its hive then comes back.
    mistakes = placed[::10]
    cancelled = accepted(at_once("cancellations", 2 * len(mistakes), lambda i: call(
        keeper, "POST", f"/placements/{mistakes[i // 2]['id']}/cancel", None, i,
    )), "already_cancelled", success=200)
    assert len(cancelled) == len(mistakes)
    uncancelled = HIVES - len(mistakes)
    assert get(grower, f"/contracts/{contract}")["hives_placed"] == uncancelled
    assert get(grower, "/owed")["items"][0]["contracts"][0]["hives"] == uncancelled

    placed[::10] = at_once("placements in freed slots", len(mistakes), lambda i: add(
        keeper, f"/contracts/{contract}/placements", {"hive_id": mistakes[i]["hive_id"]}, i))
    assert sorted(placement["slot"] for placement in placed) == list(range(1, HIVES + 1))

    def inspect(placements, frames):
        return at_once("inspections", HIVES, lambda i: add(
            inspector, f"/placements/{placements[i]['id']}/inspections", {"frames": frames}, i))

    inspect(placed, 3)

    # Each replacement is sent to both copies.
    replacements = accepted(at_once("replacements", 2 * HIVES, lambda i: call(
        keeper, "POST", f"/placements/{placed[i // 2]['id']}/replacement",
        {"hive_id": hives[HIVES + 20 + i // 2]}, i,
    )), "already_replaced")
    assert len(replacements) == HIVES
    assert get(grower, "/owed")["items"][0]["amount"] == 30_000 * HIVES

    latest = inspect(replacements, 100)
    [owed] = get(grower, "/owed")["items"]
    assert owed["amount"] == 1_000_000 * HIVES
    shown = owed["contracts"][0]["inspections"]
    assert sorted(shown, key=lambda row: row["id"]) == sorted(latest, key=lambda row: row["id"])

    # Each replacement is then misjudged, and each void of that is sent to both copies.
    misjudged = inspect(replacements, 0)
    voided = accepted(at_once("voids", 2 * HIVES, lambda i: call(
        inspector, "POST", f"/inspections/{misjudged[i // 2]['id']}/void", None, i,
    )), "already_voided", success=200)
    assert len(voided) == HIVES
    assert get(grower, "/owed")["items"] == [owed]

    # Every tenth move is sent to both copies.
    creek = add(keeper, "/apiaries", {"name": "Creek"})["id"]
    moving = sorted(placement["hive_id"] for placement in replacements + replacements[::10])
    moved = at_once("moves", len(moving), lambda i: call(
        keeper, "POST", f"/hives/{moving[i]}/move", {"apiary_id": creek}, i))
    assert all((status, hive.get("apiary_id")) == (200, creek) for status, hive in moved)
    listed = get(keeper, f"/apiaries/{creek}/hives")["items"]
    assert [hive["id"] for hive in listed] == sorted(set(moving))[:500]
    assert get(grower, "/owed")["items"] == [owed]

    for token in [keeper, grower, inspector]:
        page = get(token, f"/contracts/{contract}/placements")
        assert len(page["items"]) == min(500, 2 * HIVES + len(mistakes))
        assert all(placement["apiary_id"] == apiary for placement in page["items"])
        assert len(get(token, f"/placements/{placed[0]['id']}/inspections")["items"]) == 1
    assert len(get(keeper, f"/apiaries/{apiary}/hives")["items"]) == min(500, len(hives) - HIVES)
    assert get(grower, f"/contracts/{contract}")["hives_placed"] == HIVES


def booked_season():
    keeper, stranger = join("Ann", "beekeeper"), join("Bo", "beekeeper")
    grower = join("Gil", "grower")
    today, week = datetime.date.today(), datetime.timedelta(7)
    contract = "/contracts/%d" % add(grower, "/contracts", {
        "crop": "Pears", "starts_on": str(today - week), "ends_on": str(today + week),
        "hive_count": HIVES, "min_frames": 4, "bands": [{"min_frames": 4, "rate": 150}],
    })["id"]
    [ann] = [row["id"] for row in get(grower, "/beekeepers")["items"] if row["name"] == "Ann"]

    # Each copy is asked twice to book the whole contract.
    [booking] = accepted(at_once("bookings", 4, lambda i: call(
        grower, "POST", f"{contract}/bookings", {"beekeeper_id": ann, "hive_count": HIVES}, i,
    )), "overbooked")
    assert call(keeper, "POST", f"/bookings/{booking['id']}/accept")[0] == 200

    def new_hives(token, count):
        apiary = add(token, "/apiaries", {"name": "Ridge"})["id"]
        return at_once("hives", count, lambda i: add(
            token, f"/apiaries/{apiary}/hives", {"tag": f"hive {i}"}, i)["id"])

    hives, [unwanted] = new_hives(keeper, HIVES), new_hives(stranger, 1)

    def deliver(i):
        if i % 20 == 0:
            reply = call(stranger, "POST", f"{contract}/placements", {"hive_id": unwanted}, i // 20)
            assert not accepted([reply], "slots_reserved")
        began = time.monotonic()
        placement = add(keeper, f"{contract}/placements", {"hive_id": hives[i]}, i)
        assert placement["booking_id"] == booking["id"]
        return placement, time.monotonic() - began

    placed, times = zip(*at_once("booked placements", HIVES, deliver))
    assert sorted(placement["slot"] for placement in placed) == list(range(1, HIVES + 1))
    assert get(grower, "/bookings")["items"][0]["delivered"] == HIVES

    # A smaller booking is over too soon to show a trend.
    if HIVES >= 20_000:
        first, last = statistics.median(times[:5_000]), statistics.median(times[-5_000:])
        print(f"a placement took {first * 1000:.0f} ms at first, and {last * 1000:.0f} ms at last")
        assert last < 2 * first

    assert call(keeper, "POST", f"/placements/{placed[0]['id']}/cancel")[0] == 200
    shown = get(grower, contract)
    assert (shown["hives_placed"], shown["hives_held"]) == (HIVES - 1, 1)
    assert call(keeper, "POST", f"/bookings/{booking['id']}/release")[1]["delivered"] == HIVES - 1
    latecomer = add(stranger, f"{contract}/placements", {"hive_id": unwanted})
    assert latecomer["slot"] == placed[0]["slot"]


with serving():
    season()
    booked_season()
