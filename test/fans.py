#!/usr/bin/env python3
"""Lists all of the advice for builds of chained fans, with 2,000 parts in the catalog."""
import itertools
import random
import sys
import time

sys.dont_write_bytecode = True
from harness import add_part, call, run, save_build
from sample_parts import plugs, slots

PWM, RGB = plugs("pwm", 1), plugs("rgb", 1)
PARTS = {
    "Breeze": {"kind": "fan", "plugs": PWM, "slots": slots("pwm", 1)},
    "Board": {"kind": "board", "slots": slots("pwm", 3) + slots("rgb", 1) + slots("x16", 1)},
    "Half": {"kind": "fan", "plugs": PWM + RGB, "slots": slots("rgb", 1)},
    "Halo": {"kind": "fan", "plugs": PWM + RGB, "slots": slots("pwm", 1) + slots("rgb", 1)},
    "Comet": {"kind": "card", "plugs": plugs("x16", 1) + plugs("8pin", 1)},
    "River": {"kind": "supply", "slots": slots("8pin", 1)},
    "Strip": {"kind": "light", "plugs": RGB, "slots": slots("rgb", 1)},
    "Plain": {"kind": "supply", "provides": {"watts": 500}},
}
IDS = range(1, 2001)

entered = {}  # what the server has under each id, so that only changes are sent


def set_catalog(first_parts, filler):
    """Makes the catalog these parts, and then copies of `filler`, whatever it was before."""
    for part_id, part in zip(IDS, itertools.chain(first_parts, itertools.repeat(filler))):
        if part_id not in entered:
            assert add_part(**part) == part_id
        elif entered[part_id] != part:
            call("PUT", f"/parts/{part_id}", part)
        entered[part_id] = part


def named(name):
    return {"name": name, **PARTS[name]}


def set_named_catalog(names, filler):
    """Returns each name's id."""
    set_catalog([named(name) for name in names], named(filler))
    return {name: part_id for part_id, name in enumerate(names, 1)}


def whole_list(path):
    started, items, after = time.monotonic(), [], 0
    while after is not None:
        page = call("GET", f"{path}?after={after}")
        assert not page["undecided"] and time.monotonic() - started < 10, path
        items += page["items"]
        after = page.get("next")
    return items


def the_ten(ids):
    return [ids["Board"]] + [ids["Breeze"], ids["Half"], ids["Halo"]] * 3


def expect_all_but_half_and_comet(ids):
    added = [item["part"]["id"] for item in whole_list(save_build(the_ten(ids)) + "/additions")]
    assert added == [part_id for part_id in IDS if part_id not in (ids["Half"], ids["Comet"])]


def each_order_of_the_six(filler):
    for order in itertools.permutations(["Breeze", "Board", "Half", "Halo"]):
        yield set_named_catalog([*order, "Comet", "River"], filler)


def fans_with_no_board():
    for order in itertools.permutations(["Breeze", "Halo", "Strip"]):
        ids = set_named_catalog(order, filler="Plain")
        build = save_build([ids["Breeze"]] * 3 + [ids["Halo"]] * 6 + [ids["Strip"]] * 2)
        shortfalls = call("GET", f"{build}/verdict")["shortfalls"]
        assert sorted(it["connector"] for it in shortfalls) == ["pwm", "rgb"]
        resolved = {it["part"]["id"]: it["resolves"] for it in whole_list(f"{build}/additions")}
        assert all(resolved[supply] == 0 for supply in IDS[3:])


def the_ten_among_supplies():
    for ids in each_order_of_the_six(filler="Plain"):
        expect_all_but_half_and_comet(ids)
        swaps = whole_list(save_build(the_ten(ids) + [ids["Comet"], 7]) + "/replacements")
        assert [(it["remove"]["id"], it["add"]["id"]) for it in swaps] == [(7, ids["River"])]


def the_ten_among_fans():
    for ids in each_order_of_the_six(filler="Breeze"):
        expect_all_but_half_and_comet(ids)


def random_accessory(rng):
    """A fan, a light, a splitter or a hub. It only has slots for what it takes in itself."""
    part = {"name": "Accessory", "kind": "fan", "plugs": [], "slots": []}
    for connector in rng.choice([["pwm"], ["rgb"], ["pwm", "rgb"], ["pwm", "rgb"]]):
        part["plugs"] += plugs(connector, 1)
        part["slots"] += slots(connector, rng.choice([0, 1, 1, 1, 2, 4]))
    return part


def builds_like_them():
    """At this pace, a list of 2,000 parts takes under ten seconds."""
    rng = random.Random(1)
    for _ in range(150):
        parts = [random_accessory(rng) for _ in range(5)] + [named("Board")]
        rng.shuffle(parts)
        set_catalog(parts, filler=named("Breeze"))
        board = 1 + parts.index(named("Board"))
        chosen = rng.choices([part_id for part_id in range(1, 7) if part_id != board], k=rng.randint(8, 16))
        build = save_build(chosen + [board] * rng.randint(0, 1))

        started = time.monotonic()
        page = call("GET", f"{build}/additions")
        assert page["next"] == 200 and not page["undecided"] and time.monotonic() - started < 1, (parts, chosen)


run(fans_with_no_board, the_ten_among_supplies, the_ten_among_fans, builds_like_them)
