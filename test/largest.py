#!/usr/bin/env python3
"""Sends the built server the largest and hardest requests that its limits allow."""
import sys

sys.dont_write_bytecode = True
from harness import add_part, call, prompt_page, run, save_build
from sample_parts import M2_OR_TWO_SATA, largest_part, plugs, slots


def largest_builds():
    root = add_part("huge", **largest_part(0))
    ids = [add_part("huge", **largest_part(16)) for _ in range(270)]
    assert len(call("GET", "/parts?kind=huge")["items"]) == 100

    verdict = call("GET", save_build([root] + ids[:63]) + "/verdict")
    assert verdict["fits"] and len(verdict["connections"]) == 63 * 16

    page = call("GET", save_build([root] + ids[:62]) + "/additions?kind=huge")
    assert page["items"] and page["next"] and not page["undecided"]

    # With no root, one piece has nothing to plug into. Any of the 64 can be swapped for the root.
    build = save_build(ids[:64])
    page = call("GET", f"{build}/replacements")
    assert len([item for item in page["items"] if item["add"]["id"] == root]) == 64
    page = call("GET", f"{build}/replacements?partial=true")
    assert [item["remaining"] for item in page["items"] if item["add"]["id"] == root] == [0] * 64


def most_conflicts():
    """Each of 64 parts has 16 conflicts of each sort, and a swap ends one part's 48."""
    names = [f"{n:040}" for n in range(64 * 16)]
    faults = {
        "plugs": [{"name": name, "connector": name} for name in names[:16]],
        "allows": dict.fromkeys(names[:16], 0),
        "measures": dict.fromkeys(names[:16], 1),
    }
    ids = [add_part("faulty", consumes=dict.fromkeys(names[n::64], 1), **faults) for n in range(64)]
    sound = add_part("faulty")
    page = call("GET", f"{save_build(ids)}/replacements?partial=true&after={ids[-1]}")
    assert [(it["remove"]["id"], it["add"]["id"], it["remaining"]) for it in page["items"]] == [
        (removed, sound, 63 * 48) for removed in ids
    ]


def many_boards():
    """Only the last of 2,000 boards takes the build's processor, and that tells on the first page."""
    memory, cpu = add_part("memory", plugs=plugs("d4", 1)), add_part("cpu", plugs=plugs("k1999", 1))
    boards = [add_part("main", slots=slots(f"k{n}", 1) + slots("d4", 10)) for n in range(2000)]
    build = save_build([cpu] + [memory] * 9, {"main": 1, "cpu": 1, "memory": 10})
    page = prompt_page(f"{build}/additions?after={memory - 1}")
    assert [item["part"]["id"] for item in page["items"]] == [memory] and page["next"] == boards[197]
    page = prompt_page(f"{build}/additions?after={boards[1799]}")
    assert [(item["part"]["id"], item["resolves"]) for item in page["items"]] == [(boards[-1], 10)]


def hard_builds():
    """Each card takes one M.2 drive or two SATA drives, and the drives just fail to fit."""
    card = add_part("card", slots=M2_OR_TWO_SATA)
    m2, sata = add_part("m2", plugs=plugs("m2", 1)), add_part("sata", plugs=plugs("sata", 1))

    verdict = call("GET", save_build([card] * 16 + [m2] * 8 + [sata] * 17) + "/verdict")
    assert [shortfall["reason"] for shortfall in verdict["shortfalls"]] == ["disabled"]

    # Past some size the server has to say that it doesn't know, and not guess.
    build = save_build([card] * 24 + [m2] * 12 + [sata] * 25)
    assert call("GET", f"{build}/verdict", status=422)["code"] == "too_complex"
    page = call("GET", save_build([card] * 24 + [m2] * 12 + [sata] * 24) + "/additions?kind=sata")
    assert page == {"items": [], "undecided": [sata]}


def hard_without_any_part():
    """One stick too many shows that it falls short, but without any one of them it's too complex."""
    ids = [add_part("card", slots=M2_OR_TWO_SATA)] * 24
    ids += [add_part("drives", plugs=plugs(*them)) for them in [("m2", 12), ("sata", 13), ("sata", 12)]]
    ids += [add_part("riser", slots=slots("d3", 35))]
    ids += [add_part("stick", plugs=plugs("d3", 1)) for _ in range(36)]
    verdict = call("GET", save_build(ids) + "/verdict")
    assert [shortfall["connector"] for shortfall in verdict["shortfalls"]] == ["sata", "d3"]


def crossed_hubs():
    """Hubs that could feed each other in many ways, nearly all of which make a loop."""
    pwm, rgb, power = plugs("pwm", 1), plugs("rgb", 1), plugs("power", 1)
    board = add_part("board", slots=slots("pwm", 2) + slots("rgb", 1) + slots("power", 2))
    fan_hub = add_part("hub", plugs=pwm + rgb + power, slots=slots("pwm", 2) + slots("rgb", 6))
    power_hub = add_part("hub", plugs=rgb + power, slots=slots("rgb", 2) + slots("power", 6))
    light_hub = add_part("hub", plugs=rgb + power, slots=slots("rgb", 6))
    light = add_part("light", plugs=rgb + power, slots=slots("power", 1))

    build = save_build([board] + [fan_hub] * 7 + [power_hub] * 7 + [light_hub] * 4 + [light] * 11)
    assert call("GET", f"{build}/verdict")["fits"]


def most_builds():
    """The admin's own account is filled to its quota."""
    part = add_part("fan")
    for _ in range(1000 - len(call("GET", "/builds")["items"])):
        save_build([part] * 64)
    call("POST", "/builds", {"name": "One too many", "parts": []}, 409)
    assert len(call("GET", "/builds")["items"]) == 100


run(hard_builds, hard_without_any_part, crossed_hubs, largest_builds, most_conflicts, many_boards, most_builds)
