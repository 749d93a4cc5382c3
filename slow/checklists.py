#!/usr/bin/env python3
"""Shops from a catalog of 2,000 of the largest parts. After `stet build`, run it like this:

DATA=$(mktemp -d) PROGRAM=tmp/main PORT=8123 URL=http://127.0.0.1:8123 kit/bin/with-database slow/checklists.py
"""
import pathlib
import sys

sys.dont_write_bytecode = True
sys.path.insert(0, str(pathlib.Path(__file__).resolve().parent.parent / "test"))
from harness import add_part, call, prompt_page, run, save_build
from sample_parts import largest_part, plugs


def largest_checklists():
    root, part = add_part("huge", **largest_part(0)), largest_part(16)
    ids = [add_part("huge", **part) for _ in range(1999)]
    needs = {"huge": 49, **{f"unsold{n}": 1 for n in range(15)}}
    page = prompt_page(save_build(ids[:10], needs) + "/additions?kind=huge")
    assert page["items"][0] == {"part": {"id": root, "name": "huge"}, "resolves": 16, "wanted": True}

    build = save_build(ids[:63], {"huge": 64})
    assert [it["awaits"] for it in call("GET", f"{build}/verdict")["shortfalls"]] == [["huge"]] * 16
    assert call("GET", f"{build}/additions?kind=huge")["items"][0]["resolves"] == 16

    odd = add_part("huge", plugs=plugs("odd", 1))
    page = call("GET", save_build(ids[:62] + [odd], {"huge": 64}) + "/replacements")
    assert page["items"] and all(item["remove"]["id"] == odd for item in page["items"])


run(largest_checklists)
