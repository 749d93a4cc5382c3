#!/usr/bin/env python3
"""Asks for swaps where a candidate runs out of time. Each request takes 20 s, so this is its own script."""
import sys

sys.dont_write_bytecode = True
from harness import add_part, call, run, save_build
from sample_parts import M2_OR_TWO_SATA, plugs


def hard_swaps():
    """The build is easy to judge, but one candidate makes a hard one in each of 64 ways."""
    ids = [add_part("any", slots=M2_OR_TWO_SATA) for _ in range(24)]
    ids += [add_part("any", plugs=plugs("m2", 1)) for _ in range(12)]
    ids += [add_part("any", plugs=plugs("sata", 1)) for _ in range(24)]
    ids += [add_part("any", consumes={"watts": 1}) for _ in range(4)]
    hard = add_part("any", plugs=plugs("sata", 3))
    add_part("any")

    build = save_build(ids)
    for query in ["", "&partial=true"]:
        page = call("GET", f"{build}/replacements?after={ids[-1]}{query}")
        assert page == {"items": [], "undecided": [hard], "next": hard}


run(hard_swaps)
