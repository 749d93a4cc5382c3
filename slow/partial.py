#!/usr/bin/env python3
"""Asks for partial swaps where a candidate runs out of time. After `stet build`, run it like this:

DATA=$(mktemp -d) PROGRAM=tmp/main PORT=8123 URL=http://127.0.0.1:8123 kit/bin/with-database slow/partial.py
"""
import pathlib
import sys

sys.dont_write_bytecode = True
sys.path.insert(0, str(pathlib.Path(__file__).resolve().parent.parent / "test"))
from largest import hard_swaps, run

run(lambda: hard_swaps("&partial=true"))
