#!/usr/bin/env python3
"""Searches catalogs that take minutes to record, so the gate doesn't run this. After `stet build`:

    DATA=$(mktemp -d) PROGRAM=tmp/main URL=http://127.0.0.1:8080 sh kit/bin/with-database slow/searches.py
"""
import os
import sys

sys.path.insert(0, os.path.join(os.path.dirname(__file__), "..", "test"))
from large import add_long_map, call, ends_in_time, on_server, search, volume


def many_stretches():
    add_long_map("copied", "plain")
    fives = [("original", f"{c}:{v}-{v + 4}", c) for c in range(1, 501) for v in range(1, 101, 5)]
    for i in range(100):
        call("PUT", f"/volumes/copied-{i}", volume("plain", "copied", fives))

    found = ends_in_time("100 volumes of 10,000 stretches", search("copied", "plain", "1-500", []))
    assert found is None or (found["is_complete"] and len(found["volumes"]) == 1)
    found = ends_in_time("25 chapters of them", search("copied", "plain", "1-25", []))
    assert found["is_complete"] and len(found["volumes"]) == 1


on_server(many_stretches)
