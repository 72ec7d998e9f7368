#!/usr/bin/env python3
"""Searches a work just after another has lost many pages. It's run as searches.py is, and needs psql."""
import os
import sys
import time

sys.path.insert(0, os.path.join(os.path.dirname(__file__), "..", "test"))
from harness import add_long_map, add_map, contents_of, ends_in_time, lose_pages, on_server, put_volume, search, sql


def key(work, i):
    return f"{work}-{i:05}".rjust(64, "x")


def beside_missing_pages():
    add_long_map("torn", "plain")
    for c in range(1, 101):
        put_volume(key("torn", c), "plain", contents_of("torn", [("original", str(c), 1)]))

    # Postgres samples a table when it sees fit. Here it does so early on, and not again.
    sql("alter table missing_page set (autovacuum_enabled = false)")
    for c in range(1, 101):
        lose_pages(key("torn", c), "2-50000")
        if c == 5:
            sql("analyze missing_page")

    add_map("shared", "plain", [{"verses": f"{c}:1-100", "positions": str(c // 50 + 1)} for c in range(1, 1000)])
    add_map("shared", "other", [{"verses": f"{c}:1-5000", "positions": str(c)} for c in range(1, 21)])
    for v in range(1, 5001, 10):
        shares = [("original", f"{c}:{v}-{v + 9}", 1) for c in range(1, 21)]
        put_volume(key("shared", v), "other", contents_of("shared", shares))

    # After a few runs of a statement on one connection, Postgres may keep one plan for them all.
    for length in [1, 2, 3, 4, 5] * 8:
        ends_in_time(f"torn, 1-{length}", search("torn", "plain", f"1-{length}", []))

    for _ in range(120):
        found = ends_in_time("shared", search("shared", "plain", "1-3", []))
        assert found["is_complete"] and len(found["volumes"]) == 500
        time.sleep(1)


on_server(beside_missing_pages)
