#!/usr/bin/env python3
"""Searches catalogs that take minutes to record, so the gate doesn't run this. After `stet build`:

    DATA=$(mktemp -d) PROGRAM=tmp/main URL=http://127.0.0.1:8080 sh kit/bin/with-database slow/searches.py
"""
import os
import sys
from itertools import cycle, repeat

sys.path.insert(0, os.path.join(os.path.dirname(__file__), "..", "test"))
from harness import (
    add, add_long_map, add_map, contents_of, even_runs, longest_answered, lose_pages, on_server, put_volume,
)

# The keys are as long as they may be, since an answer repeats them.
TEXTS = [f"t{i}-".ljust(64, "x") for i in range(30)]


def key(work, i):
    return f"{work}-{i:05}-".ljust(64, "x")


def add_volumes(work, editions, layouts):
    for i, (edition, stretches) in enumerate(zip(editions, layouts)):
        put_volume(key(work, i), edition, contents_of(work, stretches))


def is_complete_with(count):
    return lambda found, length: found["is_complete"] and len(found["volumes"]) == count(length)


def many_stretches():
    add_long_map("copied", "plain")
    fives = [("original", f"{c}:{v}-{v + 4}", c) for c in range(1, 501) for v in range(1, 101, 5)]
    add_volumes("copied", repeat("plain"), [fives] * 100)
    assert longest_answered("copied", 500, is_right=is_complete_with(lambda _: 1)).length >= 25


def long_stretches():
    add_long_map("long", "plain")
    add_long_map("long", "other")
    whole = [(text, "1-500", 1) for text in ["original"] + TEXTS[:9]]
    add_volumes("long", cycle(["plain", "other"]), [whole] * 400)
    longest_answered("long", 500, TEXTS[:9], is_right=is_complete_with(lambda _: 1))


def thin_volumes():
    add_long_map("thin", "plain")
    add_long_map("thin", "other")
    tens = [f"{c}:{v}-{v + 9}" for c in range(1, 501) for v in range(1, 101, 10)]
    add_volumes("thin", repeat("other"), ([(t, ten, 1) for t in ["original"] + TEXTS] for ten in tens))
    longest_answered("thin", 500, TEXTS, is_right=is_complete_with(lambda length: length * 10))


def many_editions():
    """Each volume has little of the passage, but all of its edition's long map is near that."""
    editions = [f"e{i}" for i in range(120)]
    add_long_map("edited", "plain")
    runs = [{"verses": f"{c + 1}:1-200", "positions": f"{c // 2 * 200 + 1}-{c // 2 * 200 + 200}"} for c in range(500)]
    for edition in editions:
        add_map("edited", edition, runs)
    ends = [(t, verses, 1) for t in ["original"] + TEXTS for verses in ["1-2", "500:200"]]
    add_volumes("edited", editions, repeat(ends))
    longest_answered("edited", 500, TEXTS, is_right=lambda found, _: len(found["covered"]) == 31)


def missing_pages():
    add_long_map("torn", "plain")
    add_volumes("torn", repeat("plain"), ([("original", str(c), 1)] for c in range(1, 101)))
    for i in range(100):
        lose_pages(key("torn", i), "2-50000")
    longest_answered("torn", 100, is_right=is_complete_with(lambda length: length))


def shared_positions():
    """Both editions divide each position among 5,000 verses, and each volume has a share of each."""
    runs = [{"verses": f"{c}:1-5000", "positions": str(c)} for c in range(1, 21)]
    add_map("shared", "plain", [{"verses": f"{c}:1-100", "positions": str(c // 50 + 1)} for c in range(1, 1000)])
    add_map("shared", "other", runs)
    shares = ([("original", f"{c}:{v}-{v + 9}", 1) for c in range(1, 21)] for v in range(1, 5001, 10))
    add_volumes("shared", repeat("other"), shares)
    longest_answered("shared", 999, is_right=is_complete_with(lambda _: 500))


def long_answer():
    """Every other verse is missing, so none of the lines or the references can be joined."""
    runs = [{"verses": f"{i // 40 + 1}:{i % 40 + 1}", "positions": str(1 + i // 2 + i % 2 * 10_000)} for i in range(20_000)]
    add_map("broken", "plain", runs)
    add_map("broken", "other", even_runs(500, 20))
    add_volumes("broken", ["other"], [[(t, "1-500", 1) for t in ["original"] + TEXTS]])
    longest_answered("broken", 500, TEXTS, is_right=lambda found, length: len(found["missing"]) == 31 * 20 * length)

    # Each of these volumes is needed for one text, and refers to every other verse of the original.
    add_map("referred", "plain", even_runs(500, 20))
    add_map("referred", "other", runs)
    add_volumes("referred", repeat("other"), ([(TEXTS[0], "1-500", 1)] * 24 + [(t, "1:1", 1)] for t in TEXTS[1:]))
    longest_answered("referred", 500, TEXTS, is_right=lambda found, _: len(found["volumes"]) == 29)


def many_ties():
    """Each chapter's volume could give its place to an earlier one, which lacks only what another has."""
    for edition in ["plain", "other"]:
        add_long_map("tied", edition)
    chapters = [[(t, str(c), 1) for t in ["original"] + TEXTS[:count]] for count in (28, 29) for c in range(1, 501)]
    notes = [[(TEXTS[28], str(c), 1), (TEXTS[29], str(c), 1)] for c in range(1, 501)]
    add_volumes("tied", repeat("other"), chapters + notes)
    first_keys = lambda found, length: all(int(it["key"][5:10]) // 500 != 1 for it in found["volumes"])
    assert longest_answered("tied", 500, TEXTS, is_right=first_keys).length >= 25

    # Each of 4,000 parts of one verse is in four volumes, so there are too many swaps to try them all.
    add_map("twins", "plain", [{"verses": "1:1", "positions": "1-4000"}])
    add_map("twins", "other", [{"verses": "1:1-4000", "positions": "1-4000"}])
    add_volumes("twins", repeat("other"), ([("original", f"1:{i // 4 + 1}", 1)] for i in range(16_000)))
    first_twins = lambda found, _: [int(it["key"][6:11]) for it in found["volumes"]] == list(range(0, 16_000, 4))
    longest_answered("twins", 1, is_right=first_twins)


on_server(
    lambda: add("texts", TEXTS),
    many_stretches, long_stretches, thin_volumes, many_editions, missing_pages, shared_positions, long_answer,
    many_ties,
)
