#!/usr/bin/env python3
"""Searches by language in catalogs that take minutes to record. It's run as searches.py is, and needs psql."""
import os
import sys

sys.path.insert(0, os.path.join(os.path.dirname(__file__), "..", "test"))
from harness import (
    add, add_long_map, add_map, add_translations, contents_of, even_runs, longest_answered, on_server, put_volume,
    sql,
)

# The keys are as long as they may be, and differ only at their ends.
TEXTS = [f"t{i:04}".rjust(64, "x") for i in range(10_000)]


def missing_in_english(found):
    return [line for line in found["missing"] if line.get("language") == "en"]


def new_editions():
    """Postgres has sampled the stretches while all were alike, so this has to come first."""
    sql("alter table stretch set (autovacuum_enabled = false)")
    add_long_map("sampled", "plain")
    for i in range(30):
        stretches = [("original", f"{n // 100 + 1}:{n % 100 + 1}", 1) for n in range(10_000)]
        put_volume(f"sampled-old-{i}", "plain", contents_of("sampled", stretches))
    sql("analyze stretch")
    for i in range(1000):
        add_map("sampled", f"e{i}", [{"verses": "1:1", "positions": "1"}])
        put_volume(f"sampled-{i}", f"e{i}", contents_of("sampled", [(TEXTS[i], "1", 1)]))
    _, found = longest_answered("sampled", 1, languages=["en"])
    assert len(found["volumes"]) == 2
    sql("alter table stretch reset (autovacuum_enabled)")


def long_passage():
    """Each candidate has little, at the far end of a long passage. Most verses need a reason."""
    for work, edition in [("long", "plain"), ("foreign", "other")]:
        add_long_map(work, "plain")
        add_long_map(work, "other")
        stretches = [(TEXTS[i], f"{i // 4 + 1}:{100 - i % 4}", 1) for i in range(2000)]
        put_volume(f"{work}-all", edition, contents_of(work, stretches))
        length, found = longest_answered(work, 500, languages=["en"])
        assert length >= 25 and len(found["covered"]) == 4 * length


def one_volume():
    """There are thousands of candidates for little text, which is at the last positions."""
    for edition in ["plain", "other"]:
        add_map("single", edition, even_runs(9999, 1, first_position=40_002))
    stretches = [(TEXTS[c], str(c + 1), 1) for c in range(1, 9999)]
    put_volume("single-all", "other", contents_of("single", stretches))
    length, found = longest_answered("single", 9999, languages=["en"])
    assert len(found["covered"]) == length - 1


def many_volumes():
    """Each candidate is in ten volumes of its own, and all but one of them are spare."""
    for edition in ["plain", "other"]:
        add_map("shelved", edition, even_runs(9999, 1))
    for i in range(7000):
        put_volume(f"shelved-{i}", "other", contents_of("shelved", [(TEXTS[i // 10], str(i // 10 + 2), 1)]))
    length, found = longest_answered("shelved", 701, languages=["en"])
    assert len(found["volumes"]) == length - 1


def many_stretches():
    add_long_map("chopped", "plain")
    for i in range(20):
        stretches = [(TEXTS[(i * 500 + n) % 300], f"{n // 20 + 1}:{n % 20 + 1}", 1) for n in range(10_000)]
        put_volume(f"chopped-{i}", "plain", contents_of("chopped", stretches))
    length, found = longest_answered("chopped", 500, languages=["en"])
    assert len(found["volumes"]) == 1 and len(missing_in_english(found)) == length


def whole_translations():
    """Every candidate has every verse, so each volume loses all of its own as it's put back."""
    add_long_map("whole", "plain")
    add_long_map("whole", "other")
    for i in range(200):
        put_volume(f"whole-{i}", "other", contents_of("whole", [(TEXTS[i], "1-500", 1)]))
    length, found = longest_answered("whole", 500, languages=["en"])
    assert length >= 25 and len(found["volumes"]) == 1 and not missing_in_english(found)


def many_editions():
    """Each candidate has an edition of its own, beside a million stretches that aren't asked for."""
    add("texts", ["notes"])
    add_long_map("edited", "plain")
    for i in range(100):
        stretches = [("notes", f"{n // 100 + 1}:{n % 100 + 1}", 1) for n in range(10_000)]
        put_volume(f"edited-notes-{i}", "plain", contents_of("edited", stretches))
    for i in range(2000):
        add_map("edited", f"e{i}", [{"verses": "1:1", "positions": str(i * 5 + 1)}])
        put_volume(f"edited-{i}", f"e{i}", contents_of("edited", [(TEXTS[i], "1", 1)]))
    length, found = longest_answered("edited", 100, languages=["en"])
    assert length >= 25 and len(found["volumes"]) == 20 * length


on_server(
    lambda: add_translations("en", TEXTS),
    new_editions, long_passage, one_volume, many_volumes, many_stretches, whole_translations, many_editions,
)
