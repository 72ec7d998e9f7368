#!/usr/bin/env python3
"""Runs the built server on a library of a real size, and on the largest inputs that it accepts."""
import random
from concurrent.futures import ThreadPoolExecutor

from harness import (
    add, add_long_map, add_map, add_translations, call, contents_of, ends_in_time, ends_in_time_avoiding, even_runs,
    lose_pages, on_server, put_map, put_volume, read_contents, read_map, search,
)


def real_library():
    """300 volumes of 2,400 verses, in 10 editions whose chapters have different lengths."""
    texts = [f"c{i}" for i in range(8)]
    lengths = [16, 8, 10, 12, 15, 20, 24, 25, 30, 40]
    add("texts", texts)
    for length in lengths:
        add_map("psalms", f"e{length}", even_runs(2400 // length, length))

    for i in range(300):
        length = lengths[i % 10]
        chapters = range(1, 2400 // length + 1)
        stretches = [(t, str(c), c) for c in chapters for t in ["original", texts[i % 8]]]
        put_volume(f"v{i}", f"e{length}", contents_of("psalms", stretches))
        lose_pages(f"v{i}", 1 + i % 50)

    short = search("psalms", "e16", "23:1-6", texts[:3])
    found = call("GET", short, label="a short passage")
    assert found["is_complete"] and len(found["volumes"]) == 3, found
    whole = call("GET", search("psalms", "e16", "1-150", texts), label="a whole book, with 8 commentaries")
    assert whole["is_complete"] and len(whole["volumes"]) == 16
    assert not ends_in_time_avoiding("that book", search("psalms", "e16", "1-150", texts), whole)

    with ThreadPoolExecutor(16) as pool:
        assert all(again == found for again in pool.map(lambda _: call("GET", short), range(64)))

    runs = read_map("psalms", "e8")["runs"]
    put_map("psalms", "e8", runs + [{"verses": "301:1"}], label="adding to a map under 18,000 stretches")
    put_map("psalms", "e8", runs[:-1], 409)


def largest_inputs():
    texts = [f"t{i}" for i in range(30)]
    add("texts", texts)

    # 20,000 runs and 100,000 verses, five to a run. Each position is divided among five of them.
    runs = [{"verses": f"{i // 4 + 1}:{i % 4 * 5 + 1}-{i % 4 * 5 + 5}", "positions": str(30_001 + i)}
            for i in range(20_000)]
    add_map("long", "fine", runs, label="the largest map")
    assert read_map("long", "fine", label="reading it back") == {"runs": runs}
    put_map("long", "fine", runs + [{"verses": "5001:1"}], 400)
    add_map("long", "coarse", [{"verses": "1:1", "positions": "1-50000"}])

    # 10,000 stretches and 500,000 verses.
    halves = [f"{c}:1-{c + 2}:10" if c % 5 == 1 else f"{c - 1}:11-{c + 1}:20"
              for c in range(1, 5001) if c % 5 in (1, 4)]
    stretches = [(t, verses, p + 1) for t in ["original"] + texts[:4] for p, verses in enumerate(halves)]
    largest = contents_of("long", stretches)
    put_volume("largest", "fine", largest, label="the largest volume")
    assert read_contents("largest", label="reading it back") == largest
    put_map("long", "fine", runs, label="replacing the map under it")
    too_many = contents_of("long", [("original", "1-5000", 1)] * 6)
    assert put_volume("over", "fine", too_many, 400)["code"] == "too_large"

    everything = search("long", "fine", "1-5000", texts)
    found = call("GET", everything, label="the largest search")
    assert len(found["volumes"][0]["references"]) == 10_000
    assert (len(found["covered"]), len(found["missing"])) == (5, 26)
    assert ends_in_time_avoiding("the largest search", everything, found) == ["largest"]
    assert call("GET", search("long", "coarse", "1:1", texts), label="the longest verse")["volumes"] == []

    lose_pages("largest", "1-50000", label="losing every page")
    assert call("GET", everything, label="searching again")["missing"][0]["reason"] == "missing_pages"
    call("DELETE", "/volumes/largest", label="removing the volume")


def many_works():
    """What a request costs mustn't grow with all the maps that a volume or an edition has."""
    works = [f"w{i}" for i in range(125)]
    runs = [{"verses": f"{c + 1}:1-5000", "positions": f"{c % 10 * 5000 + 1}-{c % 10 * 5000 + 5000}"}
            for c in range(20)]
    for work in works:
        add_map(work, "collected", runs)

    # 10,000 stretches, which hold 1:1-40 and its double, 11:1-40, of each work.
    stretches = [("original", f"{c}:{v}", 1) for c in (1, 11) for v in range(1, 41)]
    grouped = [content for work in works for content in contents_of(work, stretches)]
    for order, contents in [
        ("work by work", grouped),
        ("taking turns", sorted(grouped, key=lambda content: content["verses"])),
        ("shuffled", random.Random(1).sample(grouped, len(grouped))),
    ]:
        put_volume("anthology", "collected", contents, label=f"a volume of the longest works, {order}")
        assert read_contents("anthology") == contents
        work = contents[-1]["work"]
        put_map(work, "collected", runs)
        found = call("GET", search(work, "collected", "1:1-41", []))
        assert [line["verses"] for line in found["covered"] + found["missing"]] == ["1:1-40", "1:41"]


def many_volumes():
    """Several teachers at once can search all of a work, however it's divided among many volumes."""
    texts = [f"m{i}" for i in range(30)]
    add("texts", texts)
    add_long_map("series", "parts")

    # Each layout gives the stretches of one of 500 volumes, which have the whole original between them.
    everything = search("series", "parts", "1-500", texts)
    for name, layout, missing_lines in [
        ("a chapter each", lambda c: [("original", str(c), 1)], 30),
        ("from both ends", lambda c: [("original", f"{c}:1-50", 1), ("original", f"{501 - c}:51-100", 2)], 30),
        ("with a commentary each", lambda c: [("original", str(c), 1), (texts[c % 30], str(c), 2)], 528),
    ]:
        for c in range(1, 501):
            put_volume(f"part-{c}", "parts", contents_of("series", layout(c)))

        found = call("GET", everything, label=f"a work in 500 volumes, {name}")
        assert (len(found["volumes"]), len(found["missing"])) == (500, missing_lines)
        assert len(ends_in_time_avoiding(name, everything, found)) == 20
        with ThreadPoolExecutor(12) as pool:
            assert all(again == found for again in pool.map(lambda _: call("GET", everything), range(12)))


def many_volumes_of_many_texts():
    texts = [f"m{i}" for i in range(30)]
    add("texts", texts)
    add_long_map("annotated", "parts")
    for c in range(1, 501):
        stretches = [(text, str(c), 1) for text in ["original"] + texts]
        put_volume(f"annotated-{c}", "parts", contents_of("annotated", stretches))

    found = ends_in_time("500 volumes of 31 texts", search("annotated", "parts", "1-500", texts))
    assert found is None or (found["is_complete"] and len(found["volumes"]) == 500)
    found = ends_in_time("25 of them", search("annotated", "parts", "1-25", texts))
    assert found["is_complete"] and len(found["volumes"]) == 25


def many_translations():
    """Each chapter is in a volume of its own, in a different translation."""
    add_long_map("translated", "parts")
    add_translations("en", [f"en-{c}" for c in range(1, 501)])
    put_volume("untranslated", "parts", contents_of("translated", [("original", "1-500", 1)]))
    for c in range(1, 501):
        put_volume(f"translated-{c}", "parts", contents_of("translated", [(f"en-{c}", str(c), 1)]))

    for length in [500, 25]:
        path = search("translated", "parts", f"1-{length}", [], ["en"])
        found = ends_in_time(f"{length} translations", path)
        assert found["is_complete"] and len(found["volumes"]) == length + 1
        assert [line["text"] for line in found["covered"][1:]] == [f"en-{c + 1}" for c in range(length)]
        assert len(ends_in_time_avoiding(f"{length} translations", path, found)) == 20


def copies_of_part_of_a_verse():
    """Each volume that's needed for its commentary has one more position of a verse that 1,500 copies have much of."""
    def cite(first, last):
        return "-".join(f"{(position - 1) // 100 + 1}:{(position - 1) % 100 + 1}" for position in (first, last))

    def by_positions(stretches):
        return contents_of("wide", [(text, cite(first, last), 1) for text, first, last in stretches])

    texts = [f"t{i}" for i in range(21)]
    add("texts", texts)
    add_translations("en", ["jps", "kjv"])
    add_long_map("wide", "plain")
    rest = [{"verses": f"{c + 2}:1-100", "positions": f"{c * 100 + 2001}-{c * 100 + 2100}"} for c in range(480)]
    add_map("wide", "coarse", [{"verses": "1:1", "positions": "1-2000"}] + rest)
    text, first = 0, 2001
    for j in range(1, 1401):
        size = 1400 - j
        if first + size > 50_001:
            text, first = text + 1, 2001
        commentary = [(texts[text], first, first + size - 1)] if size else []
        put_volume(f"a{j:04}", "plain", by_positions([("jps", j, j)] + commentary))
        first += size
    for i in range(1500):
        put_volume(f"b{i:04}", "plain", by_positions([("jps", 1, 1400)]))
    put_volume("c", "plain", by_positions([("jps", 1401, 2000), ("kjv", 50_000, 50_000)]))

    found = ends_in_time("1,500 copies of part of a verse", search("wide", "coarse", "1-481", texts, ["en"]))
    keys = {suggested["key"] for suggested in found["volumes"]}
    assert len(keys) == 1401 and keys >= {f"a{j:04}" for j in range(1, 1400)} | {"c"}
    assert [line["text"] for line in found["covered"] if line["verses"] == "1:1"] == ["jps"]


on_server(
    real_library, largest_inputs, many_works, many_volumes, many_volumes_of_many_texts, many_translations,
    copies_of_part_of_a_verse,
)
