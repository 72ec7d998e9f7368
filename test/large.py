#!/usr/bin/env python3
"""Runs the built server on a library of a real size, and on the largest inputs that it accepts."""
import json
import os
import random
import secrets
import subprocess
import time
import urllib.error
import urllib.request
from concurrent.futures import ThreadPoolExecutor
from contextlib import contextmanager

PORT = int(os.environ["URL"].rsplit(":", 1)[1])
TOKEN = secrets.token_hex(16)
opener = urllib.request.build_opener(urllib.request.ProxyHandler({}))


def call(method, path, body=None, *statuses, url=None):
    data = None if body is None else json.dumps(body, separators=(",", ":")).encode()
    headers = {"authorization": f"Bearer {TOKEN}", "content-type": "application/json"}
    request = urllib.request.Request((url or os.environ["URL"]) + path, data, headers, method=method)
    try:
        reply = opener.open(request, timeout=60)
    except urllib.error.HTTPError as refusal:
        reply = refusal
    text = reply.read()
    assert reply.status in statuses if statuses else reply.status < 300, (path, reply.status, text)
    return json.loads(text) if text.startswith(b"{") else None


def sql(statement):
    subprocess.run(["psql", "-qc", statement, os.environ["DATABASE_URL"]], check=True)


def timed(label, *arguments):
    began = time.monotonic()
    result = call(*arguments)
    print(f"{time.monotonic() - began:6.2f} s  {label}", flush=True)
    return result


def add(kind, keys):
    for key in keys:
        call("PUT", f"/{kind}/{key}", {"title": key})


def volume(edition, work, stretches):
    contents = [{"work": work, "text": t, "verses": v, "pages": str(p)} for t, v, p in stretches]
    return {"title": "כרך", "shelf_mark": "1", "edition": edition, "contents": contents}


def add_translations(language, keys):
    for key in keys:
        call("PUT", f"/texts/{key}", {"title": key, "translation_into": language})


def search(work, edition, passage, texts, languages=()):
    companions = "".join(f"&with={text}" for text in texts)
    companions += "".join(f"&translation={language}" for language in languages)
    return f"/search?work={work}&edition={edition}&passage={passage}{companions}"


def ends_in_time(label, path):
    """Returns the search's answer, or None if it's refused as too large."""
    began = time.monotonic()
    found = timed(label, "GET", path, None, 200, 400)
    assert time.monotonic() - began < 10, label
    if "error" not in found:
        return found
    assert found["code"] == "too_large" and "shorter passage or fewer texts" in found["error"], found


def ends_in_time_avoiding(label, path, found):
    """Repeats a search that was answered, avoiding up to 20 of the volumes that it suggested."""
    keys = [suggested["key"] for suggested in found["volumes"][:20]]
    other = ends_in_time(f"{label}, avoiding {len(keys)}", path + "".join(f"&avoid={key}" for key in keys))
    assert other["missing"] == found["missing"], label
    return [suggested["key"] for suggested in other["volumes"] if suggested["key"] in keys]


def real_library():
    """300 volumes of 2,400 verses, in 10 editions whose chapters have different lengths."""
    texts = [f"c{i}" for i in range(8)]
    lengths = [16, 8, 10, 12, 15, 20, 24, 25, 30, 40]
    add("works", ["psalms"])
    add("texts", texts)
    add("editions", [f"e{length}" for length in lengths])
    for length in lengths:
        runs = [
            {"verses": f"{c + 1}:1-{length}", "positions": f"{c * length + 1}-{(c + 1) * length}"}
            for c in range(2400 // length)
        ]
        call("PUT", f"/editions/e{length}/numberings/psalms", {"runs": runs})

    for i in range(300):
        length = lengths[i % 10]
        chapters = range(1, 2400 // length + 1)
        stretches = [(t, str(c), c) for c in chapters for t in ["original", texts[i % 8]]]
        call("PUT", f"/volumes/v{i}", volume(f"e{length}", "psalms", stretches))
        call("PUT", f"/volumes/v{i}/missing-pages/{1 + i % 50}")

    short = search("psalms", "e16", "23:1-6", texts[:3])
    found = timed("a short passage", "GET", short)
    assert found["is_complete"] and len(found["volumes"]) == 3, found
    whole = timed("a whole book, with 8 commentaries", "GET", search("psalms", "e16", "1-150", texts))
    assert whole["is_complete"] and len(whole["volumes"]) == 16
    assert not ends_in_time_avoiding("that book", search("psalms", "e16", "1-150", texts), whole)

    with ThreadPoolExecutor(16) as pool:
        assert all(again == found for again in pool.map(lambda _: call("GET", short), range(64)))

    e8 = "/editions/e8/numberings/psalms"
    runs = call("GET", e8)["runs"]
    timed("adding to a map under 18,000 stretches", "PUT", e8, {"runs": runs + [{"verses": "301:1"}]})
    call("PUT", e8, {"runs": runs[:-1]}, 409)


def largest_inputs():
    texts = [f"t{i}" for i in range(30)]
    add("works", ["long"])
    add("texts", texts)
    add("editions", ["fine", "coarse"])

    # 20,000 runs and 100,000 verses, five to a run. Each position is divided among five of them.
    runs = [{"verses": f"{i // 4 + 1}:{i % 4 * 5 + 1}-{i % 4 * 5 + 5}", "positions": str(30_001 + i)}
            for i in range(20_000)]
    fine = "/editions/fine/numberings/long"
    timed("the largest map", "PUT", fine, {"runs": runs})
    assert timed("reading it back", "GET", fine) == {"runs": runs}
    call("PUT", fine, {"runs": runs + [{"verses": "5001:1"}]}, 400)
    call("PUT", "/editions/coarse/numberings/long", {"runs": [{"verses": "1:1", "positions": "1-50000"}]})

    # 10,000 stretches and 500,000 verses.
    halves = [f"{c}:1-{c + 2}:10" if c % 5 == 1 else f"{c - 1}:11-{c + 1}:20"
              for c in range(1, 5001) if c % 5 in (1, 4)]
    stretches = [(t, verses, p + 1) for t in ["original"] + texts[:4] for p, verses in enumerate(halves)]
    largest = volume("fine", "long", stretches)
    timed("the largest volume", "PUT", "/volumes/largest", largest)
    assert timed("reading it back", "GET", "/volumes/largest")["contents"] == largest["contents"]
    timed("replacing the map under it", "PUT", fine, {"runs": runs})
    too_many = volume("fine", "long", [("original", "1-5000", 1)] * 6)
    assert call("PUT", "/volumes/over", too_many, 400)["code"] == "too_large"

    everything = search("long", "fine", "1-5000", texts)
    found = timed("the largest search", "GET", everything)
    assert len(found["volumes"][0]["references"]) == 10_000
    assert (len(found["covered"]), len(found["missing"])) == (5, 26)
    assert ends_in_time_avoiding("the largest search", everything, found) == ["largest"]
    assert timed("the longest verse", "GET", search("long", "coarse", "1:1", texts))["volumes"] == []

    timed("losing every page", "PUT", "/volumes/largest/missing-pages/1-50000")
    assert timed("searching again", "GET", everything)["missing"][0]["reason"] == "missing_pages"
    timed("removing the volume", "DELETE", "/volumes/largest")


def many_works():
    """What a request costs mustn't grow with all the maps that a volume or an edition has."""
    works = [f"w{i}" for i in range(125)]
    add("works", works)
    add("editions", ["collected"])
    runs = [{"verses": f"{c + 1}:1-5000", "positions": f"{c % 10 * 5000 + 1}-{c % 10 * 5000 + 5000}"}
            for c in range(20)]
    for work in works:
        call("PUT", f"/editions/collected/numberings/{work}", {"runs": runs})

    # 10,000 stretches, which hold 1:1-40 and its double, 11:1-40, of each work.
    verses = [f"{c}:{v}" for c in (1, 11) for v in range(1, 41)]
    grouped = [{"work": w, "text": "original", "verses": v, "pages": "1"} for w in works for v in verses]
    for order, contents in [
        ("work by work", grouped),
        ("taking turns", sorted(grouped, key=lambda content: content["verses"])),
        ("shuffled", random.Random(1).sample(grouped, len(grouped))),
    ]:
        anthology = {**volume("collected", None, []), "contents": contents}
        timed(f"a volume of the longest works, {order}", "PUT", "/volumes/anthology", anthology)
        assert call("GET", "/volumes/anthology")["contents"] == contents
        work = contents[-1]["work"]
        call("PUT", f"/editions/collected/numberings/{work}", {"runs": runs})
        found = call("GET", search(work, "collected", "1:1-41", []))
        assert [line["verses"] for line in found["covered"] + found["missing"]] == ["1:1-40", "1:41"]


def many_volumes():
    """Several teachers at once can search all of a work, however it's divided among many volumes."""
    texts = [f"m{i}" for i in range(30)]
    add("texts", texts)
    add_long_map("series", "parts")

    # Each layout gives the stretches of one of 500 volumes, which have the whole original between them.
    everything = search("series", "parts", "1-500", texts)
    for name, layout, missing_lines in [
        ("a chapter each", lambda c: [("original", str(c), 1)], 30),
        ("from both ends", lambda c: [("original", f"{c}:1-50", 1), ("original", f"{501 - c}:51-100", 2)], 30),
        ("with a commentary each", lambda c: [("original", str(c), 1), (texts[c % 30], str(c), 2)], 528),
    ]:
        for c in range(1, 501):
            call("PUT", f"/volumes/part-{c}", volume("parts", "series", layout(c)))

        found = timed(f"a work in 500 volumes, {name}", "GET", everything)
        assert (len(found["volumes"]), len(found["missing"])) == (500, missing_lines)
        assert len(ends_in_time_avoiding(name, everything, found)) == 20
        with ThreadPoolExecutor(12) as pool:
            assert all(again == found for again in pool.map(lambda _: call("GET", everything), range(12)))


def add_long_map(work, edition):
    """500 chapters of 100 verses."""
    runs = [{"verses": f"{c + 1}:1-100", "positions": f"{c * 100 + 1}-{c * 100 + 100}"} for c in range(500)]
    add_map(work, edition, runs)


def fine_runs():
    """500 chapters of 40 verses, with a run for each verse."""
    return [{"verses": f"{i // 40 + 1}:{i % 40 + 1}", "positions": str(i + 1)} for i in range(20_000)]


def add_map(work, edition, runs):
    add("works", [work])
    add("editions", [edition])
    call("PUT", f"/editions/{edition}/numberings/{work}", {"runs": runs})


def many_volumes_of_many_texts():
    texts = [f"m{i}" for i in range(30)]
    add("texts", texts)
    add_long_map("annotated", "parts")
    for c in range(1, 501):
        stretches = [(text, str(c), 1) for text in ["original"] + texts]
        call("PUT", f"/volumes/annotated-{c}", volume("parts", "annotated", stretches))

    found = ends_in_time("500 volumes of 31 texts", search("annotated", "parts", "1-500", texts))
    assert found is None or (found["is_complete"] and len(found["volumes"]) == 500)
    found = ends_in_time("25 of them", search("annotated", "parts", "1-25", texts))
    assert found["is_complete"] and len(found["volumes"]) == 25


def many_translations():
    """Each chapter is in a volume of its own, in a different translation."""
    add_long_map("translated", "parts")
    add_translations("en", [f"en-{c}" for c in range(1, 501)])
    call("PUT", "/volumes/untranslated", volume("parts", "translated", [("original", "1-500", 1)]))
    for c in range(1, 501):
        call("PUT", f"/volumes/translated-{c}", volume("parts", "translated", [(f"en-{c}", str(c), 1)]))

    for length in [500, 25]:
        path = search("translated", "parts", f"1-{length}", [], ["en"])
        found = ends_in_time(f"{length} translations", path)
        assert found["is_complete"] and len(found["volumes"]) == length + 1
        assert [line["text"] for line in found["covered"][1:]] == [f"en-{c + 1}" for c in range(length)]
        assert len(ends_in_time_avoiding(f"{length} translations", path, found)) == 20


def copies_of_part_of_a_verse():
    """Each volume that's needed for its commentary has one more position of a verse that 1,500 copies have much of."""
    def cite(first, last):
        return "-".join(f"{(position - 1) // 100 + 1}:{(position - 1) % 100 + 1}" for position in (first, last))

    def put(key, stretches):
        call("PUT", f"/volumes/{key}", volume("plain", "wide", [(text, cite(first, last), 1) for text, first, last in stretches]))

    texts = [f"t{i}" for i in range(21)]
    add("texts", texts)
    add_translations("en", ["jps", "kjv"])
    add_long_map("wide", "plain")
    rest = [{"verses": f"{c + 2}:1-100", "positions": f"{c * 100 + 2001}-{c * 100 + 2100}"} for c in range(480)]
    add_map("wide", "coarse", [{"verses": "1:1", "positions": "1-2000"}] + rest)
    text, first = 0, 2001
    for j in range(1, 1401):
        size = 1400 - j
        if first + size > 50_001:
            text, first = text + 1, 2001
        put(f"a{j:04}", [("jps", j, j)] + ([(texts[text], first, first + size - 1)] if size else []))
        first += size
    for i in range(1500):
        put(f"b{i:04}", [("jps", 1, 1400)])
    put("c", [("jps", 1401, 2000), ("kjv", 50_000, 50_000)])

    found = ends_in_time("1,500 copies of part of a verse", search("wide", "coarse", "1-481", texts, ["en"]))
    keys = {suggested["key"] for suggested in found["volumes"]}
    assert len(keys) == 1401 and keys >= {f"a{j:04}" for j in range(1, 1400)} | {"c"}
    assert [line["text"] for line in found["covered"] if line["verses"] == "1:1"] == ["jps"]


@contextmanager
def server_at(port):
    """Runs a copy of the server, and gives its address."""
    url = f"http://127.0.0.1:{port}"
    server = subprocess.Popen([os.environ["PROGRAM"]], env={**os.environ, "ADMIN_TOKEN": TOKEN, "PORT": str(port)})
    try:
        for attempt in range(600):
            try:
                call("GET", "/healthz", url=url)
                break
            except OSError:
                assert server.poll() is None, "the server stopped"
                time.sleep(0.1)

        yield url
    finally:
        server.terminate()
        server.wait(30)


def on_server(*checks):
    with server_at(PORT):
        for check in checks:
            check()


if __name__ == "__main__":
    on_server(
        real_library, largest_inputs, many_works, many_volumes, many_volumes_of_many_texts, many_translations,
        copies_of_part_of_a_verse,
    )
