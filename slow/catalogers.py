#!/usr/bin/env python3
"""Two catalogers at work, in catalogs that take minutes to record. It's run as searches.py is."""
import os
import sys
import time
from concurrent.futures import ThreadPoolExecutor
from itertools import count

sys.path.insert(0, os.path.join(os.path.dirname(__file__), "..", "test"))
from large import PORT, add_long_map, add_map, call, ends_in_time, fine_runs, on_server, search, server_at, timed, volume

numbers = count()


def beside_small_volumes(*arguments):
    """Sends a long write while another cataloger keeps adding volumes, and a teacher keeps searching."""
    beside_small_volumes_at(os.environ["URL"], *arguments)
    with server_at(PORT + 1) as other:
        beside_small_volumes_at(other, *arguments)


def beside_small_volumes_at(url, edition, work, pause, label, path, body):
    with ThreadPoolExecutor() as pool:
        long_write = pool.submit(timed, label, "PUT", path, body, 204)

        def keep_searching():
            while not long_write.done():
                assert ends_in_time("a search meanwhile", search(work, edition, "1:1", []))["is_complete"]
                time.sleep(2)

        searches = pool.submit(keep_searching)
        while not long_write.done():
            call("PUT", f"/volumes/small-{next(numbers)}", volume(edition, work, [("original", "3", 1)]), 204, url=url)
            time.sleep(pause)
        long_write.result()
        searches.result()


def map_under_many_stretches():
    add_long_map("w", "e")
    fives = [("original", f"{c}:{v}-{v + 4}", 1) for c in range(1, 501) for v in range(1, 101, 5)]
    for i in range(200):
        call("PUT", f"/volumes/whole-{i}", volume("e", "w", fives))

    path = "/editions/e/numberings/w"
    moved = {"runs": call("GET", path)["runs"][:-1] + [{"verses": "500:1-100", "positions": "49900-49999"}]}
    beside_small_volumes("e", "w", 1, "a map under two million stretches", path, moved)
    assert call("GET", path) == moved


def volume_of_many_works():
    works = [f"w{i}" for i in range(200)]
    for work in works:
        add_map(work, "fine", fine_runs())
    call("PUT", "/volumes/first", volume("fine", "w0", [("original", "1:1", 1)]))

    contents = [{"work": work, "text": "original", "verses": "1:1", "pages": "1"} for work in works]
    anthology = {**volume("fine", None, []), "contents": contents}
    beside_small_volumes("fine", "w0", 0.5, "a volume of 200 works", "/volumes/anthology", anthology)
    assert call("GET", "/volumes/anthology")["contents"] == contents

    path, moved = "/editions/fine/numberings/w0", {"runs": fine_runs()[:-1] + [{"verses": "500:40", "positions": "20001"}]}
    beside_small_volumes("fine", "w0", 0.5, "a map of 20,000 runs", path, moved)
    assert call("GET", path) == moved


on_server(map_under_many_stretches, volume_of_many_works)
