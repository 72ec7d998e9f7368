#!/usr/bin/env python3
"""Two catalogers at work, in catalogs that take minutes to record. It's run as searches.py is."""
import os
import sys
import time
from concurrent.futures import ThreadPoolExecutor
from itertools import count

sys.path.insert(0, os.path.join(os.path.dirname(__file__), "..", "test"))
from harness import (
    PORT, URL, add_long_map, add_map, contents_of, corrected_fine_runs, ends_in_time, fine_runs, on_server, put_map,
    put_volume, read_contents, read_map, search, server_at,
)

numbers = count()


def beside_small_volumes(*arguments):
    """Sends a long write while another cataloger keeps adding volumes, and a teacher keeps searching."""
    beside_small_volumes_at(URL, *arguments)
    with server_at(PORT + 1) as other:
        beside_small_volumes_at(other, *arguments)


def beside_small_volumes_at(url, edition, work, pause, write):
    with ThreadPoolExecutor() as pool:
        long_write = pool.submit(write)

        def keep_searching():
            while not long_write.done():
                assert ends_in_time("a search meanwhile", search(work, edition, "1:1", []))["is_complete"]
                time.sleep(2)

        searches = pool.submit(keep_searching)
        while not long_write.done():
            put_volume(f"small-{next(numbers)}", edition, contents_of(work, [("original", "3", 1)]), 204, url=url)
            time.sleep(pause)
        long_write.result()
        searches.result()


def map_under_many_stretches():
    add_long_map("w", "e")
    fives = [("original", f"{c}:{v}-{v + 4}", 1) for c in range(1, 501) for v in range(1, 101, 5)]
    for i in range(200):
        put_volume(f"whole-{i}", "e", contents_of("w", fives))

    moved = read_map("w", "e")["runs"][:-1] + [{"verses": "500:1-100", "positions": "49900-49999"}]
    beside_small_volumes("e", "w", 1, lambda: put_map("w", "e", moved, 204, label="a map under two million stretches"))
    assert read_map("w", "e") == {"runs": moved}


def volume_of_many_works():
    works = [f"w{i}" for i in range(200)]
    for work in works:
        add_map(work, "fine", fine_runs())
    put_volume("first", "fine", contents_of("w0", [("original", "1:1", 1)]))

    contents = [content for work in works for content in contents_of(work, [("original", "1:1", 1)])]
    beside_small_volumes("fine", "w0", 0.5, lambda: put_volume("anthology", "fine", contents, 204, label="a volume of 200 works"))
    assert read_contents("anthology") == contents

    moved = corrected_fine_runs()
    beside_small_volumes("fine", "w0", 0.5, lambda: put_map("w0", "fine", moved, 204, label="a map of 20,000 runs"))
    assert read_map("w0", "fine") == {"runs": moved}


on_server(map_under_many_stretches, volume_of_many_works)
