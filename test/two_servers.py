#!/usr/bin/env python3
"""Two catalogers work at once, each on a copy of the server. The copies share only the database."""
import time
from concurrent.futures import ThreadPoolExecutor

from harness import (
    PORT, add_map, call, contents_of, corrected_fine_runs, fine_runs, put_map, put_volume, read_map, server_at,
)


def correction_beside_small_volumes(pool, other):
    moved = corrected_fine_runs()
    correction, count = pool.submit(put_map, "w", "e", moved, 204), 0
    while not correction.done():
        put_volume(f"small-{count}", "e", contents_of("w", [("original", "3", 1)]), 204, url=other)
        count += 1
    correction.result()
    assert read_map("w", "e", url=other) == {"runs": moved}


def map_shortened_beside_a_volume_at_its_end(pool, other):
    """The volume is sent at the same moment as the map, and then at later ones while that's being saved."""
    shorter, last = fine_runs()[:-40], contents_of("w", [("original", "500:1", 1)])
    for delay in [0, 0.1, 0.3]:
        put_map("w", "e", fine_runs())
        shortening = pool.submit(put_map, "w", "e", shorter, 204, 409)
        time.sleep(delay)
        refusal = put_volume("last", "e", last, 204, 422, url=other)
        assert (refusal is None) != (shortening.result() is None)
        assert read_map("w", "e") == {"runs": shorter if refusal else fine_runs()}
        call("DELETE", "/volumes/last", None, 404 if refusal else 204)


with server_at(PORT), server_at(PORT + 1) as other, ThreadPoolExecutor() as pool:
    add_map("w", "e", fine_runs())
    map_shortened_beside_a_volume_at_its_end(pool, other)
    correction_beside_small_volumes(pool, other)
