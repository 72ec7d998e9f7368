#!/usr/bin/env python3
"""Two catalogers work at once, each on a copy of the server. The copies share only the database."""
import time
from concurrent.futures import ThreadPoolExecutor

from large import PORT, add_map, call, fine_runs, server_at, volume

MAP = "/editions/e/numberings/w"


def correction_beside_small_volumes(pool, other):
    moved = {"runs": fine_runs()[:-1] + [{"verses": "500:40", "positions": "20001"}]}
    correction, count = pool.submit(call, "PUT", MAP, moved, 204), 0
    while not correction.done():
        call("PUT", f"/volumes/small-{count}", volume("e", "w", [("original", "3", 1)]), 204, url=other)
        count += 1
    correction.result()
    assert call("GET", MAP, url=other) == moved


def map_shortened_beside_a_volume_at_its_end(pool, other):
    """The volume is sent at the same moment as the map, and then at later ones while that's being saved."""
    shorter, last = {"runs": fine_runs()[:-40]}, volume("e", "w", [("original", "500:1", 1)])
    for delay in [0, 0.1, 0.3]:
        call("PUT", MAP, {"runs": fine_runs()})
        shortening = pool.submit(call, "PUT", MAP, shorter, 204, 409)
        time.sleep(delay)
        refusal = call("PUT", "/volumes/last", last, 204, 422, url=other)
        assert (refusal is None) != (shortening.result() is None)
        assert call("GET", MAP) == (shorter if refusal else {"runs": fine_runs()})
        call("DELETE", "/volumes/last", None, 404 if refusal else 204)


with server_at(PORT), server_at(PORT + 1) as other, ThreadPoolExecutor() as pool:
    add_map("w", "e", fine_runs())
    map_shortened_beside_a_volume_at_its_end(pool, other)
    correction_beside_small_volumes(pool, other)
