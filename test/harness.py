"""What the scripts in test/ and slow/ share: running the built server, cataloging and searching."""
import json
import os
import secrets
import subprocess
import time
import urllib.error
import urllib.request
from collections import namedtuple
from contextlib import contextmanager

URL = os.environ["URL"]
PORT = int(URL.rsplit(":", 1)[1])
TOKEN = secrets.token_hex(16)
opener = urllib.request.build_opener(urllib.request.ProxyHandler({}))


# The server


def call(method, path, body=None, *statuses, url=URL, label=None):
    """Expects one of the statuses, or else any success. With a label, it prints how long the call took."""
    began = time.monotonic()
    data = None if body is None else json.dumps(body, separators=(",", ":")).encode()
    headers = {"authorization": f"Bearer {TOKEN}", "content-type": "application/json"}
    try:
        reply = opener.open(urllib.request.Request(url + path, data, headers, method=method), timeout=60)
    except urllib.error.HTTPError as refusal:
        reply = refusal
    text = reply.read()
    if label:
        print(f"{time.monotonic() - began:6.2f} s  {label}", flush=True)
    assert reply.status in statuses if statuses else reply.status < 300, (path, reply.status, text)
    return json.loads(text) if text.startswith(b"{") else None


def sql(statement):
    subprocess.run(["psql", "-qc", statement, os.environ["DATABASE_URL"]], check=True)


@contextmanager
def server_at(port):
    """Runs a copy of the server, and gives its address."""
    url = f"http://127.0.0.1:{port}"
    server = subprocess.Popen([os.environ["PROGRAM"]], env={**os.environ, "ADMIN_TOKEN": TOKEN, "PORT": str(port)})
    try:
        for attempt in range(600):
            try:
                call("GET", "/healthz", url=url)
                break
            except OSError:
                assert server.poll() is None, "the server stopped"
                time.sleep(0.1)

        yield url
    finally:
        server.terminate()
        server.wait(30)


def on_server(*checks):
    with server_at(PORT):
        for check in checks:
            check()


# Cataloging. The last arguments of `put_map` and `put_volume` are those of `call`.


def add(kind, keys):
    for key in keys:
        call("PUT", f"/{kind}/{key}", {"title": key})


def add_translations(language, keys):
    for key in keys:
        call("PUT", f"/texts/{key}", {"title": key, "translation_into": language})


def even_runs(chapters, length, first_position=1):
    """Chapters of one length, with a run for each chapter and a position for each verse."""
    starts = [first_position + c * length for c in range(chapters)]
    return [{"verses": f"{c + 1}:1-{length}", "positions": f"{p}-{p + length - 1}"} for c, p in enumerate(starts)]


def fine_runs():
    """500 chapters of 40 verses, with a run for each verse."""
    return [{"verses": f"{i // 40 + 1}:{i % 40 + 1}", "positions": str(i + 1)} for i in range(20_000)]


def corrected_fine_runs():
    """The same, with the last verse moved."""
    return fine_runs()[:-1] + [{"verses": "500:40", "positions": "20001"}]


def put_map(work, edition, runs, *statuses, **options):
    return call("PUT", f"/editions/{edition}/numberings/{work}", {"runs": runs}, *statuses, **options)


def read_map(work, edition, **options):
    return call("GET", f"/editions/{edition}/numberings/{work}", **options)


def add_map(work, edition, runs, **options):
    """Records the work and the edition too."""
    add("works", [work])
    add("editions", [edition])
    put_map(work, edition, runs, **options)


def add_long_map(work, edition):
    add_map(work, edition, even_runs(500, 100))


def contents_of(work, stretches):
    """Each stretch is a text, its verses and its page."""
    return [{"work": work, "text": t, "verses": v, "pages": str(p)} for t, v, p in stretches]


def put_volume(key, edition, contents, *statuses, **options):
    body = {"title": "כרך", "shelf_mark": "1", "edition": edition, "contents": contents}
    return call("PUT", f"/volumes/{key}", body, *statuses, **options)


def read_contents(key, **options):
    return call("GET", f"/volumes/{key}", **options)["contents"]


def lose_pages(key, pages, **options):
    call("PUT", f"/volumes/{key}/missing-pages/{pages}", **options)


# Searching


def search(work, edition, passage, texts, languages=()):
    """Returns the path of a search."""
    companions = "".join(f"&with={text}" for text in texts)
    companions += "".join(f"&translation={language}" for language in languages)
    return f"/search?work={work}&edition={edition}&passage={passage}{companions}"


def ends_in_time(label, path):
    """Returns the search's answer, or None if it's refused as too large."""
    began = time.monotonic()
    found = call("GET", path, None, 200, 400, label=label)
    assert time.monotonic() - began < 10, label
    if "error" not in found:
        return found
    assert found["code"] == "too_large" and "shorter passage or fewer texts" in found["error"], found


def ends_in_time_avoiding(label, path, found):
    """Repeats a search that was answered, avoiding up to 20 of the volumes that it suggested."""
    keys = [suggested["key"] for suggested in found["volumes"][:20]]
    other = ends_in_time(f"{label}, avoiding {len(keys)}", path + "".join(f"&avoid={key}" for key in keys))
    assert other["missing"] == found["missing"], label
    return [suggested["key"] for suggested in other["volumes"] if suggested["key"] in keys]


Longest = namedtuple("Longest", "length found")


def longest_answered(work, chapters, texts=(), languages=(), is_right=lambda found, length: True):
    """Closes in on the most chapters of edition `plain` that a search is answered for, since that costs the most.

    Some passage has to be answered, and `is_right` checks each answer on the way.
    """
    longest, refused, length = Longest(0, None), chapters + 1, chapters
    while length > longest.length:
        label, path = f"{work}, 1-{length}", search(work, "plain", f"1-{length}", texts, languages)
        found = ends_in_time(label, path)
        if found is None:
            refused = length
        else:
            assert is_right(found, length), label
            ends_in_time_avoiding(label, path, found)
            longest = Longest(length, found)
        length = (longest.length + refused) // 2
    assert longest.found, work
    return longest
