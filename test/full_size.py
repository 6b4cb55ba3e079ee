#!/usr/bin/env python3
"""Takes one file from upload to a new layout on the built server, with the largest reports, the
most ranges and the most segments. FILE_BYTES sets the file's size, as slow/largest_file.sh does."""
import bisect
import hashlib
import http.client
import json
import os
import random
import subprocess
import time

SIZE = int(os.environ.get("FILE_BYTES", 100_000_000))
FILE = "/files/ann/film"
CHARGE = 100
ROLES = {"PUBLISHER": "ann", "EDGE": "edge", "OPERATOR": "olga"}

rng = random.Random(1)
block = rng.randbytes(1_000_003)  # The file repeats this, at a period that no segment has.


def chunks(start, end):
    while start < end:
        at = start % len(block)
        chunk = block[at:at + end - start]
        yield chunk
        start += len(chunk)


def start_server():
    tokens = {f"{role}_TOKENS": f"{name}:{name}-0123456789abcdef" for role, name in ROLES.items()}
    server = subprocess.Popen([os.environ["PROGRAM"]], env=os.environ | tokens, stdout=subprocess.PIPE)
    assert server.stdout.readline(), "the server didn't start"
    return server


def send(name, method, path, body=None, headers={}):
    connection = http.client.HTTPConnection("127.0.0.1", int(os.environ["PORT"]), timeout=600)
    connection.request(method, path, body, {"authorization": f"Bearer {name}-0123456789abcdef"} | headers)
    reply = connection.getresponse()
    assert reply.status < 300, (method, path, reply.status, reply.read())
    return reply


def call(name, method, path, value=None):
    began = time.monotonic()
    body = value and json.dumps(value)
    text = send(name, method, FILE + path, body, {"content-type": "application/json"}).read()
    print(f"{method} {path}: {time.monotonic() - began:.2f} s")
    return text and json.loads(text)


def cost(boundaries, ranges):
    total = 0
    for wanted in ranges:
        first = bisect.bisect_right(boundaries, wanted["start"]) - 1
        last = bisect.bisect_left(boundaries, wanted["end"])
        waste = wanted["start"] - boundaries[first] + boundaries[last] - wanted["end"]
        total += wanted["count"] * (waste + CHARGE * (last - first))
    return total


def check_joins(number):
    at = 0
    for segment in call("edge", "GET", f"/layouts/{number}")["segments"]:
        reply = send("edge", "GET", segment["url"])
        assert all(reply.read(len(chunk)) == chunk for chunk in chunks(at, segment["end"])), segment
        assert reply.read() == b""
        at = segment["end"]
    assert at == SIZE


def upload():
    digest = hashlib.sha256()
    for chunk in chunks(0, SIZE):
        digest.update(chunk)
    began = time.monotonic()
    reply = send("ann", "PUT", FILE, chunks(0, SIZE), {"content-length": SIZE})
    print(f"upload: {time.monotonic() - began:.2f} s")
    assert json.load(reply)["sha256"] == digest.hexdigest()


def report():
    starts = rng.sample(range(SIZE - 50_000), 100_000)
    ranges = [{"start": at, "end": at + rng.randint(1, 50_000), "count": rng.randint(1, 1000)} for at in starts]
    for at in range(0, len(ranges), 10_000):
        totals = call("edge", "POST", "/requests", {"ranges": ranges[at:at + 10_000]})
    assert totals["distinct_ranges"] == len(ranges)
    return ranges


server = start_server()
try:
    upload()
    ranges = report()
    first = [0] + [segment["end"] for segment in call("edge", "GET", "/layout")["segments"]]
    proposal = call("olga", "POST", "/proposal", {"max_segments": 4096, "fetch_charge": CHARGE})
    assert len(proposal["boundaries"]) == 4097
    assert proposal["comparison"]["current"]["total"] == cost(first, ranges)
    assert proposal["comparison"]["proposed"]["total"] == cost(proposal["boundaries"], ranges)
    assert proposal["comparison"]["savings"] > 0
    assert call("olga", "GET", "/proposal") == proposal
    call("olga", "POST", "/layouts", {"proposal": proposal["id"]})

    server.kill()
    server.wait()
    server = start_server()
    check_joins(1)
    check_joins(2)
    assert call("olga", "GET", "/requests")["requests"] == sum(wanted["count"] for wanted in ranges)
    call("olga", "DELETE", "/requests")

    server.terminate()
    assert server.wait(30) == 0
finally:
    server.kill()
