#!/usr/bin/env python3
"""Takes one file from upload to a new layout and back on the built server, with the longest names,
the largest reports, the most ranges and the most segments, and then damages it. FILE_BYTES sets the
file's size and RETIRING how many layouts are left retiring, as slow/largest_file.sh does."""
import bisect
import collections
import hashlib
import itertools
import json
import math
import os
import random
import time

from server import Server

SIZE = int(os.environ.get("FILE_BYTES", 100_000_000))
PUBLISHER, NAME = "p" * 200, "f" * 200
FILE = f"/files/{PUBLISHER}/{NAME}"
CHARGE = 100
ROLES = {"PUBLISHER": [PUBLISHER], "EDGE": ["edge"], "OPERATOR": ["olga"]}

# Layouts 2 and 3 are restored in turn, so the last has the number RETIRING + 1, and has layout 3's
# boundaries only if that's odd. The checks after the restart expect those.
RETIRING = int(os.environ.get("RETIRING", 4))
assert RETIRING % 2 == 0


def chunks(pattern, start, end):
    """Yields a part of the file, which repeats `pattern`."""
    while start < end:
        at = start % len(pattern)
        chunk = pattern[at:at + end - start]
        yield chunk
        start += len(chunk)


def call(server, status, name, method, path, value=None, under=FILE):
    """Sends JSON and returns JSON, and prints how long that took."""
    began = time.monotonic()
    text = server.expect(status, name, method, under + path, value and json.dumps(value))
    print(f"{method} {path}: {time.monotonic() - began:.2f} s")
    return text and json.loads(text)


def cost(boundaries, ranges):
    total = 0
    for wanted in ranges:
        first = bisect.bisect_right(boundaries, wanted["start"]) - 1
        last = bisect.bisect_left(boundaries, wanted["end"])
        waste = wanted["start"] - boundaries[first] + boundaries[last] - wanted["end"]
        total += wanted["count"] * (waste + CHARGE * (last - first))
    return total


def largest_segment(boundaries):
    return max(end - start for start, end in zip(boundaries, boundaries[1:]))


def current_boundaries(server):
    return [0] + [segment["end"] for segment in call(server, 200, "edge", "GET", "/layout")["segments"]]


def least_cost(ranges, offsets, max_size, penalty):
    """The least that any layout that fits and is cut at `offsets` costs, if each of its segments also
    costs `penalty`. The planner divides and conquers. This keeps a queue of the starts that may yet be
    the best."""
    starting, ending = collections.Counter(), collections.Counter()
    for wanted in ranges:
        starting[wanted["start"]] += wanted["count"]
        ending[wanted["end"]] += wanted["count"]
    started = [0, *itertools.accumulate(starting[offset] for offset in offsets)]
    ended = list(itertools.accumulate(ending[offset] for offset in offsets))
    best, count = [0], len(offsets)

    def by_way_of(start, end):
        if offsets[end] - offsets[start] > max_size:
            return math.inf
        return best[start] + (offsets[end] - offsets[start] + CHARGE) * (started[end] - ended[start]) + penalty

    queue = collections.deque([(0, 1)])  # Each is a start, and the first end that it's the best for.
    for at in range(1, count):
        while len(queue) > 1 and queue[1][1] <= at:
            queue.popleft()
        best.append(by_way_of(queue[0][0], at))
        while queue[-1][1] > at and by_way_of(at, queue[-1][1]) <= by_way_of(*queue[-1]):
            queue.pop()
        rival, since = queue[-1]
        wins_from = bisect.bisect_left(
            range(count), True, max(since, at + 1), key=lambda end: by_way_of(at, end) <= by_way_of(rival, end))
        if wins_from < count:
            queue.append((at, wins_from))
    return best[-1] - sum(wanted["count"] * (wanted["end"] - wanted["start"]) for wanted in ranges)


def propose_cheapest(server, ranges, size_limit=None):
    """Whatever the penalty, no layout within the limit costs less than the least cost with it, less a
    penalty for each segment allowed. The cheapest meets that if it's what the last segment saved."""
    terms = {"fetch_charge": CHARGE}
    allowed = {0, SIZE} | {wanted[side] for wanted in ranges for side in ("start", "end")}
    if size_limit:
        terms["max_segment_bytes"] = size_limit
        allowed |= {*range(0, SIZE, size_limit), *current_boundaries(server)}

    shorter = call(server, 201, "olga", "POST", "/proposal", terms | {"max_segments": 4095})
    proposal = call(server, 201, "olga", "POST", "/proposal", terms | {"max_segments": 4096})
    max_size = size_limit or SIZE
    assert allowed.issuperset(proposal["boundaries"]) and largest_segment(proposal["boundaries"]) <= max_size
    total = cost(proposal["boundaries"], ranges)
    penalty = cost(shorter["boundaries"], ranges) - total
    assert len(proposal["boundaries"]) == 4097 and penalty > 0
    assert total == least_cost(ranges, sorted(allowed), max_size, penalty) - penalty * 4096
    return proposal


def restore_in_turn(server, ranges, second):
    """Layouts 2 and 3 are each the cheapest at a charge of their own, so they can take turns."""
    charges = {2: CHARGE, 3: SIZE // 10_000}
    third = call(server, 201, "olga", "POST", "/proposal", {"max_segments": 4096, "fetch_charge": charges[3]})
    assert len(third["boundaries"]) == 4097
    call(server, 201, "olga", "POST", "/layouts", {"proposal": third["id"]})

    savings = cost(third["boundaries"], ranges) - cost(second["boundaries"], ranges)
    for number in range(4, RETIRING + 2):
        earlier = 2 + number % 2
        restored = call(server, 201, "olga", "POST", f"/layouts/{earlier}/restore", {"fetch_charge": charges[earlier]})
        assert restored["number"] == number
        assert restored["comparison"]["savings"] == (savings if earlier == 2 else third["comparison"]["savings"])
    return third["boundaries"]


def check_listed(server, boundaries):
    largest, ceiling = largest_segment(boundaries), call(server, 200, "olga", "GET", "/ceiling", under="")["bytes"]
    listed = call(server, 200, "olga", "GET", "/ceiling/files", under="")["files"]
    assert ceiling == 4 << 20
    assert [file["largest_segment"] for file in listed] == ([largest] if largest > ceiling else [])


def check_joins(server, pattern, number):
    at = 0
    for segment in call(server, 200, "edge", "GET", f"/layouts/{number}")["segments"]:
        reply = server.send("edge", "GET", segment["url"])
        assert reply.status == 200
        assert all(reply.read(len(chunk)) == chunk for chunk in chunks(pattern, at, segment["end"])), segment
        assert reply.read() == b""
        at = segment["end"]
    assert at == SIZE


def upload(server, pattern):
    digest = hashlib.sha256()
    for chunk in chunks(pattern, 0, SIZE):
        digest.update(chunk)
    began = time.monotonic()
    reply = server.expect(201, PUBLISHER, "PUT", FILE, chunks(pattern, 0, SIZE), {"content-length": SIZE})
    print(f"upload: {time.monotonic() - began:.2f} s")
    assert json.loads(reply)["sha256"] == digest.hexdigest()


def check_damage(server, pattern):
    """A change to the last byte breaks off the whole file, but not a small read that's clear of it."""
    [stored] = (server.data / "contents").iterdir()
    with stored.open("r+b") as file:
        file.seek(SIZE - 1)
        file.write(bytes([pattern[(SIZE - 1) % len(pattern)] ^ 1]))

    reply, at = server.send("edge", "GET", FILE + "/content"), 0
    assert reply.status == 200
    while arrived := reply.read(1 << 20):
        assert arrived == b"".join(chunks(pattern, at, at + len(arrived)))
        at += len(arrived)
    assert SIZE - (1 << 20) <= at < SIZE == int(reply.getheader("content-length"))
    [line] = [line for line in server.log.read_text().splitlines() if "copy of" in line]
    assert PUBLISHER in line and NAME in line

    end, began = SIZE - (1 << 20) - 1, time.monotonic()
    part = server.expect(206, "edge", "GET", FILE + "/content", headers={"range": f"bytes={end - 100}-{end - 1}"})
    assert part == b"".join(chunks(pattern, end - 100, end))
    print(f"small read: {time.monotonic() - began:.4f} s")


def scattered_ranges(rng):
    starts = rng.sample(range(SIZE - 50_000), 100_000)
    return [{"start": at, "end": at + rng.randint(1, 50_000), "count": rng.randint(1, 1000)} for at in starts]


def even_ranges():
    """So many cuts save the same amount that no penalty gives just the limit's number of segments."""
    step = SIZE // 100_000
    return [{"start": i * step + 1, "end": i * step + step // 2, "count": 1} for i in range(100_000)]


def report(server, ranges):
    for at in range(0, len(ranges), 10_000):
        totals = call(server, 200, "edge", "POST", "/requests", {"ranges": ranges[at:at + 10_000]})
    assert totals["distinct_ranges"] == len(ranges)


def check_proposal_with_ties(server):
    ranges = even_ranges()
    report(server, ranges)
    propose_cheapest(server, ranges)
    call(server, 204, "olga", "DELETE", "/requests")


def publish_cheapest(server, ranges):
    """Returns the proposal that becomes layout 2."""
    first = current_boundaries(server)
    proposal = propose_cheapest(server, ranges)
    assert proposal["comparison"]["current"]["total"] == cost(first, ranges)
    assert proposal["comparison"]["proposed"]["total"] == cost(proposal["boundaries"], ranges)
    assert proposal["comparison"]["savings"] > 0
    assert call(server, 200, "olga", "GET", "/proposal") == proposal
    call(server, 201, "olga", "POST", "/layouts", {"proposal": proposal["id"]})
    return proposal


def check_all_outlasts_a_kill(server, pattern, ranges, boundaries):
    call(server, 200, "olga", "PUT", "/ceiling", {"bytes": 4 << 20}, under="")
    server.start()
    assert current_boundaries(server) == boundaries
    assert len(call(server, 200, "edge", "GET", "/layout")["retiring"]) == RETIRING
    check_listed(server, boundaries)
    check_joins(server, pattern, 1)
    check_joins(server, pattern, 2)
    assert call(server, 200, "olga", "GET", "/requests")["requests"] == sum(wanted["count"] for wanted in ranges)
    call(server, 204, "olga", "DELETE", "/requests")


def main():
    rng = random.Random(1)
    pattern = rng.randbytes(1_000_003)  # No segment has this size.
    ranges = scattered_ranges(rng)
    server = Server(int(os.environ["PORT"]), ROLES, timeout=600)
    try:
        server.start()
        upload(server, pattern)
        check_proposal_with_ties(server)

        report(server, ranges)
        propose_cheapest(server, ranges, size_limit=SIZE // 4000)
        second = publish_cheapest(server, ranges)
        last_boundaries = restore_in_turn(server, ranges, second)
        check_all_outlasts_a_kill(server, pattern, ranges, last_boundaries)

        check_damage(server, pattern)
        server.stop()
    finally:
        server.kill()
        print(server.log.read_text())


if __name__ == "__main__":
    main()
