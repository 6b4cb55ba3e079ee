#!/usr/bin/env python3
"""Fills the built server's memory, and checks what has to work then. The counts are for a limit of
512 MiB, which slow/full_memory.sh runs, and are scaled down with MEMORY_MIB."""
import collections
import concurrent.futures
import contextlib
import itertools
import json
import os
import random
import socket
import time
import uuid

from server import Server, token_of

MEMORY_MIB = int(os.environ.get("MEMORY_MIB", 128))
LONG_NAMES = [letter * 200 for letter in "pqrs"]
ROLES = {"PUBLISHER": ["ann", "bob", *LONG_NAMES], "EDGE": ["edge"], "OPERATOR": ["olga", "otto"]}


def scaled(count):
    return count * MEMORY_MIB // 512


FILM = "/files/ann/film"
BIG_FILES = [f"/files/bob/big{i:03}" for i in range(scaled(200))]

# Together these fill a record.
REPORTS = [
    json.dumps({"ranges": [{"start": 5 * j, "end": 5 * j + 2} for j in range(first, first + 10_000)]})
    for first in range(0, 100_000, 10_000)
]


class FillableServer(Server):
    def __init__(self, port):
        super().__init__(port, ROLES, timeout=120, keeps_connections=True)

    def start(self, memory_mib=MEMORY_MIB):
        super().start(memory_mib)

    def upload(self, files, size):
        with concurrent.futures.ThreadPoolExecutor(4) as pool:
            list(pool.map(lambda file: self.expect(201, file.split("/")[2], "PUT", file, bytes(size)), files))

    def totals(self, file):
        return json.loads(self.expect(200, "olga", "GET", f"{file}/requests"))

    def report_fits(self, file, report, headers={}):
        """Sends a report, which may be refused only for memory."""
        reply = self.send("edge", "POST", f"{file}/requests", report, headers)
        answer = json.load(reply)
        assert reply.status == 200 or (reply.status, answer["error"]) == (507, "memory"), (reply.status, answer)
        return reply.status == 200

    def fill(self, files):
        """Fills these files' records in turn, until a report is refused. Returns how many are full."""
        for full, file in enumerate(files):
            for report in REPORTS:
                before = self.totals(file)
                if not self.report_fits(file, report):
                    assert self.totals(file) == before
                    return full
        return len(files)

    def propose_and_publish(self, file):
        terms = json.dumps({"max_segments": 4096, "fetch_charge": 0})
        proposal = json.loads(self.expect(201, "olga", "POST", f"{file}/proposal", terms))
        self.expect(201, "olga", "POST", f"{file}/layouts", json.dumps({"proposal": proposal["id"]}))

    @contextlib.contextmanager
    def stalled_downloads(self):
        request = f"GET {FILM}/content HTTP/1.1\r\nhost: localhost\r\nauthorization: Bearer {token_of('edge')}\r\n\r\n"
        with contextlib.ExitStack() as stack:
            clients = [stack.enter_context(socket.socket()) for _ in range(scaled(1000))]
            for client in clients:
                client.setsockopt(socket.SOL_SOCKET, socket.SO_RCVBUF, 4096)
                client.settimeout(60)
                client.connect(("127.0.0.1", self.port))
            for client in clients:
                client.sendall(request.encode())
            begun = collections.Counter(client.recv(12, socket.MSG_WAITALL) for client in clients)
            assert list(begun) == [b"HTTP/1.1 200"], begun
            yield

    def expect_room(self, full_file):
        self.propose_and_publish(full_file)
        with self.stalled_downloads():
            pass

    def clear(self, files, with_keys=False):
        for i, file in enumerate(files):
            headers = {"idempotency-key": file.split("/")[3]} if with_keys else {}
            self.expect(204, ROLES["OPERATOR"][i % 2], "DELETE", f"{file}/requests", headers=headers)

    def expect_memory_back(self):
        deadline = time.monotonic() + 60
        while not self.report_fits(BIG_FILES[0], REPORTS[0]):
            assert time.monotonic() < deadline, "reports are still refused"
            time.sleep(1)
        self.upload(["/files/bob/another"], 1)


def clear_every_file(server, name_size, with_keys, restarts):
    small_files = [f"/files/ann/{i:0{name_size}}" for i in range(scaled(100_000))]
    server.upload(small_files, 1)
    server.upload(BIG_FILES, 600_000)
    server.fill(BIG_FILES)
    server.clear(small_files, with_keys)
    if restarts:
        server.start()
    server.clear(BIG_FILES, with_keys)
    server.expect_memory_back()


def clears_under_keys(server):
    clear_every_file(server, name_size=30, with_keys=True, restarts=False)


def clears_around_a_restart(server):
    clear_every_file(server, name_size=200, with_keys=False, restarts=True)


def clears_after_uploads(server):
    """Uploads take what reports have left, and then the clears' keys have no room either."""
    server.start(2 * MEMORY_MIB)  # This leaves less for the uploads, which are slow.
    server.upload(BIG_FILES, 600_000)
    server.fill(BIG_FILES)
    server.start()

    def upload_until_refused(publisher):
        uploaded = []
        for i in itertools.count():
            file = f"/files/{publisher}/{publisher[0]}{i:0199}"
            reply = server.send(publisher, "PUT", file, b"x")
            text = reply.read()
            if reply.status != 201:
                assert reply.status == 507, (reply.status, text)
                return uploaded
            uploaded.append(file)

    with concurrent.futures.ThreadPoolExecutor(4) as pool:
        batches = list(pool.map(upload_until_refused, LONG_NAMES))
        list(pool.map(lambda files: server.clear(files, with_keys=True), batches))
    server.start()
    server.clear(BIG_FILES, with_keys=True)


def room_after_reports(server):
    server.upload([FILM], 32 << 20)
    server.upload(BIG_FILES, 600_000)
    assert server.fill(BIG_FILES) >= scaled(50)
    server.expect_room(BIG_FILES[0])
    server.start()
    server.expect_room(BIG_FILES[1])
    server.clear([BIG_FILES[2]])


def room_after_a_flood(server):
    """Many reports come at once, under keys, with scattered ranges and names of every length."""
    count = scaled(128)  # With this many, memory fills before any of their records does.
    files = [f"/files/{LONG_NAMES[0]}/{i:0{200 - 190 * i // count}}" for i in range(count)]
    server.upload([FILM], 32 << 20)
    server.upload(files + BIG_FILES, 600_000)
    assert server.fill(files[:1]) == 1

    def report_until_refused(file):
        rng, recorded = random.Random(file), 0
        while True:
            starts = rng.sample(range(599_000), rng.choice([1, 100, 10_000, 10_000]))
            report = json.dumps({"ranges": [{"start": at, "end": at + rng.randint(1, 1000)} for at in starts]})
            if not server.report_fits(file, report, {"idempotency-key": str(uuid.uuid4())}):
                assert server.totals(file)["requests"] == recorded
                return
            recorded += len(starts)

    with concurrent.futures.ThreadPoolExecutor(len(files)) as edges:
        list(edges.map(report_until_refused, files[1:]))
    terms = {"max_segments": 4096, "fetch_charge": 0, "max_segment_bytes": 200}
    server.expect(201, "olga", "POST", f"{files[0]}/proposal", json.dumps(terms))
    server.start()
    server.expect_room(files[0])
    with server.stalled_downloads():
        server.fill(BIG_FILES)
    server.clear(files, with_keys=True)


def more_records_than_fit(server):
    """An earlier version took this many at the usual limit."""
    server.start(3 * MEMORY_MIB)
    server.upload(BIG_FILES, 600_000)
    assert server.fill(BIG_FILES[:scaled(117)]) == scaled(117)
    totals = [server.totals(file) for file in BIG_FILES]

    server.start()
    assert server.fill(BIG_FILES[-1:]) == 0
    assert [server.totals(file) for file in BIG_FILES] == totals
    for file in BIG_FILES:
        assert server.expect(200, "edge", "GET", f"{file}/segments/0/600000") == bytes(600_000)

    server.start(2 * MEMORY_MIB)
    server.clear(BIG_FILES[scaled(40):])
    time.sleep(60)
    server.start()
    server.propose_and_publish(BIG_FILES[0])
    server.expect(200, "edge", "POST", f"{BIG_FILES[-1]}/requests", REPORTS[0])


CASES = [clears_after_uploads, room_after_reports, room_after_a_flood]
if MEMORY_MIB >= 512:  # These are slow, and show nothing more when they're scaled down.
    CASES += [clears_under_keys, clears_around_a_restart, more_records_than_fit]


def run(index):
    server, began = FillableServer(int(os.environ["PORT"]) + index), time.monotonic()
    try:
        server.start()
        CASES[index](server)
        print(f"{CASES[index].__name__}: {time.monotonic() - began:.0f} s")
    except Exception:
        print(f"{CASES[index].__name__} failed, and its log ends:", *server.log.read_text().splitlines()[-10:], sep="\n")
        raise
    finally:
        server.kill()


if __name__ == "__main__":
    with concurrent.futures.ProcessPoolExecutor(len(CASES)) as cases:
        list(cases.map(run, range(len(CASES))))
