#!/usr/bin/env python3
"""Runs the built program with real sockets, real kills and the largest reports.

The neighbor here is written from the RFCs, and shares no code with the hut.
The test runner sets PROGRAM and PORT.
"""
import io
import os
import random
import socket
import struct
import subprocess
import time
from concurrent.futures import ThreadPoolExecutor

LARGEST_REPORT = 4 << 20
SMALL_FRAGMENT = 950
HOUR, DAY = 3_600_000, 86_400_000
START, END = 2, 1
processes = []


class Hut:
    def __init__(self, name, index, *options):
        self.port = int(os.environ["PORT"]) + 2 * index
        self.address = f"127.0.0.1:{self.port}"
        self.command = [os.environ["PROGRAM"], "--node", name, "--data", name, *options]
        self.command += ["--listen", self.address, "--desk", str(self.port + 1)]
        self.start()

    def start(self):
        self.process = subprocess.Popen(self.command, stdout=subprocess.PIPE)
        processes.append(self.process)
        for _ in range(2):
            assert self.process.stdout.readline(), "the hut didn't start"

    def kill(self):
        self.process.kill()
        self.process.wait()

    def ask(self, line, body=b""):
        """Returns the words of the reply's first line, and the report that a READ gives."""
        with connect(self.port + 1) as desk:
            desk.sendall(line.encode() + b"\n" + body)
            replies = desk.makefile("rb")
            words = replies.readline().decode().split()
            return words, replies.read(int(words[4])) if len(words) == 5 else None

    def wait_for_report(self, number, seconds=120):
        wait_until(lambda: self.ask(f"READ {number}")[1] is not None, seconds)
        return self.ask(f"READ {number}")[1]


def wait_until(holds, seconds=120):
    deadline = time.monotonic() + seconds
    while not holds():
        assert time.monotonic() < deadline, "it didn't happen in time"
        time.sleep(0.1)


def connect(port):
    return socket.create_connection(("127.0.0.1", port), timeout=60)


def cbor(value):
    def head(major, n):
        if n < 24:
            return bytes([major << 5 | n])
        power = next(power for power in range(4) if n < 1 << (8 << power))
        return bytes([major << 5 | 24 + power]) + n.to_bytes(1 << power, "big")

    if isinstance(value, int):
        return head(0, value)
    if isinstance(value, list):
        return head(4, len(value)) + b"".join(map(cbor, value))
    if isinstance(value, str):
        return head(3, len(value)) + value.encode()
    return head(2, len(value)) + value


def with_crc16(fields):
    block, crc = cbor(fields + [b"\0\0"]), 0xFFFF
    for byte in block:
        crc ^= byte
        for _ in range(8):
            crc = crc >> 1 ^ (0x8408 if crc & 1 else 0)
    return block[:-2] + struct.pack(">H", crc ^ 0xFFFF)


def primary_block(to, sequence, place=(), lifetime=HOUR, service=""):
    endpoints = [[1, f"//{to}/{service}"], [2, [9, 1]], [1, 0]]
    return with_crc16([7, 1 if place else 0, 1, *endpoints, [0, sequence], lifetime, *place])


def bundle(primary, payload, age=0):
    return b"\x9f" + primary + cbor([7, 2, 0, 0, cbor(age)]) + cbor([1, 1, 0, 0, payload]) + b"\xff"


def uncbor(stream):
    """Reads one value, or returns None at the end of an array of indefinite length."""
    major, n = divmod(stream.read(1)[0], 32)
    if n == 31:
        return list(iter(lambda: uncbor(stream), None)) if major == 4 else None
    if n >= 24:
        n = int.from_bytes(stream.read(1 << n - 24), "big")
    if major == 4:
        return [uncbor(stream) for _ in range(n)]
    return n if major == 0 else stream.read(n)


def age_of(encoded):
    _, *blocks = uncbor(io.BytesIO(encoded))
    [age] = [block[4] for block in blocks if block[0] == 7]
    return uncbor(io.BytesIO(age))


class Neighbor:
    def __init__(self, hut, name, transfer_mru=1 << 30):
        self.socket = connect(hut.port)
        self.input = self.socket.makefile("rb")
        self.socket.sendall(b"dtn!\4\0")
        assert self.input.read(6) == b"dtn!\4\0"
        node = f"dtn://{name}/".encode()
        self.socket.sendall(struct.pack(">BHQQH", 7, 0, 1 << 20, transfer_mru, len(node)) + node + bytes(4))
        kind, _, self.segment_mru, _, node_size = self.read(">BHQQH")
        assert kind == 7 and self.input.read(node_size + 4).endswith(b"/\0\0\0\0")
        self.transfer = 0

    def read(self, layout):
        return struct.unpack(layout, self.input.read(struct.calcsize(layout)))

    def send(self, encoded):
        for at in range(0, len(encoded), self.segment_mru):
            part = encoded[at : at + self.segment_mru]
            flags = START * (at == 0) | END * (at + len(part) == len(encoded))
            header = struct.pack(">BBQ", 1, flags, self.transfer) + bytes(4 if at == 0 else 0)
            self.socket.sendall(header + struct.pack(">Q", len(part)) + part)
            assert self.read(">BBQQ") == (2, flags, self.transfer, at + len(part))
        self.transfer += 1

    def receive(self):
        encoded, flags = b"", 0
        while not flags & END:
            kind, flags, transfer = self.read(">BBQ")
            assert kind == 1
            if flags & START:
                self.input.read(*self.read(">I"))
            encoded += self.input.read(*self.read(">Q"))
            self.socket.sendall(struct.pack(">BBQQ", 2, flags, transfer, len(encoded)))
        return encoded


def overlapping_pieces_survive_a_kill(col, rng):
    report = rng.randbytes(LARGEST_REPORT)
    starts = list(range(0, len(report), 1 << 16)) * 2
    rng.shuffle(starts)
    for half in (starts[:50], starts[50:]):
        assert col.ask("INBOX")[0] == ["OK", "0"]
        neighbor = Neighbor(col, "peak")
        for start in half:
            primary = primary_block("col", 1, (start, len(report)))
            neighbor.send(bundle(primary, report[start : start + 100_000]))
        col.kill()
        col.start()
    assert col.ask("INBOX")[0] == ["OK", "1"] and col.wait_for_report(1) == report


def a_relayed_bundle_keeps_its_primary_block(col, rng):
    primary, report = primary_block("glen", 2), rng.randbytes(LARGEST_REPORT)
    Neighbor(col, "peak").send(bundle(primary, report))
    relayed = Neighbor(col, "glen").receive()
    assert relayed.startswith(b"\x9f" + primary) and relayed[:-6].endswith(report)
    wait_until(lambda: col.ask("CARGO")[0] == ["OK", "0", "0"])


def ever_older_fragments_age_their_whole_report(col, rng):
    """This would take minutes if each fragment made the hut rewrite those before it."""
    report = rng.randbytes(LARGEST_REPORT)
    starts = range(0, len(report), SMALL_FRAGMENT)
    peak = Neighbor(col, "peak")
    for seconds, start in enumerate(starts):
        primary = primary_block("scree", 3, (start, len(report)), DAY)
        peak.send(bundle(primary, report[start : start + SMALL_FRAGMENT], 1000 * seconds))
    scree = Neighbor(col, "scree")
    for _ in starts:
        assert age_of(scree.receive()) >= 4_415_000
    wait_until(lambda: col.ask("CARGO")[0] == ["OK", "0", "0"])


def many_neighbors_deliver_each_report_once(col):
    def bring_all(neighbor):
        for sequence in range(100, 110):
            neighbor.send(bundle(primary_block("col", sequence), b"Ice"))

    with ThreadPoolExecutor(20) as pool:
        list(pool.map(bring_all, [Neighbor(col, f"hut{i}") for i in range(20)]))
    assert col.ask("INBOX")[0] == ["OK", "11"]


def the_largest_reports_cross_in_both_directions(col, rng):
    lake = Hut("lake", 1, "--transfer-mru", "50000")
    there, back = rng.randbytes(LARGEST_REPORT), rng.randbytes(LARGEST_REPORT)
    assert col.ask(f"UPLOAD lake 1h {len(there)}", there)[0] == ["OK"]
    assert lake.ask(f"UPLOAD col 1h {len(back)}", back)[0] == ["OK"]
    relay = Hut("pass", 2, "--neighbor", col.address, "--neighbor", lake.address)
    assert lake.wait_for_report(1) == there and col.wait_for_report(12) == back
    for hut in (relay, lake, col):
        hut.process.terminate()
        assert hut.process.wait(20) == 0


def a_mesh_carries_one_copy_of_a_report(rng):
    """Each hut's name and limit make it cut the report differently."""
    limits = {"tarn": 50000, "ridge": 20000, "refuge": 8000, "glacier": 100000, "summit": 4000}
    huts = []
    for index, (name, limit) in enumerate(limits.items()):
        calls = [word for hut in huts for word in ("--neighbor", hut.address)]
        huts.append(Hut(name, index, "--transfer-mru", str(limit), *calls))
    report = rng.randbytes(1 << 20)
    assert huts[0].ask(f"UPLOAD valley 1h {len(report)}", report)[0] == ["OK"]
    valley = Hut("valley", len(huts), "--neighbor", huts[-1].address)
    assert valley.wait_for_report(1) == report
    for hut in huts:
        assert int(hut.ask("CARGO")[0][2]) < 1.25 * len(report)


def large_reports_in_small_fragments_all_finish(rng):
    """That's over 100,000 loose pieces. Each report has its own session, to share the syncs."""
    hut = Hut("cairn", 6, "--transfer-mru", "1024")
    reports = [rng.randbytes(LARGEST_REPORT) for _ in range(24)]
    starts = range(0, LARGEST_REPORT, SMALL_FRAGMENT)

    def bring(sequence, starts):
        peak = Neighbor(hut, "peak")
        for start in starts:
            primary = primary_block("cairn", sequence, (start, LARGEST_REPORT), DAY)
            peak.send(bundle(primary, reports[sequence][start : start + SMALL_FRAGMENT]))

    with ThreadPoolExecutor(24) as pool:
        list(pool.map(lambda sequence: bring(sequence, starts[:-10]), range(24)))
    for sequence in range(24):
        bring(sequence, starts[-10:])
    assert hut.ask("INBOX")[0] == ["OK", "24"]
    assert [hut.ask(f"READ {number}")[1] for number in range(1, 25)] == reports


def main():
    rng = random.Random(1)
    col = Hut("col", 0)
    overlapping_pieces_survive_a_kill(col, rng)
    a_relayed_bundle_keeps_its_primary_block(col, rng)
    ever_older_fragments_age_their_whole_report(col, rng)
    many_neighbors_deliver_each_report_once(col)
    the_largest_reports_cross_in_both_directions(col, rng)
    a_mesh_carries_one_copy_of_a_report(rng)
    large_reports_in_small_fragments_all_finish(rng)


if __name__ == "__main__":
    try:
        main()
    finally:
        for process in processes:
            process.kill()
