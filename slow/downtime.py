#!/usr/bin/env python3
"""Corrects the downtime of a hut whose every table of reports is full, all with the longest source.

It takes several minutes. Run it in an empty folder, with PROGRAM and PORT set.
"""
import pathlib
import sys
import time
from concurrent.futures import ProcessPoolExecutor

sys.path.insert(0, str(pathlib.Path(__file__).parent.parent / "test"))
from run import DAY, HOUR, Hut, Neighbor, age_of, bundle, processes, wait_until, with_crc16

ROWS, SESSIONS = 100_000, 16
SOURCE = f"//{'n' * 255}/{'s' * 255}"


class Address:
    def __init__(self, port):
        self.port = port


def bring(port, to, sequences, lifetime, payload):
    peak = Neighbor(Address(port), "peak")
    for sequence in sequences:
        endpoints = [[1, f"//{to}/"], [1, SOURCE], [1, 0]]
        peak.send(bundle(with_crc16([7, 0, 1, *endpoints, [0, sequence], lifetime]), payload))


def fill(hut, batch, to, lifetime, payload=b"x"):
    sequences = range(batch * ROWS, (batch + 1) * ROWS)
    with ProcessPoolExecutor(SESSIONS) as pool:
        shares = [sequences[i::SESSIONS] for i in range(SESSIONS)]
        for job in [pool.submit(bring, hut.port, to, share, lifetime, payload) for share in shares]:
            job.result()


def main():
    col = Hut("col", 0, "--ignore-calendar")
    fill(col, 0, "moor", 2000)
    wait_until(lambda: col.ask("CARGO")[0][1] == "0", 900)
    fill(col, 1, "lake", 9 * DAY)
    lake = Neighbor(col, "lake")
    for _ in range(ROWS):
        lake.receive()
    wait_until(lambda: col.ask("CARGO")[0][1] == "0")
    fill(col, 2, "glen", 9 * DAY)
    fill(col, 3, "col", 9 * DAY)
    col.kill()
    col.start()
    for hours in (72, 5):
        began = time.monotonic()
        assert col.ask(f"DOWNTIME {hours}h")[0] == ["OK"]
        print(f"DOWNTIME {hours}h took {time.monotonic() - began:.1f} s")
    col.kill()
    col.start()
    assert int(col.ask(f"READ {ROWS}")[0][3].removesuffix("s")) // 3600 == 6
    assert age_of(Neighbor(col, "glen").receive()) // HOUR == 6
    assert col.ask("DOWNTIME 3653d")[0] == ["OK"] and col.ask("INBOX")[0] == ["OK", "0"]


if __name__ == "__main__":
    try:
        main()
    finally:
        for process in processes:
            process.kill()
