#!/usr/bin/env python3
"""Expires everything in a hut that's full to every limit, and times how long its room stays taken.

It takes several minutes. Run it in an empty folder, with PROGRAM and PORT set.
"""
import pathlib
import sys
import time
from concurrent.futures import ProcessPoolExecutor

sys.path.append(str(pathlib.Path(__file__).parent.parent / "test"))  # for rig.py
from full_hut import ROWS, SESSIONS, SOURCE, Address, fill, fill_with_expired_and_delivered
from rig import DAY, Hut, Neighbor, bundle, run, wait_until, with_crc16

STORAGE = 256 << 20
PIECES = ROWS + STORAGE // 512
REPORT_SIZE = STORAGE // ROWS


def bring_pieces(port, numbers):
    """Each report for col gets six or seven pieces, and is never finished."""
    peak = Neighbor(Address(port), "peak")
    for number in numbers:
        piece, report = divmod(number, ROWS)
        endpoints = [[1, "//col/"], [1, SOURCE], [1, 0]]
        fields = [7, 1, 1, *endpoints, [0, 3 * ROWS + report], 9 * DAY, 380 * piece, REPORT_SIZE]
        peak.send(bundle(with_crc16(fields), bytes(380)))


def main():
    col = Hut("col", 0, "--ignore-calendar")
    fill_with_expired_and_delivered(col)
    fill(col, 2, "glen", 9 * DAY, bytes(REPORT_SIZE - 600))
    with ProcessPoolExecutor(SESSIONS) as pool:
        shares = [range(i, PIECES, SESSIONS) for i in range(SESSIONS)]
        for job in [pool.submit(bring_pieces, col.port, share) for share in shares]:
            job.result()
    col.kill()
    col.start()
    assert col.ask("DOWNTIME 30d")[0] == ["OK"]
    began = time.monotonic()
    wait_until(lambda: col.ask("CARGO")[0] == ["OK", "0", "0"])
    for _ in range(64):
        wait_until(lambda: col.ask(f"UPLOAD col 1d {4 << 20}", bytes(4 << 20))[0] == ["OK"])
    took = time.monotonic() - began
    print(f"the cargo was empty and the inbox had been filled again after {took:.1f} s")
    assert took < 60


if __name__ == "__main__":
    run(main)
