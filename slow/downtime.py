#!/usr/bin/env python3
"""Corrects the downtime of a hut whose every table of reports is full, all with the longest source.

It takes several minutes. Run it in an empty folder, with PROGRAM and PORT set.
"""
import pathlib
import sys
import time

sys.path.append(str(pathlib.Path(__file__).parent.parent / "test"))  # for rig.py
from full_hut import ROWS, fill, fill_with_expired_and_delivered
from rig import DAY, HOUR, Hut, Neighbor, age_of, run


def main():
    col = Hut("col", 0, "--ignore-calendar")
    fill_with_expired_and_delivered(col)
    fill(col, 2, "glen", 9 * DAY)
    fill(col, 3, "col", 9 * DAY)
    col.kill()
    col.start()
    for hours in (72, 5):
        began = time.monotonic()
        assert col.ask(f"DOWNTIME {hours}h")[0] == ["OK"]
        print(f"DOWNTIME {hours}h took {time.monotonic() - began:.1f} s")
    col.kill()
    col.start()
    assert col.listed_age(ROWS) // 3600 == 6
    assert age_of(Neighbor(col, "glen").receive()) // HOUR == 6
    assert col.ask("DOWNTIME 3653d")[0] == ["OK"] and col.ask("INBOX")[0] == ["OK", "0"]


if __name__ == "__main__":
    run(main)
