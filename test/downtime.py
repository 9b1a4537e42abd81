#!/usr/bin/env python3
"""Runs the built program on DOWNTIME."""
import time
from concurrent.futures import ThreadPoolExecutor

from rig import DAY, HOUR, Hut, Neighbor, age_of, bundle, connect, primary_block, run, unpack_old_data


def an_earlier_builds_reports_are_corrected():
    """That build took `POST dtn://all/~huts 2d Ice` and `POST all 2d Old`."""
    col = Hut("col", 0, "--ignore-calendar")
    assert col.wait_for_report(1, seconds=10) == b"Ice"
    assert col.ask("POST col 1h Soup")[0] == ["OK"]
    before = col.listed_age(1) - 3600
    for hours in (30, 5):
        assert col.ask(f"DOWNTIME {hours}h")[0] == ["OK"]
        assert 0 <= col.listed_age(1) - before - hours * 3600 < 30 and col.listed_age(2) < 30
    col.kill()
    col.start()
    glen = Neighbor(col, "glen")
    assert [age_of(glen.receive()) // HOUR for _ in range(2)] == [6, 6]


def a_kill_never_leaves_a_correction_half_made():
    """The hut corrects these in six batches. slow/downtime.py has a full hut."""
    lake = Hut("lake", 1, "--ignore-calendar")

    def bring(sequences):
        peak = Neighbor(lake, "peak")
        for sequence in sequences:
            peak.send(bundle(primary_block("lake", sequence, lifetime=99 * DAY), b"Ice"))

    def days_old():
        [days] = {lake.listed_age(number) // 86_400 for number in range(1, 6001, 250)}
        return days

    with ThreadPoolExecutor(20) as pool:
        list(pool.map(bring, [range(first, 6000, 20) for first in range(20)]))
    lake.kill()
    lake.start()
    for delay in (0.005, 0.02, 0.05):
        before = days_old()
        with connect(lake.port + 1) as desk:
            desk.sendall(b"DOWNTIME 2d\n")
            time.sleep(delay)
            lake.kill()
        lake.start()
        assert days_old() in (before, before + 2)
    before = days_old()
    assert lake.ask("DOWNTIME 2d")[0] == ["OK"] and days_old() == before + 2


def main():
    unpack_old_data()
    an_earlier_builds_reports_are_corrected()
    a_kill_never_leaves_a_correction_half_made()


if __name__ == "__main__":
    run(main)
