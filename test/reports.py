#!/usr/bin/env python3
"""Runs the built program with real sockets, real kills and the largest reports."""
import random
from concurrent.futures import ThreadPoolExecutor

from rig import DAY, LARGEST_REPORT, Hut, Neighbor, age_of, bundle, primary_block, run, wait_until

SMALL_FRAGMENT = 950


def overlapping_pieces_survive_a_kill(col, rng):
    report = rng.randbytes(LARGEST_REPORT)
    starts = list(range(0, len(report), 1 << 16)) * 2
    rng.shuffle(starts)
    for half in (starts[:50], starts[50:]):
        assert col.ask("INBOX")[0] == ["OK", "0"]
        neighbor = Neighbor(col, "peak")
        for start in half:
            primary = primary_block("col", 1, (start, len(report)))
            neighbor.send(bundle(primary, report[start : start + 100_000]))
        col.kill()
        col.start()
    assert col.ask("INBOX")[0] == ["OK", "1"] and col.wait_for_report(1) == report


def a_relayed_bundle_keeps_its_primary_block(col, rng):
    primary, report = primary_block("glen", 2), rng.randbytes(LARGEST_REPORT)
    Neighbor(col, "peak").send(bundle(primary, report))
    relayed = Neighbor(col, "glen").receive()
    assert relayed.startswith(b"\x9f" + primary) and relayed[:-6].endswith(report)
    wait_until(lambda: col.ask("CARGO")[0] == ["OK", "0", "0"])


def ever_older_fragments_age_their_whole_report(col, rng):
    """This would take minutes if each fragment made the hut rewrite those before it."""
    report = rng.randbytes(LARGEST_REPORT)
    starts = range(0, len(report), SMALL_FRAGMENT)
    peak = Neighbor(col, "peak")
    for seconds, start in enumerate(starts):
        primary = primary_block("scree", 3, (start, len(report)), DAY)
        peak.send(bundle(primary, report[start : start + SMALL_FRAGMENT], 1000 * seconds))
    scree = Neighbor(col, "scree")
    for _ in starts:
        assert age_of(scree.receive()) >= 4_415_000
    wait_until(lambda: col.ask("CARGO")[0] == ["OK", "0", "0"])


def many_neighbors_deliver_each_report_once(col):
    def bring_all(neighbor):
        for sequence in range(100, 110):
            neighbor.send(bundle(primary_block("col", sequence), b"Ice"))

    with ThreadPoolExecutor(20) as pool:
        list(pool.map(bring_all, [Neighbor(col, f"hut{i}") for i in range(20)]))
    assert col.ask("INBOX")[0] == ["OK", "11"]


def the_largest_reports_cross_in_both_directions(col, rng):
    lake = Hut("lake", 1, "--transfer-mru", "50000")
    there, back = rng.randbytes(LARGEST_REPORT), rng.randbytes(LARGEST_REPORT)
    assert col.ask(f"UPLOAD lake 1h {len(there)}", there)[0] == ["OK"]
    assert lake.ask(f"UPLOAD col 1h {len(back)}", back)[0] == ["OK"]
    relay = Hut("pass", 2, "--neighbor", col.address, "--neighbor", lake.address)
    assert lake.wait_for_report(1) == there and col.wait_for_report(12) == back
    for hut in (relay, lake, col):
        hut.process.terminate()
        assert hut.process.wait(20) == 0


def a_mesh_carries_one_copy_of_a_report(rng):
    """Each hut's name and limit make it cut the report differently."""
    limits = {"tarn": 50000, "ridge": 20000, "refuge": 8000, "glacier": 100000, "summit": 4000}
    huts = []
    for index, (name, limit) in enumerate(limits.items()):
        calls = [word for hut in huts for word in ("--neighbor", hut.address)]
        huts.append(Hut(name, index, "--transfer-mru", str(limit), *calls))
    report = rng.randbytes(1 << 20)
    assert huts[0].ask(f"UPLOAD valley 1h {len(report)}", report)[0] == ["OK"]
    valley = Hut("valley", len(huts), "--neighbor", huts[-1].address)
    assert valley.wait_for_report(1) == report
    for hut in huts:
        assert int(hut.ask("CARGO")[0][2]) < 1.25 * len(report)


def large_reports_in_small_fragments_all_finish(rng):
    """That's over 100,000 loose pieces. Each report has its own session, to share the syncs."""
    hut = Hut("cairn", 6, "--transfer-mru", "1024")
    reports = [rng.randbytes(LARGEST_REPORT) for _ in range(24)]
    starts = range(0, LARGEST_REPORT, SMALL_FRAGMENT)

    def bring(sequence, starts):
        peak = Neighbor(hut, "peak")
        for start in starts:
            primary = primary_block("cairn", sequence, (start, LARGEST_REPORT), DAY)
            peak.send(bundle(primary, reports[sequence][start : start + SMALL_FRAGMENT]))

    with ThreadPoolExecutor(24) as pool:
        list(pool.map(lambda sequence: bring(sequence, starts[:-10]), range(24)))
    for sequence in range(24):
        bring(sequence, starts[-10:])
    assert hut.ask("INBOX")[0] == ["OK", "24"]
    assert [hut.ask(f"READ {number}")[1] for number in range(1, 25)] == reports


def main():
    rng = random.Random(1)
    col = Hut("col", 0)
    overlapping_pieces_survive_a_kill(col, rng)
    a_relayed_bundle_keeps_its_primary_block(col, rng)
    ever_older_fragments_age_their_whole_report(col, rng)
    many_neighbors_deliver_each_report_once(col)
    the_largest_reports_cross_in_both_directions(col, rng)
    a_mesh_carries_one_copy_of_a_report(rng)
    large_reports_in_small_fragments_all_finish(rng)


if __name__ == "__main__":
    run(main)
