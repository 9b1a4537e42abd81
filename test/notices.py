#!/usr/bin/env python3
"""Runs the built program on notices."""
import random

from rig import DAY, LARGEST_REPORT, Hut, Neighbor, bundle, primary_block, run, unpack_old_data, wait_until


def notice(sequence, payload, place=()):
    return bundle(primary_block("all", sequence, place, DAY, "~huts"), payload)


def an_earlier_builds_notice_is_listed():
    """That build took `POST dtn://all/~huts 2d Ice` and `POST all 2d Old`."""
    col = Hut("col", 0, "--ignore-calendar")
    assert col.wait_for_report(1, seconds=10) == b"Ice"
    assert col.ask("INBOX")[0] == col.ask("NOTICES")[0] == ["OK", "1"]
    assert col.ask("CARGO")[0][1] == "2"
    named_all = Hut("all", 1, "--neighbor", col.address)
    assert [named_all.wait_for_report(number) for number in (1, 2)] == [b"Ice", b"Old"]
    assert named_all.ask("NOTICES")[0] == ["OK", "1"]
    wait_until(lambda: col.ask("CARGO")[0][1] == "1")


def an_earlier_builds_odd_notices_hold_up_no_other():
    """By sequence number, that build took:

    1. a piece of a notice that's over 4 MiB
    2. a status report for every hut
    3. "So" of the report "Soup" for this hut, and then "ap" of a notice with the same ID
    4. the notice "Wind" in halves, of which it let the first go to a hut named all
    5. the notice "Snow" in halves
    """
    tarn = Hut("tarn", 2, "--ignore-calendar")
    assert tarn.wait_for_report(1, seconds=10) == b"Snow"
    assert tarn.ask("INBOX")[0] == ["OK", "1"] and tarn.ask("CARGO")[0][1] == "6"
    peak = Neighbor(tarn, "peak")
    peak.send(bundle(primary_block("tarn", 3, (2, 4), DAY), b"up"))
    peak.send(notice(4, b"Wi", (0, 4)))
    assert [tarn.ask(f"READ {number}")[1] for number in (2, 3)] == [b"Soup", b"Wind"]
    assert tarn.ask("NOTICES")[0] == ["OK", "2"] and tarn.ask("CARGO")[0][1] == "7"


def the_largest_notice_passes_a_full_inbox_and_enters_it_later():
    photo = random.Random(1).randbytes(LARGEST_REPORT)
    lake = Hut("lake", 3)
    glen = Hut("glen", 4, "--storage-mb", "5", "--transfer-mru", "5000", "--neighbor", lake.address)
    moor = Hut("moor", 5, "--neighbor", glen.address)
    assert glen.ask(f"UPLOAD glen 1h {LARGEST_REPORT}", bytes(LARGEST_REPORT))[0] == ["OK"]
    assert lake.ask(f"UPLOAD all 1h {LARGEST_REPORT}", photo)[0] == ["OK"]
    assert lake.ask("READ 1")[1] == photo and moor.wait_for_report(1) == photo
    glen.kill()
    glen.start()
    assert glen.ask("NOTICES")[0] == ["OK", "0"] and glen.ask("DELETE 1")[0] == ["OK"]
    assert glen.wait_for_report(2, seconds=10) == photo


def a_thousand_waiting_notices_enter_within_ten_seconds():
    cairn = Hut("cairn", 6, "--storage-mb", "1")
    assert cairn.ask(f"UPLOAD cairn 1h {1 << 20}", bytes(1 << 20))[0] == ["OK"]
    peak = Neighbor(cairn, "peak")
    for sequence in range(1000):
        peak.send(notice(sequence, b"%d" % sequence))
    assert cairn.ask("DELETE 1")[0] == ["OK"]
    assert cairn.wait_for_report(1001, seconds=10) == b"999"


def main():
    unpack_old_data()
    an_earlier_builds_notice_is_listed()
    an_earlier_builds_odd_notices_hold_up_no_other()
    the_largest_notice_passes_a_full_inbox_and_enters_it_later()
    a_thousand_waiting_notices_enter_within_ten_seconds()


if __name__ == "__main__":
    run(main)
