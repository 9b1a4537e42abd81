#!/usr/bin/env python3
"""Expires everything in the built program at once. slow/room.py does it to a full hut."""
import time
from concurrent.futures import ThreadPoolExecutor

from rig import Hut, Neighbor, run, wait_until


def expired_reports_give_up_their_room(name, small_to, large_to):
    hut = Hut(name, 0, "--ignore-calendar", "--storage-mb", "8")
    with ThreadPoolExecutor(20) as pool:
        list(pool.map(lambda _: hut.post_many(f"POST {small_to} 1d x\n".encode(), 1000), range(20)))
    if small_to != name:
        neighbor = Neighbor(hut, small_to)
        for _ in range(20_000):
            neighbor.receive()
        wait_until(lambda: hut.ask("CARGO")[0] == ["OK", "0", "0"])
        neighbor.socket.shutdown(2)
    for _ in range(2):
        assert hut.ask(f"UPLOAD {large_to} 2d 4000000", bytes(4_000_000))[0] == ["OK"]
    hut.kill()
    hut.start()
    assert hut.ask("DOWNTIME 3d")[0] == ["OK"]
    time.sleep(10)
    assert hut.ask("CARGO")[0] == ["OK", "0", "0"]
    for to in ("all", name):
        assert hut.ask(f"UPLOAD {to} 1d 1000000", bytes(1_000_000))[0] == ["OK"]
    hut.kill()


def main():
    expired_reports_give_up_their_room("col", "lake", "glen")
    expired_reports_give_up_their_room("tarn", "tarn", "tarn")


if __name__ == "__main__":
    run(main)
