#!/usr/bin/env python3
"""Sends a notice from the built program to more neighbors than it keeps a record of."""
import io
import random
import time

from rig import Hut, Neighbor, run, uncbor


def a_hundred_neighbors_each_get_every_fragment_once():
    col = Hut("col", 0)
    received = {Neighbor(col, f"hut{i}", transfer_mru=4000): b"" for i in range(100)}
    photo = random.Random(1).randbytes(100_000)
    assert col.ask(f"UPLOAD all 1d {len(photo)}", photo)[0] == ["OK"]
    began = time.monotonic()
    while waiting := [neighbor for neighbor, so_far in received.items() if so_far != photo]:
        for neighbor in waiting:
            primary, *_, payload = uncbor(io.BytesIO(neighbor.receive()))
            assert primary[8:10] == [len(received[neighbor]), len(photo)]
            received[neighbor] += payload[4]
    assert time.monotonic() - began < 10


if __name__ == "__main__":
    run(a_hundred_neighbors_each_get_every_fragment_once)
