#!/usr/bin/env python3
"""Has a neighbor refuse every bundle in a full cargo of the built program's, and then call again."""
import struct
from concurrent.futures import ThreadPoolExecutor

from rig import Hut, Neighbor, run

ROWS = 100_000
NO_RESOURCES = 2


def refuse(neighbor):
    """Refuses a transfer of one segment."""
    _, _, transfer, extensions_size, size = neighbor.read(">BBQIQ")
    assert extensions_size == 0
    neighbor.input.read(size)
    neighbor.socket.sendall(struct.pack(">BBQ", 3, NO_RESOURCES, transfer))


def a_full_cargo_of_refusals_holds_up_no_report():
    col = Hut("col", 0)
    with ThreadPoolExecutor(50) as pool:
        list(pool.map(lambda _: col.post_many(b"POST tarn 1d x\n", ROWS // 50 - 1), range(50)))
    col.post_many(b"POST all 1d x\n", 49)
    lake = Neighbor(col, "lake")
    for _ in range(ROWS - 1):
        refuse(lake)
    lake.socket.shutdown(2)
    assert col.ask("POST lake 1d Send the doctor")[0] == ["OK"]
    assert b"Send the doctor" in Neighbor(col, "lake").receive()


if __name__ == "__main__":
    run(a_full_cargo_of_refusals_holds_up_no_report)
