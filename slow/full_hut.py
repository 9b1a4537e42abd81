"""What the scripts in slow/ share: filling a hut's tables, all with the longest source."""
from concurrent.futures import ProcessPoolExecutor

from rig import DAY, Neighbor, bundle, wait_until, with_crc16

ROWS, SESSIONS = 100_000, 16
SOURCE = f"//{'n' * 255}/{'s' * 255}"


class Address:
    def __init__(self, port):
        self.port = port


def bring(port, to, sequences, lifetime, payload):
    peak = Neighbor(Address(port), "peak")
    for sequence in sequences:
        endpoints = [[1, f"//{to}/"], [1, SOURCE], [1, 0]]
        peak.send(bundle(with_crc16([7, 0, 1, *endpoints, [0, sequence], lifetime]), payload))


def fill(hut, batch, to, lifetime, payload=b"x"):
    sequences = range(batch * ROWS, (batch + 1) * ROWS)
    with ProcessPoolExecutor(SESSIONS) as pool:
        shares = [sequences[i::SESSIONS] for i in range(SESSIONS)]
        for job in [pool.submit(bring, hut.port, to, share, lifetime, payload) for share in shares]:
            job.result()


def fill_with_expired_and_delivered(col):
    """Uses batches 0 and 1. The hut is left remembering as many of each as it can."""
    fill(col, 0, "moor", 2000)
    wait_until(lambda: col.ask("CARGO")[0][1] == "0")
    fill(col, 1, "lake", 9 * DAY)
    lake = Neighbor(col, "lake")
    for _ in range(ROWS):
        lake.receive()
    wait_until(lambda: col.ask("CARGO")[0][1] == "0")
