"""What the scripts in test/ and slow/ share: real huts, and a neighbor to talk to them.

The neighbor here is written from the RFCs, and shares no code with the hut.
The test runner sets PROGRAM and PORT.
"""
import io
import os
import pathlib
import socket
import struct
import subprocess
import tarfile
import time

LARGEST_REPORT = 4 << 20
HOUR, DAY = 3_600_000, 86_400_000
START, END = 2, 1
processes = []


def run(main):
    """Runs a script's tests, and then kills every hut that they started."""
    try:
        main()
    finally:
        for process in processes:
            process.kill()


def unpack_old_data():
    """Makes the folders col and tarn, as the last build that knew nothing of notices left them."""
    with tarfile.open(pathlib.Path(__file__).parent / "data" / "before-notices.tar.gz") as archive:
        archive.extractall()


class Hut:
    def __init__(self, name, index, *options):
        self.port = int(os.environ["PORT"]) + 2 * index
        self.address = f"127.0.0.1:{self.port}"
        self.command = [os.environ["PROGRAM"], "--node", name, "--data", name, *options]
        self.command += ["--listen", self.address, "--desk", str(self.port + 1)]
        self.start()

    def start(self):
        self.process = subprocess.Popen(self.command, stdout=subprocess.PIPE)
        processes.append(self.process)
        for _ in range(2):
            assert self.process.stdout.readline(), "the hut didn't start"

    def kill(self):
        self.process.kill()
        self.process.wait()

    def ask(self, line, body=b""):
        """Returns the words of the reply's first line, and the report that a READ gives."""
        with connect(self.port + 1) as desk:
            desk.sendall(line.encode() + b"\n" + body)
            replies = desk.makefile("rb")
            words = replies.readline().decode().split()
            return words, replies.read(int(words[4])) if len(words) == 5 else None

    def post_many(self, line, count):
        with connect(self.port + 1) as desk:
            desk.sendall(line * count)
            replies = desk.makefile("rb")
            assert all(replies.readline() == b"OK\n" for _ in range(count))

    def listed_age(self, number):
        return int(self.ask(f"READ {number}")[0][3].removesuffix("s"))

    def wait_for_report(self, number, seconds=120):
        wait_until(lambda: self.ask(f"READ {number}")[1] is not None, seconds)
        return self.ask(f"READ {number}")[1]


def wait_until(holds, seconds=120):
    deadline = time.monotonic() + seconds
    while not holds():
        assert time.monotonic() < deadline, "it didn't happen in time"
        time.sleep(0.1)


def connect(port):
    return socket.create_connection(("127.0.0.1", port), timeout=60)


def cbor(value):
    def head(major, n):
        if n < 24:
            return bytes([major << 5 | n])
        power = next(power for power in range(4) if n < 1 << (8 << power))
        return bytes([major << 5 | 24 + power]) + n.to_bytes(1 << power, "big")

    if isinstance(value, int):
        return head(0, value)
    if isinstance(value, list):
        return head(4, len(value)) + b"".join(map(cbor, value))
    if isinstance(value, str):
        return head(3, len(value)) + value.encode()
    return head(2, len(value)) + value


def with_crc16(fields):
    block, crc = cbor(fields + [b"\0\0"]), 0xFFFF
    for byte in block:
        crc ^= byte
        for _ in range(8):
            crc = crc >> 1 ^ (0x8408 if crc & 1 else 0)
    return block[:-2] + struct.pack(">H", crc ^ 0xFFFF)


def primary_block(to, sequence, place=(), lifetime=HOUR, service=""):
    endpoints = [[1, f"//{to}/{service}"], [2, [9, 1]], [1, 0]]
    return with_crc16([7, 1 if place else 0, 1, *endpoints, [0, sequence], lifetime, *place])


def bundle(primary, payload, age=0):
    return b"\x9f" + primary + cbor([7, 2, 0, 0, cbor(age)]) + cbor([1, 1, 0, 0, payload]) + b"\xff"


def uncbor(stream):
    """Reads one value, or returns None at the end of an array of indefinite length."""
    major, n = divmod(stream.read(1)[0], 32)
    if n == 31:
        return list(iter(lambda: uncbor(stream), None)) if major == 4 else None
    if n >= 24:
        n = int.from_bytes(stream.read(1 << n - 24), "big")
    if major == 4:
        return [uncbor(stream) for _ in range(n)]
    return n if major == 0 else stream.read(n)


def age_of(encoded):
    _, *blocks = uncbor(io.BytesIO(encoded))
    [age] = [block[4] for block in blocks if block[0] == 7]
    return uncbor(io.BytesIO(age))


class Neighbor:
    def __init__(self, hut, name, transfer_mru=1 << 30):
        self.socket = connect(hut.port)
        self.input = self.socket.makefile("rb")
        self.socket.sendall(b"dtn!\4\0")
        assert self.input.read(6) == b"dtn!\4\0"
        node = f"dtn://{name}/".encode()
        self.socket.sendall(struct.pack(">BHQQH", 7, 0, 1 << 20, transfer_mru, len(node)) + node + bytes(4))
        kind, _, self.segment_mru, _, node_size = self.read(">BHQQH")
        assert kind == 7 and self.input.read(node_size + 4).endswith(b"/\0\0\0\0")
        self.transfer = 0

    def read(self, layout):
        return struct.unpack(layout, self.input.read(struct.calcsize(layout)))

    def send(self, encoded):
        for at in range(0, len(encoded), self.segment_mru):
            part = encoded[at : at + self.segment_mru]
            flags = START * (at == 0) | END * (at + len(part) == len(encoded))
            header = struct.pack(">BBQ", 1, flags, self.transfer) + bytes(4 if at == 0 else 0)
            self.socket.sendall(header + struct.pack(">Q", len(part)) + part)
            assert self.read(">BBQQ") == (2, flags, self.transfer, at + len(part))
        self.transfer += 1

    def receive(self):
        encoded, flags = b"", 0
        while not flags & END:
            kind, flags, transfer = self.read(">BBQ")
            assert kind == 1
            if flags & START:
                self.input.read(*self.read(">I"))
            encoded += self.input.read(*self.read(">Q"))
            self.socket.sendall(struct.pack(">BBQQ", 2, flags, transfer, len(encoded)))
        return encoded
