#!/usr/bin/env python3
"""Starts the built program when it can't listen."""
import socket
import subprocess
import time

from rig import Hut, run


def fail_to_start(hut, taken_port):
    with socket.create_server(("127.0.0.1", taken_port)):
        assert subprocess.run(hut.command, capture_output=True, timeout=60).returncode == 1


def failed_starts_age_nothing(name, port_offset, options, downtime):
    began = time.monotonic()

    def are_about(age):
        ages = [hut.listed_age(number) for number in (1, 2)]
        return all(0 <= it - age <= 10 + time.monotonic() - began for it in ages)

    hut = Hut(name, 0, *options)
    for post in ("12h Soup", "7d Rope"):
        assert hut.ask(f"POST {name} {post}")[0] == ["OK"]
    hut.kill()
    for _ in range(15):
        fail_to_start(hut, hut.port + port_offset)
    hut.start()
    assert hut.ask("INBOX")[0] == ["OK", "2"] and are_about(downtime)
    assert hut.ask("DOWNTIME 1m")[0] == ["OK"] and are_about(60)
    hut.kill()


def main():
    for port_offset in (0, 1):
        failed_starts_age_nothing(f"col{port_offset}", port_offset, ["--ignore-calendar"], 3600)
        failed_starts_age_nothing(f"lake{port_offset}", port_offset, [], 0)


if __name__ == "__main__":
    run(main)
