"""Runs the built server for the scripts in test/."""
import contextlib
import os
import pathlib
import subprocess
import sys
import time

DEMO = pathlib.Path(__file__).resolve().parents[2] / "demo"
ADDRESS = ("127.0.0.1", int(os.environ["PORT"]))
sys.path.insert(0, str(DEMO))


def token(seat):
    return f"token-for-seat-{seat:02}"


def start(road_path, seats, **options):
    tokens = ",".join(f"seat{seat:02}:{token(seat)}" for seat in range(seats))
    command = [os.environ["PROGRAM"], "--listen", "%s:%d" % ADDRESS, "--road", road_path]
    environment = {**os.environ, "TOKENS": tokens}
    return subprocess.Popen(command, env=environment, stdout=subprocess.PIPE, text=True, **options)


@contextlib.contextmanager
def server(road_path, seats):
    process = start(road_path, seats)
    try:
        assert process.stdout.readline().startswith("listening on"), "the server didn't start"
        yield process
        process.terminate()
        assert process.wait(10) == 0, "the server didn't stop cleanly"
    finally:
        process.kill()


def poll_until(simulators, what, is_done, seconds=30):
    deadline = time.monotonic() + seconds
    while not is_done():
        assert time.monotonic() < deadline, f"gave up waiting until {what}"
        for simulator in simulators:
            simulator.poll()
        time.sleep(0.002)
