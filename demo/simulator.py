#!/usr/bin/env python3
"""A stand-in for a driving simulator, written from PROTOCOL.md.

Its driver holds one speed, and never brakes. Each second it prints what that has cost, and which
cars are changing lanes.
"""
import argparse
import hashlib
import json
import math
import os
import select
import socket
import struct
import time
from collections import namedtuple

PREFIX = b"ST\x01"
HELLO, ACK, REPORT, GOODBYE, VERDICT_ACK = 1, 2, 3, 4, 5
WELCOME, REFUSAL, UPDATE, VERDICT = 0x81, 0x82, 0x83, 0x84
NO_SESSION = 3
REASONS = {1: "wrong token", 2: "wrong road", 4: "wrong time", 5: "wrong motion"}
TICK_SECONDS = 0.02
METER = 1_000_000
MAX_SPEED = 120 * METER
MOTION = struct.Struct(">HQiii")

Motion = namedtuple("Motion", "lane along offset speed acceleration", defaults=(0, 0, 0))
Verdict = namedtuple("Verdict", "number tick first second striker x y closing_speed")


def divide(number, divisor):
    """Rounds toward zero."""
    return number // divisor if number >= 0 else -(-number // divisor)


class Road:
    def __init__(self, path):
        with open(path, "rb") as file:
            contents = file.read()
        self.digest = hashlib.sha256(contents).digest()
        self.lanes = json.loads(contents)["lanes"]
        for lane in self.lanes:
            segments = zip(lane["points_mm"], lane["points_mm"][1:])
            lengths = (math.isqrt((a[0] - b[0]) ** 2 + (a[1] - b[1]) ** 2) for a, b in segments)
            lane["length"] = 1000 * sum(lengths)

    def predict(self, motion, ticks):
        lane, along, offset, speed, acceleration = motion
        for _ in range(ticks):
            old_speed, speed = speed, speed + divide(acceleration, 50)
            if (old_speed >= 0) != (speed >= 0):
                speed = acceleration = 0
            elif abs(speed) > MAX_SPEED:
                speed, acceleration = (MAX_SPEED if speed > 0 else -MAX_SPEED), 0
            along += divide(old_speed + speed, 100)
            length, exits = self.lanes[lane]["length"], self.lanes[lane].get("next")
            if along > length and exits:
                lane, along = exits[0], along - length
            elif not 0 <= along <= length:
                along, speed, acceleration = (0 if along < 0 else length), 0, 0
        return Motion(lane, along, offset, speed, acceleration)


class Simulator:
    """Call `poll` often. It joins, and joins again if the session is lost."""

    def __init__(self, address, token, road):
        self.socket = socket.socket(socket.AF_INET, socket.SOCK_DGRAM)
        self.socket.connect(address)
        self.socket.setblocking(False)
        self.token, self.road = token.encode(), road
        self.verdicts = []
        self.correction_count = self.heartbeat_count = 0
        self.start_over()

    def start_over(self):
        self.nonce, self.session, self.car = os.urandom(8), None, None
        self.cars = {}  # the tick and the motion of each car's newest correction
        self.tick, self.tick_time = -1, 0.0
        self.next_retry = 0.0

    def now(self):
        return self.tick + int((time.monotonic() - self.tick_time) / TICK_SECONDS)

    def shown(self, car, tick):
        """Where to draw a car, or None if it isn't on the road."""
        since, motion = self.cars.get(car, (tick, None))
        return motion and self.road.predict(motion, tick - since)

    def report(self, tick, motion):
        self.send(REPORT, self.session, struct.pack(">Q", tick) + MOTION.pack(*motion))

    def leave(self):
        if self.session:
            self.send(GOODBYE, self.session)

    def send(self, kind, id, body=b""):
        try:
            self.socket.send(PREFIX + bytes([kind]) + id + body)
        except (BlockingIOError, ConnectionRefusedError):
            pass  # It's as good as lost.

    def poll(self, seconds=0.0):
        if time.monotonic() >= self.next_retry:
            self.next_retry = time.monotonic() + 0.2
            if self.session:
                self.send(ACK, self.session, struct.pack(">QB", self.tick, 0))
            else:
                self.send(HELLO, self.nonce, self.road.digest + self.token)
        select.select([self.socket], [], [], seconds)
        for _ in range(200):
            try:
                self.receive(self.socket.recv(1200))
            except (BlockingIOError, ConnectionRefusedError):
                return

    def receive(self, datagram):
        if not datagram.startswith(PREFIX) or datagram[4:12] != (self.session or self.nonce):
            return
        kind, body = datagram[3], datagram[12:]
        if kind == WELCOME:
            self.session, tick, self.car = struct.unpack(">8sQH", body)
            self.set_clock(tick)
            self.next_retry = 0.0
        elif kind == UPDATE:
            self.take_update(body)
        elif kind == VERDICT:
            self.send(VERDICT_ACK, self.session, body[:8])
            verdict = Verdict(*struct.unpack(">QQHHBiiI", body))
            if verdict not in self.verdicts:
                self.verdicts.append(verdict)
        elif kind == REFUSAL and body[0] == NO_SESSION:
            self.start_over()
        elif kind == REFUSAL:
            self.refused(REASONS[body[0]])

    def refused(self, reason):
        if reason != "wrong time":  # The next update sets the clock right.
            raise SystemExit(f"refused: {reason}")

    def set_clock(self, tick):
        if tick > self.tick:
            self.tick, self.tick_time = tick, time.monotonic()

    def take_update(self, body):
        tick, count = struct.unpack_from(">QB", body)
        self.set_clock(tick)
        at, ack = 9, body[:9]
        for _ in range(count):
            car, is_present = struct.unpack_from(">HB", body, at)
            motion = Motion._make(MOTION.unpack_from(body, at + 3)) if is_present else None
            if car not in self.cars or tick > self.cars[car][0]:
                self.cars[car] = (tick, motion)
            ack += body[at : at + 2]
            at += 3 + MOTION.size * is_present
        self.send(ACK, self.session, ack)
        self.correction_count += count
        self.heartbeat_count += count == 0


def drive(simulator, motion, seconds):
    started, tick, printed_verdicts = time.monotonic(), None, 0
    for second in range(1, seconds + 1):
        while time.monotonic() < started + second:
            simulator.poll(TICK_SECONDS / 2)
            if not simulator.session:
                tick = None
            elif tick is None or simulator.now() > tick:
                now = simulator.now()
                motion = simulator.road.predict(motion, 0 if tick is None else now - tick)
                tick = now
                simulator.report(tick, motion)
        cars = sum(each is not None for _, each in simulator.cars.values())
        print(
            f"{second} s: lane {motion.lane} at {motion.along // METER} m, {cars} other cars, "
            f"{simulator.correction_count} corrections, {simulator.heartbeat_count} heartbeats"
            if simulator.session
            else f"{second} s: waiting for the server"
        )
        simulator.correction_count = simulator.heartbeat_count = 0
        for car, (_, other) in sorted(simulator.cars.items()):
            if other and other.offset:
                side = "left" if other.offset > 0 else "right"
                print(f"  car {car} is {abs(other.offset) / METER:.1f} m to the {side} of lane {other.lane}")
        for verdict in simulator.verdicts[printed_verdicts:]:
            print(verdict)
        printed_verdicts = len(simulator.verdicts)


def main():
    parser = argparse.ArgumentParser(description=__doc__, epilog="The token is read from TOKEN.")
    parser.add_argument("server", help="HOST:PORT")
    parser.add_argument("road", help="the same file that the server has")
    parser.add_argument("--lane", type=int, default=0)
    parser.add_argument("--along", type=int, default=0, help="in meters")
    parser.add_argument("--speed", type=int, default=0, help="in meters a second")
    parser.add_argument("--seconds", type=int, default=10)
    args = parser.parse_args()
    host, port = args.server.rsplit(":", 1)
    simulator = Simulator((host, int(port)), os.environ["TOKEN"], Road(args.road))
    try:
        drive(simulator, Motion(args.lane, args.along * METER, 0, args.speed * METER), args.seconds)
    finally:
        simulator.leave()


if __name__ == "__main__":
    main()
