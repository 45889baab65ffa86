#!/usr/bin/env python3
"""Runs the built server at its limits: 32 drivers and 5,000 computer cars, in two cities and on two rings."""
import json
import math
import os
import subprocess
import sys
import time

sys.dont_write_bytecode = True
from support.harness import ADDRESS, poll_until, server, start, token
from simulator import METER, Motion, Road, Simulator

CARS, SEATS = 5000, 32
SECONDS = int(os.environ.get("LOAD_SECONDS", 5))


def city(side=12, block_mm=500_000):
    """Two-way streets come first, and then a lane for each way through each junction."""
    corners = {(x, y): x * side + y for x in range(side) for y in range(side)}
    ways = [(1, 0), (0, 1), (-1, 0), (0, -1)]
    streets = [((x, y), (dx, dy)) for x, y in corners for dx, dy in ways if (x + dx, y + dy) in corners]
    numbers = {street: index for index, street in enumerate(streets)}

    def point(corner, way, ahead):
        (x, y), (dx, dy) = corner, way
        return [x * block_mm + dx * ahead + dy * 1750, y * block_mm + dy * ahead - dx * 1750]

    lanes = [
        {"points_mm": [point(corner, way, 10_000), point(corner, way, block_mm - 10_000)], "next": []}
        for corner, way in streets
    ]
    for car in range(CARS):
        lane = lanes[car % len(streets)]
        lane["cars"] = lane.get("cars", 0) + 1
    for index, ((x, y), (dx, dy)) in enumerate(streets):
        corner = (x + dx, y + dy)
        for way in [(dx, dy), (dy, -dx), (-dy, dx)]:
            if (corner, way) in numbers:
                onward = numbers[corner, way]
                points = [lanes[index]["points_mm"][1], lanes[onward]["points_mm"][0]]
                lanes[index]["next"].append(len(lanes))
                lanes.append({"points_mm": points, "next": [onward], "junction": corners[corner]})
    return {"lanes": lanes}


def motorway(lanes=4, sections=50, radius_mm=8_000_000):
    """A ring of 50 km. The cars start in every other lane, so that many change at once."""

    def point(lane, at):
        angle, reach = math.tau * (at % (10 * sections)) / (10 * sections), radius_mm - 3500 * lane
        return [round(reach * math.cos(angle)), round(reach * math.sin(angle))]

    return {
        "lanes": [
            {
                "points_mm": [point(lane, 10 * section + at) for at in range(11)],
                "next": [(section + 1) % sections * lanes + lane],
                "speed_limit_kmh": 100 + 10 * lane,
                "cars": 50 * (lane % 2),
                **({"left": section * lanes + lane + 1} if lane + 1 < lanes else {}),
            }
            for section in range(sections)
            for lane in range(lanes)
        ]
    }


def lay_bys(sections=CARS // 2, radius_mm=8_000_000):
    """A busy ring, with a car in a lay-by every 20 m. Those all start to wait at about the same time."""

    def points(section, reach):
        angles = [math.tau * (at % sections) / sections for at in (section, section + 1)]
        return [[round(reach * math.cos(angle)), round(reach * math.sin(angle))] for angle in angles]

    ring = [{"points_mm": points(at, radius_mm), "next": [(at + 1) % sections], "cars": 1} for at in range(sections)]
    beside = [{"points_mm": points(at, radius_mm + 3500), "left": at, "cars": 1} for at in range(sections)]
    return {"lanes": ring + beside}


def cpu_seconds(process):
    with open(f"/proc/{process.pid}/stat") as file:
        fields = file.read().rsplit(")", 1)[1].split()
    return (int(fields[11]) + int(fields[12])) / os.sysconf("SC_CLK_TCK")


def run(path, lanes, stride, offset=-3 * METER, along=200 * METER, from_tick=0, goal=lambda motion: True):
    """Returns the motions that the first simulator has at the end, once each of them meets the goal."""
    with open(path, "w") as file:
        json.dump(lanes, file)
    road = Road(path)

    with server(path, SEATS) as process:
        # They all join at once, as after a restart, and each parks on the shoulder of its own lane.
        simulators = [Simulator(ADDRESS, token(seat), road) for seat in range(SEATS)]

        def park():
            for seat, simulator in enumerate(simulators):
                if simulator.session:
                    simulator.report(simulator.tick, Motion(seat * stride, along, offset))
            return all(len(each.cars) == CARS + SEATS - 1 for each in simulators)

        poll_until(simulators, "everyone has every car", park, 120)
        poll_until(simulators, "it's time to begin", lambda: simulators[0].tick >= from_tick, 120)

        first, sessions = simulators[0], [each.session for each in simulators]
        began, first_tick, cpu = time.monotonic(), first.tick, cpu_seconds(process)
        first.correction_count = 0
        poll_until(simulators, "time is up", lambda: first.tick >= first_tick + 50 * SECONDS, 20 * SECONDS)
        elapsed, ticks = time.monotonic() - began, first.tick - first_tick
        print(
            f"{path}: {ticks / elapsed:.1f} ticks a second, {1000 * (cpu_seconds(process) - cpu) / ticks:.1f} ms of CPU each, "
            f"{first.correction_count / ticks:.1f} corrections a tick for each simulator"
        )

        poll_until(simulators, "every car meets the goal", lambda: all(goal(each) for _, each in first.cars.values()))
        assert [each.session for each in simulators] == sessions, "a session was lost"
        assert all(len(each.cars) == CARS + SEATS - 1 for each in simulators)
        assert not any(each.verdicts for each in simulators)
        return [motion for _, motion in first.cars.values()]


run("city.json", city(), stride=16)

# This has nearly the most lanes allowed, and well over 100 junctions within 300 m of most places.
run("old-town.json", city(side=62, block_mm=40_000), stride=150, offset=-2 * METER, along=2 * METER)

motions = run("motorway.json", motorway(), stride=4)
assert sum(each.lane % 2 == 0 for each in motions) > CARS / 10, "too few cars have changed lanes"


def is_let_in(motion):
    return motion.lane < CARS // 2 or motion.offset != 0


# The cars in the lay-bys are waiting from about 16 s, and are let in at about 21 s.
run("lay-bys.json", lay_bys(), stride=64, offset=3 * METER, along=10 * METER, from_tick=50 * 17, goal=is_let_in)

one_too_many = start("city.json", SEATS + 1, stderr=subprocess.PIPE)
assert "at most 32" in one_too_many.communicate(timeout=30)[1] and one_too_many.returncode == 2
