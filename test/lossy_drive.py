#!/usr/bin/env python3
"""Drives the demo simulator against the built server, over links that lose and delay datagrams."""
import json
import random
import sys

sys.dont_write_bytecode = True
from support.harness import ADDRESS, poll_until, server, token
from simulator import METER, Motion, Road, Simulator

rng = random.Random(1)


class LossySimulator(Simulator):
    """Loses a fifth of its datagrams each way, and also gets late copies of some."""

    def __init__(self, *args):
        self.delayed = []
        super().__init__(*args)

    def send(self, *args):
        if rng.random() > 0.2:
            super().send(*args)

    def receive(self, datagram):
        if rng.random() < 0.3:
            self.delayed.append(datagram)
        if rng.random() > 0.2:
            super().receive(datagram)
        if len(self.delayed) > 3:
            super().receive(self.delayed.pop(rng.randrange(4)))


def report_until_seen(driver, watcher, motion):
    """Checks that the server carried the report on exactly as the simulator's own code does."""
    sent = {}

    def is_seen():
        tick = driver.tick - 5
        if tick >= 0 and tick not in sent:
            start = min(sent, default=tick)
            sent[tick] = road.predict(motion, tick - start)
            driver.report(tick, sent[tick])
        since, seen = watcher.cars.get(driver.car, (0, None))
        if not seen or seen.offset != motion.offset:
            return False
        assert seen == road.predict(motion, since - min(sent)), (motion, seen)
        return True

    poll_until(both, f"{motion} is seen", is_seen)


with open("road.json", "w") as file:
    lanes = [
        {"points_mm": [[0, 0], [7001, 3003], [20000, 0]], "next": [1, 2]},
        {"points_mm": [[20000, 0], [5000000, 0]]},
        {"points_mm": [[20000, 0], [20000, 9000]]},
    ]
    json.dump({"lanes": lanes}, file)
road = Road("road.json")

with server("road.json", 2):
    both = ann, bo = [LossySimulator(ADDRESS, token(seat), road) for seat in range(2)]
    poll_until(both, "both have joined", lambda: ann.heartbeat_count and bo.heartbeat_count)

    # Each has its own offset, to tell it from the one before.
    for motion in [
        Motion(0, 19 * METER, 1 * METER, 33_333_333, -1_234_567),  # through a fork
        Motion(1, 90 * METER, 2 * METER, -7_777_777, -3_333_333),  # in reverse
        Motion(1, 90 * METER, 3 * METER, 300_001, -7_000_001),  # braking to rest
        Motion(1, 90 * METER, 4 * METER, -300_001, 7_000_001),
        Motion(1, 90 * METER, 5 * METER, 119 * METER, 49 * METER),  # up to the top speed
        Motion(2, 8 * METER, 6 * METER, 20 * METER),  # into a dead end
        Motion(1, 1 * METER, 7 * METER, -20 * METER),
    ]:
        report_until_seen(bo, ann, motion)

    report_until_seen(bo, ann, Motion(1, 1040 * METER))
    report_until_seen(ann, bo, Motion(1, 1000 * METER, 0, 20 * METER))
    poll_until(both, "both have a verdict", lambda: ann.verdicts and bo.verdicts)
    end = ann.tick + 60
    poll_until(both, "the cars have parted", lambda: ann.tick > end)
    assert ann.verdicts == bo.verdicts, (ann.verdicts, bo.verdicts)
    [verdict] = ann.verdicts
    assert verdict[2:] == (0, 1, 1, 1_057_750, 0, 20_000), verdict

# The simulators find their way back to a server that has been restarted.
with server("road.json", 2):
    ann.heartbeat_count = 0
    old_session = ann.session
    poll_until(both, "ann is back", lambda: ann.session != old_session and ann.heartbeat_count)
    assert ann.cars == {}
