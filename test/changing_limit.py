#!/usr/bin/env python3
"""Sends made-up clicks to the built program, and changes the limit before each batch. A click may
only be lost if it's beyond that limit, or touches a visit that was final by then."""
import json
from collections import Counter, defaultdict

from helpers import run, seconds

GAP, BATCH = 30 * 60, 25_000
HOURS = [24, 1, 6, 48, 0, 48, 48, 2, 12, 0]


def visits(store):
    return [json.loads(line) for line in run("list", store)]


log = run("generate", "--clicks", str(BATCH * len(HOURS)), "--visitors", "5000")
run("init", "shop")
accepted, lost, clock = [], Counter(), float("-inf")
for number, hours in enumerate(HOURS):
    sources = run("sources", "shop")
    run("set-lateness", "shop", f"{hours}h")
    assert run("sources", "shop") == sources

    closed = defaultdict(list)
    for visit in visits("shop"):
        if visit["final"]:
            closed[visit["visitor"]].append((seconds(visit["start"]) - GAP, seconds(visit["end"]) + GAP))

    batch = log[number * BATCH : (number + 1) * BATCH]
    for line, click in zip(batch, map(json.loads, batch)):
        at = seconds(click["time"])
        clock = max(clock, at)
        if at < clock - hours * 3600:
            lost["beyond the limit"] += 1
        elif any(start <= at <= end for start, end in closed[click["visitor"]]):
            lost["touching"] += 1
        else:
            accepted.append(line)

    run("ingest", "shop", "--run-size", "2000", lines=batch)
    counts = json.loads(run("check", "shop")[0])
    assert (counts["accepted"], counts["late"]) == (len(accepted), sum(lost.values())), number
assert len(lost) == 2, lost

# A store that takes the accepted clicks in one run, and finalizes nothing, has the same visits.
run("init", "whole", "--lateness", "9000h")
run("ingest", "whole", lines=accepted)
assert [{**visit, "final": False} for visit in visits("shop")] == visits("whole")
