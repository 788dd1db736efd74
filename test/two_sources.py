#!/usr/bin/env python3
"""Sends two sources' three-day logs to the built program, one after the other and then at once.
Each source has to lose just the clicks that it would alone, and the visits have to be the same."""
import json
from concurrent.futures import ThreadPoolExecutor

from helpers import run

SOURCES = ["app", "web"]
CLICKS, BATCH = 100_000, 10_000


def states(store):
    """Returns each source's clock and counts."""
    return [(row["clock"], row["accepted"], row["late"]) for row in map(json.loads, run("sources", store))]


def send_each_batch_twice(source):
    for number, at in enumerate(range(0, CLICKS, BATCH)):
        arguments = ["ingest", "together", "--source", source, "--batch", str(number)]
        for _ in range(2):
            run(*arguments, "--run-size", "3000", lines=logs[source][at : at + BATCH])


logs, alone = {}, []
for seed, source in enumerate(SOURCES):
    logs[source] = run("generate", "--clicks", str(CLICKS), "--visitors", "5000", "--seed", str(seed))
    run("init", source)
    run("ingest", source, lines=logs[source])
    alone += states(source)
assert all(late > 0 for _, _, late in alone), alone

for store in ["in_turn", "together"]:
    run("init", store, "--sources", ",".join(SOURCES))
for source in SOURCES:
    run("ingest", "in_turn", "--source", source, lines=logs[source])
with ThreadPoolExecutor() as pool:
    list(pool.map(send_each_batch_twice, SOURCES))

for store in ["in_turn", "together"]:
    run("compact", store)
    assert states(store) == alone, store
    assert json.loads(run("check", store)[0])["final_visits"] > 0, store
assert run("list", "in_turn") == run("list", "together")
