#!/usr/bin/env python3
"""Sends a million made-up clicks to the built program, killing it as it works, while a reader
follows the feed. The reader's visits have to be those that sorting the accepted clicks gives."""
import json
import os
import subprocess
import threading
import time
from collections import defaultdict

from helpers import PROGRAM, run, seconds

GAP, LATENESS = 30 * 60, 6 * 60 * 60
CLICKS, BATCH = 1_000_000, 50_000


def visit_of(row):
    return row["visitor"], seconds(row["start"]), seconds(row["end"]), row["clicks"], row["campaign"]


def by_sorting(lines):
    """Returns the visits, the number of late clicks and the earliest time that's still accepted."""
    accepted, late, cutoff = defaultdict(list), 0, float("-inf")
    for click in map(json.loads, lines):
        at = seconds(click["time"])
        if at < cutoff:
            late += 1
        else:
            accepted[click["visitor"]].append((at, click["campaign"]))
            cutoff = max(cutoff, at - LATENESS)

    visits = set()
    for visitor, clicks in accepted.items():
        clicks.sort(key=lambda click: (click[0], click[1] == "direct", click[1]))
        first = 0
        for i, (at, _) in enumerate(clicks):
            if i + 1 == len(clicks) or clicks[i + 1][0] - at > GAP:
                visits.add((visitor, clicks[first][0], at, i + 1 - first, clicks[first][1]))
                first = i + 1
    return visits, late, cutoff


class Reader:
    def __init__(self):
        self.entries, self.open, self.final, self.ever_added = 0, set(), set(), set()

    def catch_up(self):
        for entry in map(json.loads, run("feed", "shop", "--after", str(self.entries))):
            self.entries += 1
            assert entry["entry"] == self.entries, entry
            visit = visit_of(entry)
            if entry["action"] == "add":
                # Visits only grow, so one that comes back was retracted without having changed.
                assert visit not in self.ever_added, entry
                self.ever_added.add(visit)
                self.open.add(visit)
            else:
                self.open.remove(visit)
                if entry["action"] == "finalize":
                    self.final.add(visit)


def send(lines, sent):
    """Kills each batch's first try a little later than the last one's, and then sends it again."""
    for number, at in enumerate(range(0, len(lines), BATCH)):
        with open("batch", "wb") as batch:
            batch.write(b"".join(lines[at : at + BATCH]).rstrip())
        arguments = ["ingest", "shop", "batch", "--batch", str(number), "--run-size", "2000"]
        first_try = subprocess.Popen([PROGRAM, *arguments], stdout=subprocess.DEVNULL)
        time.sleep(0.01 * number)
        first_try.kill()
        first_try.wait()
        run(*arguments)
        sent.append(number)


lines = run("generate", "--clicks", str(CLICKS), "--visitors", "5000", "--max-delay", "8h")
run("init", "shop", "--gap", f"{GAP}s", "--lateness", f"{LATENESS}s")
reader, sent = Reader(), []
sender = threading.Thread(target=send, args=(lines, sent))
sender.start()
while sender.is_alive():
    reader.catch_up()
    run("check", "shop")
assert len(sent) == CLICKS // BATCH
run("compact", "shop")
reader.catch_up()

visits, late, cutoff = by_sorting(lines)
assert reader.open | reader.final == visits
assert reader.final == {visit for visit in visits if visit[2] + GAP < cutoff}
assert [visit_of(json.loads(line)) for line in run("list", "shop")] == sorted(visits)
assert json.loads(run("check", "shop")[0]) == {
    "accepted": CLICKS - late,
    "late": late,
    "raw_clicks": sum(visit[3] for visit in reader.open),
    "open_visits": len(reader.open),
    "final_visits": len(reader.final),
}

stats = json.loads(run("stats", "shop")[0])
assert len(os.listdir("shop")) == 2 + 2 * stats["runs"] + stats["archives"], os.listdir("shop")
