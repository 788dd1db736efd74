#!/usr/bin/env bash
# Moves, copies and mixes up stores on a real disk, where the program's limits also apply.
set -euo pipefail
trap 'echo "failed at line $LINENO" >&2' ERR

visits() { "$PROGRAM" "$@"; }
click() { echo "{\"visitor\":\"$1\",\"time\":\"2026-01-01T09:00:00Z\"}"; }

# The store has to pass check, and to have just these visitors.
has() { visits check "$1" && [ "$(visits list "$1" | cut -d'"' -f4 | paste -sd' ')" = "$2" ]; }

exits() {
  local code=0
  visits "${@:2}" || code=$?
  [ "$code" = "$1" ]
}

# Prints more blank lines than a pipe holds, so it only returns once ingest is reading them.
until_read() { head -c 2000000 /dev/zero | tr '\0' '\n'; }

shop() { visits init "$1" && click ann | visits ingest "$1"; }

# A backup is restored while a change runs.
shop moved; cp -r moved backup
(until_read; mv moved moved.old; cp -r backup moved; click bo) | visits ingest moved
has moved "ann"; has moved.old "ann bo"
(until_read; rm -r moved; cp -r backup moved; click bo) | exits 3 ingest moved
has moved "ann"

# A link is pointed to another store.
visits init old; shop new; ln -s old current
(until_read; ln -sfn new current; click bo) | visits ingest current
has new "ann"; has old "bo"

# Another store's manifest is copied in.
shop mixed; visits init fresh; cp mixed/manifest own; cp fresh/manifest mixed/; cp -r mixed before
exits 3 check mixed; exits 3 compact mixed; diff -r mixed before
cp own mixed/manifest; has mixed "ann"

# A copy is made by hard links.
shop linked; cp -al linked trial
click bo | visits ingest linked; visits set-lateness trial 48h
has linked "ann bo"; has trial "ann"

# A log is named feed. It's refused as FILE, and is stored whole as standard input.
visits init logs/.; click ann >logs/feed
exits 1 ingest logs/. logs/feed --batch 1
visits ingest logs/. --batch 1 <logs/feed; has logs "ann"
