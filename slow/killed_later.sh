#!/bin/sh
# Kills the browser once it has had time to save everything. Run `stet build` first.
cd "$(dirname "$0")/.." || exit
PROGRAM=tmp/main PORT="${PORT:-8090}" exec test/killed_browser.py 90
