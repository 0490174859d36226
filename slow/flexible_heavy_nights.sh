#!/bin/sh
# Has the desk interrupt the heaviest nights, with requests that would take less than they ask for.
# PROGRAM is the built server's whole path, and PORT is a free port.
set -e
work="$(mktemp -d)"
trap 'rm -r "$work"' EXIT
cd "$(dirname "$0")/.."
stet build test/heavy_nights.stet -o "$work/heavy_nights"
cd "$work"
URL="http://127.0.0.1:$PORT" ./heavy_nights flexible
