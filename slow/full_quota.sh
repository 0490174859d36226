#!/bin/sh
# Plays each shape of night with every station at its quota, which takes about twenty minutes.
# PROGRAM is the built server's whole path, and PORT is a free port.
set -e
night="$(cd "$(dirname "$0")/../test" && pwd)/night.py"
work="$(mktemp -d)"
trap 'rm -r "$work"' EXIT
for shape in usual wide brief few-lines handfuls; do
  echo "$shape:"
  mkdir "$work/$shape"
  (cd "$work/$shape" && "$night" "$shape" 100 100 "$@")
done
