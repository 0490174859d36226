#!/bin/sh
# Plays night.py's night with requests that would take less than they ask for.
exec "$(dirname "$0")/night.py" usual 60 40 flexible
