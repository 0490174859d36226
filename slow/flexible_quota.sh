#!/bin/sh
# Plays full_quota.sh's nights with requests that would take less than they ask for.
exec "$(dirname "$0")/full_quota.sh" flexible
