#!/bin/sh
# Works every stack of the largest ship, without covers and with them, which takes about four minutes.
# It needs the built server in PROGRAM, a free PORT and an empty database in DATABASE_URL.
set -e
exec "$(dirname "$0")/../test/largest_ship.py" --all
