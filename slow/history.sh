#!/bin/sh
# test/history.py with each split and merge sent to its route, which takes a few minutes. It needs
# PROGRAM, a free port in PORT, and an empty database in DATABASE_URL.
set -e
BY_ROUTES=1 exec "$(dirname "$0")/../test/history.py"
