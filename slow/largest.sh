#!/bin/sh
# test/largest.py with all 10,000 links, which takes about three minutes. It needs PROGRAM, two free
# ports from PORT, and an empty database in DATABASE_URL.
set -e
FULL_CONDITIONS=200 exec "$(dirname "$0")/../test/largest.py"
