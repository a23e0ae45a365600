#!/bin/sh
# Runs test/largest.py on half a million bars, which is as many as the largest real vaults hold.
# It needs the built server in PROGRAM, a free PORT and the next, and an empty DATABASE_URL.
set -e
COMPARTMENTS=50 WORK_MEM=4MB exec "$(dirname "$0")/../test/largest.py"
