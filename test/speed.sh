#!/bin/sh
# The timing is built first, since an unoptimized run would compare other costs than a user's.
set -e
stet build tests/timing.stet -o tmp/timing
tmp/timing
