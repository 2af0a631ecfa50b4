#!/bin/sh
# Checks that adding, reading a part and counting each take under a fifth as long as decoding a year's log,
# and that copying a part takes about as long as reading it.
set -e
cd "$(dirname "$0")/.."
stet build test/long_logs.stet -o tmp/long_logs
tmp/long_logs timed
