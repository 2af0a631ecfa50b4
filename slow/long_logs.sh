#!/bin/sh
# Checks that adding, reading a part, copying it and counting each take under a fifth as long as decoding a
# year's log.
set -e
cd "$(dirname "$0")/.."
stet build test/long_logs.stet -o tmp/long_logs
tmp/long_logs timed
