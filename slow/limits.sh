#!/bin/sh
# Checks README.md's table of missed recalibrations at every corner of every cell, which takes some minutes.
set -e
cd "$(dirname "$0")/.."
stet build test/limits.stet -o tmp/limits
tmp/limits all
