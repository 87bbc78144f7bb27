#!/bin/sh
# Runs the widest groups through optimized code.
set -e

mkdir -p tmp
stet build tests/full_size.stet -o tmp/full_size
tmp/full_size
