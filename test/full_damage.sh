#!/bin/sh
# Finds and heals damage in the widest groups, in optimized code.
set -e

mkdir -p tmp
stet build tests/full_damage.stet -o tmp/full_damage
tmp/full_damage
