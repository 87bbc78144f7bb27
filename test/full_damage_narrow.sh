#!/bin/sh
# The same as full_damage.sh, without the widest vectors.
set -e

mkdir -p tmp
stet build tests/full_damage.stet --no-avx512 -o tmp/full_damage_narrow
tmp/full_damage_narrow
