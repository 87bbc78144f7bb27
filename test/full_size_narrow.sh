#!/bin/sh
# The same as full_size.sh, without the widest vectors.
set -e

mkdir -p tmp
stet build tests/full_size.stet --no-avx512 -o tmp/full_size_narrow
tmp/full_size_narrow
