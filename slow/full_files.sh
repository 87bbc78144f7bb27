#!/bin/sh
# Runs the built file examples at their real size. It needs 7 GB of disk, and a few minutes.
set -eu

mkdir -p tmp
stet build demo/protect.stet -o tmp/protect
stet build demo/restore.stet -o tmp/restore
folder=$(mktemp -d "$PWD/tmp/files.XXXXXX")
trap 'rm -rf "$folder"' EXIT
cd "$folder"

size=3276750000
shard=65536

# Writes standard input into a file, at an offset.
put() { dd of="$1" bs=1M seek="$2" oflag=seek_bytes conv=notrunc status=none; }
noise() { head -c "$1" /dev/urandom; }
zeros() { head -c "$1" /dev/zero; }
state() { cksum ./*; }

# Takes the exit code and the words that a command should give, and then the command.
gives() {
  code=$1 words=$2 found=0
  shift 2
  output=$("$@" 2>&1) || found=$?
  if [ "$found" != "$code" ] || ! printf '%s\n' "$output" | grep -qF -- "$words"; then
    echo "$* exited with $found, and said: $output" >&2
    exit 1
  fi
}

echo "Zeroed parity, beside a collection that's mostly zeros"
noise 100000000 > collection
truncate -s $size collection
../protect
zeros 330240000 > parity
before=$(state)
gives 1 "intact and needs protecting again" ../restore check
gives 1 "intact and needs protecting again" ../restore restore
[ "$(state)" = "$before" ]
../protect
gives 0 "Lost: []. Damaged: []." ../restore check

echo "A long run of identical shards that's zeroed"
noise $size > collection
zeros 1200000000 | tr '\0' '\377' | put collection 1000000000
../protect
zeros 1200000000 | put collection 1000000000
before=$(state)
gives 1 "Damaged" ../restore check
gives 1 "isn't what was protected" ../restore restore
[ "$(state)" = "$before" ]

echo "A write during protecting"
noise 1200000000 | put collection 1000000000
../protect
sound=$(state)
(sleep 1; noise $shard | put collection $((9 * shard))) &
gives 1 "the collection changed" ../protect
wait
gives 0 "Lost: []. Damaged: [9]." ../restore restore
[ "$(state)" = "$sound" ]

echo "As much loss and damage as the rule allows"
truncate -s $((4000 * 66048)) parity
noise $((1999 * shard)) | put collection $((3000 * shard))
gives 0 "54999]. Damaged: [3000," ../restore restore
[ "$(state)" = "$sound" ]

echo "No checksum"
rm collection.checksum
sound=$(state)
noise $shard | put collection $((11 * shard))
gives 1 "--without-checksum" ../restore restore
gives 0 "Lost: []. Damaged: [11]." ../restore restore --without-checksum
[ "$(state)" = "$sound" ]
echo "Passed"
