#!/bin/sh
# Most machines have no AVX-512, so they run other instructions than one that has it. This builds
# the program without it, and puts that build through the other scripts.
set -eu

if ! grep -qw avx2 /proc/cpuinfo 2> /dev/null; then
  echo "this processor has no AVX2" > "$SKIP_FILE"
  exit 0
fi

scripts=$(cd "$(dirname "$0")" && pwd)
export PROGRAM="$PWD/bumpmap-avx2"
(cd "$scripts/.." && stet build --no-avx512 -o "$PROGRAM")

for script in city.py fleet.sh run.sh; do
  "$scripts/$script"
done
