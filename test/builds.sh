#!/bin/sh
# The tests run vector code a lane at a time, on one thread. This checks that the real vectors and
# threads give the same answers however many there are, in town and on a very large frame.
set -eu

out=$(mktemp -d)
trap 'rm -rf "$out"' EXIT
stet build bench/drive.stet -o "$out/wide" >/dev/null
stet build bench/drive.stet --no-avx512 -o "$out/narrow" >/dev/null
stet build bench/drive.stet --dev -o "$out/plain" >/dev/null

# The arguments are the numbers of frames, tracks and paths.
for load in "30 300 200" "1 20000 130"; do
  STET_CORES=1 "$out/plain" $load >"$out/expected"
  STET_CORES=1 "$out/plain" $load advise >"$out/advised"

  # The first line has the totals of what both calls return.
  head -n 1 "$out/advised" | diff "$out/expected" -
  for build in wide narrow; do
    for cores in 1 4; do
      STET_CORES=$cores "$out/$build" $load | diff "$out/expected" -
      STET_CORES=$cores "$out/$build" $load advise | diff "$out/advised" -
    done
  done
done
