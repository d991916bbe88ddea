#!/bin/sh
# Runs the comparisons, the benchmarks and the demo as optimized builds, which are the only ones
# with vector code.
set -e

mkdir -p tmp/full_size
stet build bench/against_plain.stet -o tmp/full_size/against_plain
stet build bench/pictures.stet -o tmp/full_size/pictures
stet build bench/session.stet -o tmp/full_size/session
stet build demo/main.stet -o tmp/full_size/demo
cd tmp/full_size

./against_plain
./pictures

# A stage's frames are the ones that compose draws whole, byte for byte.
for mode in plain looks; do
  on_stage=$(./session 2000 $mode check)
  composed=$(./session 2000 $mode compose check)
  test "$on_stage" = "$composed"
done

rm -f doll.bmp
./demo
test "$(wc -c < doll.bmp)" -eq 4000054
