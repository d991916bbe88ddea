#!/bin/sh
# Runs the benchmark and the demo as optimized builds, which are the only ones with vector code.
set -e

mkdir -p tmp/full_size
stet build bench/main.stet -o tmp/full_size/bench
stet build demo/main.stet -o tmp/full_size/demo
cd tmp/full_size

./bench

rm -f doll.bmp
./demo
test "$(wc -c < doll.bmp)" -eq 4000054
