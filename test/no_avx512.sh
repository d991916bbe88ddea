#!/bin/sh
# Runs full_size.sh's comparisons on the vector code that a machine without AVX-512 gets.
set -e

mkdir -p tmp/no_avx512
stet build bench/main.stet --no-avx512 -o tmp/no_avx512/bench
tmp/no_avx512/bench
