#!/bin/sh
# Runs full_size.sh's comparisons on the vector code that a machine without AVX-512 gets.
set -e

mkdir -p tmp/no_avx512
stet build bench/against_plain.stet --no-avx512 -o tmp/no_avx512/against_plain
stet build bench/pictures.stet --no-avx512 -o tmp/no_avx512/pictures
tmp/no_avx512/against_plain
tmp/no_avx512/pictures
