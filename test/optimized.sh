#!/bin/sh
# The proofs are about the source, and the benchmarks' scenes are one column of tiles wide. So this
# runs the random scenes and sessions on the vector code too.
set -e

stet test --optimized
