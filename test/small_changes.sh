#!/bin/sh
# Checks that small changes among large veils are quick, in an optimized build.
set -e

mkdir -p tmp/small_changes
stet build bench/changes.stet -o tmp/small_changes/changes
tmp/small_changes/changes check
