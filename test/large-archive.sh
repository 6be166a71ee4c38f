#!/bin/sh
# Builds the benchmark, which fails if any of its re-sorts differs from a plain stable sort.
set -e
stet build bench/main.stet -o tmp/large-archive
tmp/large-archive 1000000
