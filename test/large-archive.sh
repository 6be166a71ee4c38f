#!/bin/sh
# Builds the benchmark, which fails if any of its re-sorts differs from a plain stable sort.
set -e
stet build bench/main.stet -o tmp/large-archive
STET_CORES=1 tmp/large-archive 1000000
STET_CORES=4 tmp/large-archive 1000000

# This one fails if a join differs from sorting everything afresh.
stet build bench/joins.stet -o tmp/large-joins
STET_CORES=1 tmp/large-joins 400000
STET_CORES=4 tmp/large-joins 400000
