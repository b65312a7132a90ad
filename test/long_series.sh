#!/bin/sh
# Other tests run vector code a lane at a time. This runs the real instructions, on long series.
set -e
mkdir -p tmp
stet build bench/main.stet -o tmp/long_series
tmp/long_series 2000003
