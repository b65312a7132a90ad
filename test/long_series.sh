#!/bin/sh
# Other tests run vector code a lane at a time. This runs the real instructions, on long series.
set -e
mkdir -p tmp
for flag in "" --no-avx512; do
  stet build bench/main.stet $flag -o tmp/long_series
  tmp/long_series 2000003
done
