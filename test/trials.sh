#!/bin/sh
# Runs the real vector instructions against the plain codec, with and without AVX-512, on random
# options, odd bit patterns, and damaged bytes and logs.
set -e
mkdir -p tmp
for flag in "" --no-avx512; do
  stet build check/main.stet $flag -o tmp/trials
  tmp/trials 0 3000
done
