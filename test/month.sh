#!/bin/sh
# Runs a monitoring program's month, with and without AVX-512. Each phase has to give the checksum
# below. Those for appending and loading count the readings, and the one for saving the bytes.
set -e
mkdir -p tmp
cat > tmp/month.expected <<END
append 0000000005265c00
save 0000000010f5cf83
load 0000000005265c00
live hours ef2d357750d81ea3
saved hours ef2d357750d81ea3
live days 0d32b9bceb1fed8d
saved days 0d32b9bceb1fed8d
copy b04fc2e8e3aeb4c7
END

for flag in "" --no-avx512; do
  stet build bench/month.stet $flag -o tmp/month
  tmp/month 2000 1 > tmp/month.out
  sed -n 's/  *[0-9.]* ms  / /p' tmp/month.out | diff tmp/month.expected -
done
