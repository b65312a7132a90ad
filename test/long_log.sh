#!/bin/sh
# Makes 100,000 updates to each of several streams of 10 million readings, and recovers them. That
# takes a second or two, but would take many minutes if an update's time grew with its stream.
set -e
mkdir -p tmp
stet build bench/log.stet -o tmp/long_log
timeout 60 tmp/long_log 10000000 100000
