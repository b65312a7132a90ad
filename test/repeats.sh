#!/bin/sh
# Recovers logs whose updates are repeated. That takes seconds, but would take many minutes if each
# update had to follow its predictions back to a restart point.
set -e
mkdir -p tmp
stet build bench/repeats.stet -o tmp/repeats
timeout 120 tmp/repeats
