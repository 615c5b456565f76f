#!/bin/sh
# Times the large frame under a load and its reverse, in an optimized build.
set -eu
mkdir -p tmp
stet build bench/reversal.stet -o tmp/reversal
tmp/reversal
