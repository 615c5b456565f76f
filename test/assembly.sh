#!/bin/sh
# Assembles the large frame with expected lengths, in an optimized build.
set -eu
mkdir -p tmp
stet build bench/assembly.stet -o tmp/assembly
tmp/assembly
