#!/bin/sh
# Runs the large load on real threads, and then on one. The answers are from the step-by-step
# elimination, and the digests cover every bit of the unknowns.
set -eu
mkdir -p tmp
stet build bench/load.stet -o tmp/load
cat > tmp/load.wanted <<END
frame: 60600 unknowns, 542390 entries
  unknowns 6830451756532565864, needed 630370, fill 36099786, finished 18336437
  unknowns 6830451756532565864, needed 630370, fill 36099786, finished 18336437
mesh: 180000 unknowns, 3225616 entries
  unknowns 9810352325687613749, needed 3333313, fill 26150744, finished 14778180
  unknowns 9810352325687613749, needed 3333313, fill 26150744, finished 14778180
END
tmp/load | diff tmp/load.wanted -
STET_CORES=1 tmp/load | diff tmp/load.wanted -
