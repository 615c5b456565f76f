#!/bin/sh
# Plans and solves the large structures on real threads, and then on one, with the same answers.
set -eu
mkdir -p tmp
stet build bench/plans.stet -o tmp/plans
tmp/plans > tmp/plans.answers
STET_CORES=1 tmp/plans > tmp/plans.on-one-core
diff tmp/plans.answers tmp/plans.on-one-core
