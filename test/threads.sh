#!/bin/sh
# Checks the optimized code on real threads, with each kind of vector and on one core too.
set -e

stet build checks/threads.stet -o tmp/threads
stet build checks/threads.stet --no-avx512 -o tmp/threads_avx2
tmp/threads
STET_CORES=1 tmp/threads
STET_CORES=3 tmp/threads_avx2
