#!/bin/sh
# Checks that converting, placing and filling take no more stack than README.md says.
set -e

if ! command -v cc > /dev/null; then
  echo "it needs a C compiler" > "${SKIP_FILE:-/dev/stderr}"
  exit 0
fi

stet build checks/stack.stet --lib c -o tmp/stack
cc -O2 -iquote tmp/stack checks/stack.c tmp/stack/libstack.a -pthread -o tmp/stack/measure
tmp/stack/measure
STET_CORES=1 tmp/stack/measure  # The caller then takes every share of a job itself.

bound=$(sed -n 's/^#define stack_stet_own_stack //p' tmp/stack/stack.h)
figure=$(sed -n 's/.*Leave \([0-9]*\) KB for a call.*/\1/p' README.md)
echo "the compiler's bound is $bound bytes, and README.md says $figure KB"
[ "$bound" -le $((figure * 1024)) ]
