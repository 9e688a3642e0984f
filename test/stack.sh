#!/bin/sh
# Checks that converting, placing and filling take no more stack than README.md says.
set -e

if ! command -v cc > /dev/null; then
  echo "it needs a C compiler" > "${SKIP_FILE:-/dev/stderr}"
  exit 0
fi

stet build checks/stack.stet --lib c -o tmp/stack
cc -O2 -iquote tmp/stack checks/stack.c tmp/stack/libstack.a -pthread -o tmp/stack/measure
tmp/stack/measure
STET_CORES=1 tmp/stack/measure  # The caller then takes every share of a job itself.
