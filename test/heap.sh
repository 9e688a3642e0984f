#!/bin/sh
# Checks that convert_rows, advance, place and fill_sheet allocate nothing on real threads, once
# they're up.
set -e

skip() {
  echo "$1" > "${SKIP_FILE:-/dev/stderr}"
  exit 0
}

command -v cc > /dev/null || skip "it needs a C compiler"
stet build checks/heap.stet --lib c -o tmp/heap
cc -O2 -iquote tmp/heap checks/heap.c tmp/heap/heap_rt.c tmp/heap/libheap.a -pthread -o tmp/heap/count

status=0
tmp/heap/count || status=$?
[ $status != 2 ] || skip "no second thread was seen to start"
exit $status
