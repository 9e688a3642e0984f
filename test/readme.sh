#!/bin/sh
# Checks that README.md shows each program in demo/, and what it prints.
set -e

# The code block that's number $2 after the line that names the file $1.
block() {
  awk -v line="This is $1." -v fence=$((2 * $2 - 1)) '
    $0 == line { is_found = 1 }
    is_found && /^```/ { count += 1; next }
    count == fence' README.md
}

mkdir -p tmp
for demo in demo/*.stet; do
  echo "$demo"
  sed -n 's|^import sideways|import print/sideways|; /^import/,$p' "$demo" > tmp/code
  block "$demo" 1 | diff - tmp/code
  stet run "$demo" > tmp/printed
  block "$demo" 2 | diff - tmp/printed
done
