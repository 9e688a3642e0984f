#!/bin/sh
# Checks that each program in demo/ is shown, with what it prints. README.md has to show the main
# job and the split sheet, and demo/README.md the others.
set -e

# In the page $1, the code block that's number $3 after the line that names the file $2.
block() {
  awk -v line="This is $2." -v fence=$((2 * $3 - 1)) '
    $0 == line { is_found = 1 }
    is_found && /^```/ { count += 1; next }
    count == fence' "$1"
}

mkdir -p tmp
for demo in demo/*.stet; do
  echo "$demo"
  case $demo in
    demo/main.stet | demo/split_bands.stet) page=README.md ;;
    *) page=demo/README.md ;;
  esac

  sed -n 's|^import sideways|import print/sideways|; /^import/,$p' "$demo" > tmp/code
  block $page "$demo" 1 | diff - tmp/code
  stet run "$demo" > tmp/printed
  block $page "$demo" 2 | diff - tmp/printed
done
