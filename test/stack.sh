#!/bin/sh
# Checks README.md's figures for the stack against the compiler's bound for each call, and against
# what calls really take.
set -e

# The bytes that README.md says to leave for $1.
figure() {
  size=$(sed -n "s/^- \*\*Scratch space.* \([0-9]*\) KB for $1.*/\1/p" README.md)
  echo $((${size:?README.md has no figure for $1} * 1024))
}

shared=$(figure 'a call')
to_convert=$(figure '`convert_rows_on_one_core` and `advance_on_one_core`')
to_place=$(figure '`place_on_one_core` and `fill_sheet_on_one_core`')

# Builds a C library whose only export runs $2, and fails if its header's bound is over $1.
check_bound() {
  mkdir -p tmp/bound
  cat > tmp/bound/call.stet <<END
import sideways { Format, Gaps, Layout, Orientation, Page }

pub data Job { layout: Layout, turn: Orientation, x: Int, y: Int, gaps: Gaps, is_planar: Bool }

export fn run(job: Job, bytes: [u8], edit out: [u8]) -> Bool {
  format = Format { is_planar: job.is_planar }
  call(Page.new(bytes, job.layout).turned(job.turn), job, format, edit out) catch _ { return false }
  true
}

fn call(page: Page, job: Job, format: Format, edit out: [u8]) {
  _ = (job, format)
  $2
}
END
  stet build tmp/bound/call.stet --lib c -o tmp/bound/lib
  bound=$(sed -n 's/^#define call_stet_own_stack //p' tmp/bound/lib/call.h)
  echo "the bound is $bound of $1 bytes for $2"
  [ "$bound" -le "$1" ]
}

rows='0, page.height(), edit out, format'
bands='var bands = page.bands(8, format)'
sheet='edit out, job.layout, job.is_planar'
check_bound "$to_convert" "page.convert_rows_on_one_core($rows)"
check_bound "$to_convert" "$bands; if bands.advance_on_one_core() { out.copy_from(bands.plane(0)) }"
check_bound "$to_place" "page.place_on_one_core(job.x, job.y, $sheet)"
check_bound "$to_place" "page.fill_sheet_on_one_core(job.x, job.y, job.gaps, $sheet)"
check_bound "$shared" "out.copy_from(page.convert(format).bytes)"
check_bound "$shared" "page.convert_rows($rows)"
check_bound "$shared" "$bands; if bands.advance() { out.copy_from(bands.plane(0)) }"
check_bound "$shared" "page.place(job.x, job.y, $sheet)"
check_bound "$shared" "page.fill_sheet(job.x, job.y, job.gaps, $sheet)"

if ! command -v cc > /dev/null; then
  echo "measuring needs a C compiler" > "${SKIP_FILE:-/dev/stderr}"
  exit 0
fi

stet build checks/stack.stet --lib c -o tmp/stack
cc -O2 -iquote tmp/stack checks/stack.c tmp/stack/libstack.a -pthread -o tmp/stack/measure
tmp/stack/measure
STET_CORES=1 tmp/stack/measure  # The caller then takes every share of a job itself.
