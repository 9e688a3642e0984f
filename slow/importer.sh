#!/bin/sh
# Checks what another project can prove about its calls, which is less than this one can. Run it from
# the project's top. It takes a few minutes the first time.
set -e

package=$PWD
work=$(mktemp -d)
trap 'rm -rf "$work"' EXIT
cd "$work"
stet new importer tool empty
cd importer
stet add "$package" print/sideways

# Proves a program that converts in each way, with $1 at the top of its file and $2 in its function.
prove_with() {
  cat > src/main.stet <<END
$1

import print/sideways { Format, Gaps, Layout, Page }

fn checksum(bytes: [u8], layout: Layout, format: Format) -> u8 {
  $2

  page = Page.new(bytes, layout).turned(:turn_left).cropped(1, 0, 2, 2)
  var out = [u8(0); 100]
  page.convert_rows(0, page.height(), edit out, format)
  page.place(-1, 1, edit out, layout, format.is_planar)
  page.fill_sheet(-1, 1, Gaps { across: 1 }, edit out, layout, format.is_planar)
  var sum = out[0]

  bitmap = page.convert(format)
  for number in 0..bitmap.plane_count {
    for byte in bitmap.plane(number) { sum ^= byte }
  }

  var bands = page.bands(8, format)
  while bands.advance() {
    for number in 0..bands.plane_count() {
      for byte in bands.plane(number) { sum ^= byte }
    }
  }

  sum
}

fn main() -> u8 { checksum("abc", Layout { width: 3, height: 3, depth: :two }, Format {}) }
END
  stet prove
}

prove_with "must only panic explicitly" ""
prove_with "" "claim never panics"
