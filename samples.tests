// The pages and the checks that the tests of several calls share.
import ./model
import ./sideways { BitOrder, Depth, Format, Layout, Orientation, Page, PositiveSize }

// A letter F, whose rows are 3 2 1, 3 0 0, 3 2 0 and 3 0 0.
pub const letter_f: List<u8> = [0xe7, 0xc3, 0xe3, 0xc3]
pub const f_layout = Layout { width: 3, height: 4, depth: :two }

pub type Side = Int where 0 <= it <= 150
pub type Slack = Int where 0 <= it <= 9

// A generated page. At four bits per dot, it can span more than one block each way.
pub data Sample {
  width: Side,
  height: Side,
  depth: Depth,
  order: BitOrder,
  slack: Slack,
  seed: u64,
}

pub fn Sample.layout(self) -> Layout {
  tight = Layout { width: @width, height: @height, depth: @depth, order: @order }
  Layout { ..tight, padding: :stride(tight.row_size() + @slack) }
}

pub fn Sample.bytes(self) -> List<u8> { model.noise(@layout(), @seed) }

// A trim takes up to this many dots off each side.
pub data Trim { left: Slack, top: Slack, right: Slack, bottom: Slack }
pub type Step = turn(Orientation) | trim(Trim)

// Returns a page after some steps, and what the model makes of them by moving every dot each time.
pub fn after_steps(bytes: [u8], layout: Layout, steps: [Step]) -> (Page, model.Picture) {
  var page = Page.new(bytes, layout), picture = model.unpack(bytes, layout)
  for step in steps {
    match step {
      :turn(turn) => (page, picture) = (page.turned(turn), picture.turned(turn))
      :trim(trim) => {
        (left, top) = (min(trim.left, picture.width), min(trim.top, picture.height))
        width = max(0, picture.width - left - trim.right)
        height = max(0, picture.height - top - trim.bottom)
        page = page.cropped(left, top, width, height)
        picture = picture.cropped(left, top, width, height)
      }
    }
  }

  (page, picture)
}

pub data NoisySheet { plane_count: Size, bytes: List<u8> }

// Random bytes for a sheet, in as many planes as a page of `page_depth` needs. They stop at its
// last dot's byte, and `spare_bytes` follow.
pub fn noisy_sheet(sheet: Layout, page_depth: Depth, spare_bytes: [u8] = []) -> NoisySheet {
  plane_count = page_depth.bits / sheet.depth.bits
  bytes = model.noise(Layout { ..sheet, height: plane_count * sheet.height }, 2) + spare_bytes
  NoisySheet { plane_count, bytes }
}

pub fn expect_bands_make_page(page: Page, band_height: PositiveSize, format: Format) {
  whole = page.convert(format)
  var planes = List.filled(whole.plane_count, List<u8>()), next_row = 0
  var bands = page.bands(band_height, format)
  expect bands.plane(0).is_empty()
  while bands.advance() {
    height = min(band_height, page.height() - next_row)
    expect bands.first_row == next_row and bands.layout() == Layout { ..whole.layout, height }
    for number in 0..bands.plane_count() { planes[number].extend(bands.plane(number)) }
    next_row += bands.row_count
  }

  expect next_row == page.height() and bands.plane(0).is_empty()
  expect not bands.advance()
  expect planes.flatten() == whole.bytes
}
