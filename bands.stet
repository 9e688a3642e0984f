// Hands out a result one band of rows at a time, in a buffer that's reused.

part of sideways

// A cursor over a result. Its current band has no rows until `advance` is called, or after the end.
pub type Bands {
  pub readonly first_row: Size = 0,
  pub readonly row_count: Size = 0,
  page: Page,
  format: Format,
  band_height: PositiveSize,

  // Rows are converted in batches, each of which is a whole number of bands.
  batch_height: PositiveSize,
  batch: List<u8>,
}
  claim @page.output_layout(@format).row_size() <= @page.output_layout(@format).stride()
  claim @batch_height % @band_height == 0
  claim @first_row + @row_count <= @page.height()
  claim @first_row % @band_height == 0 or @first_row == @page.height()
  claim @row_count == min(@band_height, @page.height() - @first_row) or @first_row + @row_count == 0
  claim @batch.size
    == @page.plane_count(@format) * (
      batch_rows(@first_row, @batch_height, @page.height()) * @page.output_layout(@format).stride()
    )

// The number of rows in the batch that has row `y` of the page. The last batch is kept at the end.
spec fn batch_rows(y: Int, batch_height: Int, height: Int) -> Int {
  require batch_height > 0

  top = y - y % batch_height
  min(batch_height, if top < height { height - top } else { height })
}

// Returns the result as bands from top to bottom. The last may have fewer than `band_height` rows.
pub fn Page.bands(self, band_height: PositiveSize, format: Format = Format {}) -> Bands
    fails Misfit {
  // It keeps one band, or else no more than README.md says.
  spec row = @plane_count(format) * @output_layout(format).stride()
  spec limit = sharing.most_kept(@source.depth, @orientation, row)

  claim if succeeds { result.batch.size <= max(band_height * row, limit) }

  // Thin bands are converted several at a time, which reads less and keeps more cores busy.
  row_size = max(1, @plane_count(format) * @output_layout(format).stride())
  ample = sharing.ample_height(@source.depth, @orientation, row_size)
  batch_height = max(1, ample / band_height) * band_height
  batch = List.filled(@output_size(min(batch_height, @height()), format), u8(0))
  prove batch.size == min(batch_height, @height()) * row
  prove batch_height <= max(band_height, ample)
  proof mul_monotonic(min(batch_height, @height()), max(band_height, ample), row)
  Bands { page: self, format, band_height, batch_height, batch }
}

// Moves on to the next band, or returns false if there are no more.
pub fn Bands.advance(edit self) -> Bool {
  // Each band starts where the last one ended, and they stop only at the bottom of the page.
  claim @first_row == old @first_row + old @row_count
  claim @row_count == min(@band_height, @page.height() - @first_row)
  claim result == (@first_row < @page.height())
  claim @page.height() == (old @page).height() and @band_height == old @band_height

  proof band_is_in_batch(@first_row, @row_count, @band_height, @batch_height, @page.height())
  @first_row += @row_count
  rows_left = @page.height() - @first_row
  @row_count = min(@band_height, rows_left)
  if rows_left == 0 { return false }

  if @first_row % @batch_height == 0 {
    (rows, stride) = (min(@batch_height, rows_left), @page.output_layout(@format).stride())
    proof mul_monotonic(rows, batch_rows(old @first_row, @batch_height, @page.height()), stride)
    @batch.truncate(@page.plane_count(@format) * (rows * stride))  // The last may be short.
    @page.write_rows(@first_row, rows, edit @batch, @format)
  }

  true
}

// The layout of the current band, or of each of its planes.
pub fn Bands.layout(self) -> Layout {
  Layout { ..@page.output_layout(@format), height: @row_count }
}

pub fn Bands.plane_count(self) -> Size { @page.plane_count(@format) }

// The current band's rows in one plane. Unless the format is planar, they're all in plane 0.
pub fn Bands.plane(self, number: Size) -> [u8] {
  require number < @plane_count()

  stride = @layout().stride()
  spec rows = batch_rows(@first_row, @batch_height, @page.height())
  proof band_is_in_batch(@first_row, @row_count, @band_height, @batch_height, @page.height())
  proof mul_monotonic(@first_row % @batch_height + @row_count, rows, stride)
  prove @batch.size / @plane_count() == rows * stride
  batch_plane = @batch.chunk(number, @batch.size / @plane_count())
  batch_plane[(@first_row % @batch_height) * stride..][..@row_count * stride]
}

// A band lies within one batch, and the next one either starts a batch or follows it in the same.
proof fn band_is_in_batch(top: Int, count: Int, band_height: Int, batch_height: Int, height: Int) {
  require band_height > 0, batch_height > 0, batch_height % band_height == 0
  require 0 <= top, top % band_height == 0 or top == height, top + count <= height
  require top <= height, count == 0 or count == min(band_height, height - top)

  spec (offset, next) = (top % batch_height, top + count)

  claim offset + count <= batch_rows(top, batch_height, height)
  claim next % band_height == 0 or next == height
  claim next % batch_height == if offset + count == batch_height { 0 } else { offset + count }

  if count > 0 {
    (bands, batches) = (batch_height / band_height, top / batch_height)
    number = top / band_height - batches * bands
    prove offset == number * band_height
    prove number < bands
    grid.row_is_inside(band_height, number, bands)
    if count == band_height {
      division_is_unique(next, band_height, top / band_height + 1, 0)
    }

    if offset + count == batch_height {
      division_is_unique(next, batch_height, batches + 1, 0)
    } else {
      division_is_unique(next, batch_height, batches, offset + count)
    }
  }
}
