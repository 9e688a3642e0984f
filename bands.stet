// Hands out a result one band of rows at a time, in a buffer that's reused.

part of sideways

// A cursor over a result. Its current band has no rows until `advance` is called, or after the end.
pub type Bands {
  pub readonly first_row: Size = 0,
  pub readonly row_count: Size = 0,
  page: Page,
  format: Format,
  band_height: PositiveSize,

  // Rows are converted in batches, each of which is a whole number of bands.
  batch_height: PositiveSize,
  batch: List<u8>,
}

// Returns the result as bands from top to bottom. The last may have fewer than `band_height` rows.
pub fn Page.bands(self, band_height: PositiveSize, format: Format = Format {}) -> Bands
    fails Misfit {
  // It keeps one band, or else no more than README.md says.
  spec row = @plane_count(format) * @output_layout(format).stride()
  spec limit = sharing.most_kept(@source.depth, @orientation, row)

  claim if succeeds { result.batch.size <= max(band_height * row, limit) }

  // Thin bands are converted several at a time, which reads less and keeps more cores busy.
  row_size = max(1, @plane_count(format) * @output_layout(format).stride())
  ample = sharing.ample_height(@source.depth, @orientation, row_size)
  batch_height = max(1, ample / band_height) * band_height
  batch = List.filled(@output_size(min(batch_height, @height()), format), u8(0))
  prove batch.size == min(batch_height, @height()) * row
  prove batch_height <= max(band_height, ample)
  proof mul_monotonic(min(batch_height, @height()), max(band_height, ample), row)
  Bands { page: self, format, band_height, batch_height, batch }
}

// Moves on to the next band, or returns false if there are no more.
pub fn Bands.advance(edit self) -> Bool {
  // Each band starts where the last one ended, and they stop only at the bottom of the page.
  claim @first_row == old @first_row + old @row_count
  claim @row_count == min(@band_height, @page.height() - @first_row)
  claim result == (@first_row < @page.height())
  claim @page.height() == (old @page).height() and @band_height == old @band_height

  @first_row += @row_count
  rows_left = @page.height() - @first_row
  @row_count = min(@band_height, rows_left)
  if rows_left == 0 { return false }

  if @first_row % @batch_height == 0 {
    batch_rows = min(@batch_height, rows_left)
    @batch.truncate(@plane_count() * batch_rows * @layout().stride())  // The last may be short.
    @page.write_rows(@first_row, batch_rows, edit @batch, @format)
  }

  true
}

// The layout of the current band, or of each of its planes.
pub fn Bands.layout(self) -> Layout {
  Layout { ..@page.output_layout(@format), height: @row_count }
}

pub fn Bands.plane_count(self) -> Size { @page.plane_count(@format) }

// The current band's rows in one plane. Unless the format is planar, they're all in plane 0.
pub fn Bands.plane(self, number: Size) -> [u8] {
  require number < @plane_count()

  stride = @layout().stride()
  batch_plane = @batch.chunk(number, @batch.size / @plane_count())
  batch_plane[(@first_row % @batch_height) * stride..][..@row_count * stride]
}
