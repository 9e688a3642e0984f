// Hands out a result one band of rows at a time, in a buffer that's reused.

part of sideways

// A cursor over a result. Its current band has no rows until `advance` is called, or after the end.
pub type Bands {
  pub readonly first_row: Size = 0,
  pub readonly row_count: Size = 0,
  page: Page,
  format: Format,
  band_height: PositiveSize,

  // Rows are converted in batches, each of which is a whole number of bands.
  batch_height: PositiveSize,
  batch: List<u8>,
}
  claim @page.output_layout(@format).row_size() <= @page.output_layout(@format).stride()
  claim @batch_height % @band_height == 0
  claim @first_row + @row_count <= @page.height()
  claim @first_row % @band_height == 0 or @first_row == @page.height()
  claim @row_count == min(@band_height, @page.height() - @first_row) or @first_row + @row_count == 0
  claim is_batch(@page, @format, @first_row, @batch_height, @batch, is_filled: @row_count > 0)

// Whether it hands out this page in this format.
pub spec fn Bands.is_of(self, page: Page, band_height: Int, format: Format) -> Bool {
  identical(@page, page) and @band_height == band_height and @format == format
}

// Whether `batch` is the size of the batch that has row `y`, and if it's filled, has its rows.
spec fn is_batch(
  page: Page,
  format: Format,
  y: Size,
  batch_height: PositiveSize,
  batch: [u8],
  is_filled: Bool,
) -> Bool {
  rows = batch_rows(y, batch_height, page.height())
  batch.size == page.plane_count(format) * (rows * page.output_layout(format).stride())
    and (not is_filled or page.has_rows(y - y % batch_height, rows, format, batch))
}

// The number of rows in the batch that has row `y` of the page. The last batch is kept at the end.
spec fn batch_rows(y: Int, batch_height: Int, height: Int) -> Int {
  require batch_height > 0

  top = y - y % batch_height
  min(batch_height, if top < height { height - top } else { height })
}

// Returns the result as bands from top to bottom. The last may have fewer than `band_height` rows.
pub fn Page.bands(self, band_height: PositiveSize, format: Format = Format {}) -> Bands
    fails Misfit {
  spec layout = @output_layout(format)
  spec row = @plane_count(format) * layout.stride()
  spec limit = sharing.most_kept(@source.depth, @orientation, row)

  // It only refuses a stride that's too small, or a band or a batch that's too large to count.
  claim if layout.row_size() > layout.stride() { fails }
  claim if layout.row_size() <= layout.stride()
      and min(@height() * row, max(band_height * row, limit)) <= largest_size {
    succeeds
  }

  claim if fails misfit { layout.has_output_misfit(misfit, @height() * row, none) }
  claim if succeeds {
    result.is_of(self, band_height, format) and result.first_row == 0 and result.row_count == 0
  }

  // It keeps one band, or else no more than README.md says.
  claim if succeeds { result.batch.size <= max(band_height * row, limit) }
  claim never panics
  claim terminates

  // Thin bands are converted several at a time, which reads less and keeps more cores busy.
  row_size = max(1, @plane_count(format) * @output_layout(format).stride())
  ample = sharing.ample_height(@source.depth, @orientation, row_size)
  batch_height = max(1, ample / band_height) * band_height
  proof mul_monotonic(min(batch_height, @height()), max(band_height, ample), row)
  batch = List.filled(@output_size(min(batch_height, @height()), format), u8(0))
  Bands { page: self, format, band_height, batch_height, batch }
}

// Moves on to the next band, or returns false if there are no more.
pub fn Bands.advance(edit self) -> Bool {
  // Each band starts where the last one ended, and they stop only at the bottom of the page.
  claim @first_row == old @first_row + old @row_count
  claim @row_count == min(@band_height, @page.height() - @first_row)
  claim result == (@first_row < @page.height())
  claim @is_of(old @page, old @band_height, old @format)
  claim @batch.size <= (old @batch).size
  claim never panics
  claim terminates

  @advance_on<all_cores>()
}

// Like advance, for code that has to prove that it never allocates.
pub fn Bands.advance_on_one_core(edit self) -> Bool {
  claim @first_row == old @first_row + old @row_count
  claim @row_count == min(@band_height, @page.height() - @first_row)
  claim result == (@first_row < @page.height())
  claim @is_of(old @page, old @band_height, old @format)
  claim @batch.size <= (old @batch).size
  claim never panics
  claim terminates
  claim never allocates

  @advance_on<one_core>()
}

inline fn Bands.advance_on<cores>(edit self) -> Bool {
  proof band_is_in_batch(@first_row, @row_count, @band_height, @batch_height, @page.height())
  @first_row += @row_count
  rows_left = @page.height() - @first_row
  @row_count = min(@band_height, rows_left)
  if rows_left == 0 { return false }

  if @first_row % @batch_height == 0 {
    (rows, stride) = (min(@batch_height, rows_left), @page.output_layout(@format).stride())
    proof mul_monotonic(rows, batch_rows(old @first_row, @batch_height, @page.height()), stride)
    @batch.truncate(@page.plane_count(@format) * (rows * stride))  // The last may be short.
    @page.write_rows<cores>(@first_row, rows, edit @batch, @format)
  }

  true
}

// The layout of the current band, or of each of its planes.
pub fn Bands.layout(self) -> Layout {
  Layout { ..@page.output_layout(@format), height: @row_count }
}

pub fn Bands.plane_count(self) -> Size { @page.plane_count(@format) }

// The current band's rows in one plane. Unless the format is planar, they're all in plane 0.
pub fn Bands.plane(self, number: Size) -> [u8] {
  require number < @plane_count()

  claim @page.has_plane(number, @first_row, @layout(), result)
  claim never panics
  claim never allocates

  stride = @layout().stride()
  spec rows = batch_rows(@first_row, @batch_height, @page.height())
  proof band_is_in_batch(@first_row, @row_count, @band_height, @batch_height, @page.height())
  batch_plane = @batch.chunk(number, @batch.size / @plane_count())
  spec offset = @first_row % @batch_height
  proof if @row_count > 0 {
    band_has_rows(
      @page,
      number,
      @first_row - offset,
      Layout { ..@layout(), height: rows },
      batch_plane,
      offset,
      @row_count,
    )
  }

  batch_plane[(@first_row % @batch_height) * stride..][..@row_count * stride]
}
