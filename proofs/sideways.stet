// Why a job's bytes, and a band's, are the page's dots.

part of sideways

proof fn blank_has_rows(page: Page, first_row: Int, row_count: Size, format: Format, out: [u8]) {
  spec size = row_count * page.output_layout(format).stride()

  require page.width() == 0 or row_count == 0, out.size == page.plane_count(format) * size
  require every at in 0..out.size { out[at] == 0 }

  claim page.has_rows(first_row, row_count, format, out)

  layout = Layout { ..page.output_layout(format), height: row_count }
  prove every number in 0..page.plane_count(format) {
    0 <= number * size <= number * size + size <= out.size
      and page.has_plane(number, first_row, layout, out[number * size..][..size])
  } by {
    grid.row_is_inside(size, number, page.plane_count(format))
    zero_has_no_bits()
  }
}

spec fn is_job_for(job: Job, page: Page) -> Bool {
  job.source == page.source
    and job.orientation == page.orientation
    and job.can_read(page.bytes.size)
}

proof fn job_has_rows(page: Page, job: Job, format: Format, out: [u8]) {
  spec size = job.target.height * job.target.stride()

  require is_job_for(job, page),
    job.target == Layout { ..page.output_layout(format), height: job.target.height }
  require job.fits(page.bytes, out), job.is_done(page.bytes, out)

  claim page.has_rows(job.first_row, job.target.height, format, out)

  prove job.plane_count() == page.plane_count(format)
  prove every number in 0..page.plane_count(format) {
    0 <= number * size <= number * size + size <= out.size
      and page.has_plane(number, job.first_row, job.target, out[number * size..][..size])
  } by {
    grid.row_is_inside(size, number, job.plane_count())
    job_has_plane(page, job, out, number)
  }
}

proof fn job_has_plane(page: Page, job: Job, out: [u8], number: Int) {
  spec (stride, bits) = (job.target.stride(), job.target.depth.bits)
  spec size = job.target.height * stride

  require is_job_for(job, page), job.is_done(page.bytes, out)
  require number >= 0, 0 <= number * size <= number * size + size <= out.size

  claim page.has_plane(number, job.first_row, job.target, out[number * size..][..size])

  plane = out[number * size..][..size]
  prove every y in 0..job.target.height {
    every x in 0..8 * stride / bits {
      every bit in 0..bits {
        dots.has_dot_bit(plane, job.target, x, y, bit)
          == (x < page.width() and page.has_dot_bit(x, job.first_row + y, number + bit))
      }
    }
  } by {
    i = x * bits / 8
    prove 0 <= i < stride by { cases job.target.depth }
    grid.row_is_inside(stride, y, job.target.height)
    grid.locate_byte(stride, y, i)
    jobs.locate_in_plane(job, number, y * stride + i)
    prove job.goal().is_byte(page.bytes, number, job.first_row + y, i, plane[y * stride + i])
    byte_has_dot(job, page.bytes, number, x, job.first_row + y, bit, plane[y * stride + i])
    goal_is_page(page, job, x, job.first_row + y, number + bit)
  }
}

proof fn byte_has_dot(job: Job, bytes: [u8], number: Int, x: Int, y: Int, bit: Int, byte: u8) {
  spec (bits, order) = (job.target.depth.bits, job.target.order)
  spec (i, k) = (x * bits / 8, dots.shift_of(x, bits, order) + bit)

  require x >= 0, 0 <= bit < bits, job.goal().is_byte(bytes, number, y, i, byte)

  claim has_bit(byte, k) == job.goal().has_dot_bit(bytes, x, y, number + bit)

  prove 0 <= k < 8 and dots.column_at(i, k, bits, order) == x and k % bits == bit by {
    cases job.target.depth
  }

  unfold job.goal().is_byte(bytes, number, y, i, byte)
  unfold job.goal().bit(bytes, number, y, i, k)
}

// The table's columns, which the code goes by, give each dot the place that `moved` does.
proof fn goal_is_page(page: Page, job: Job, x: Int, y: Int, bit: Int) {
  require job.source == page.source, job.orientation == page.orientation

  claim job.goal().has_dot_bit(page.bytes, x, y, bit)
      == (x < page.width() and page.has_dot_bit(x, y, bit)) by {
    cases page.orientation
  }
}

// A band lies within one batch, and the next one either starts a batch or follows it in the same.
proof fn band_is_in_batch(top: Int, count: Int, band_height: Int, batch_height: Int, height: Int) {
  require band_height > 0, batch_height > 0, batch_height % band_height == 0
  require 0 <= top, top % band_height == 0 or top == height, top + count <= height
  require top <= height, count == 0 or count == min(band_height, height - top)

  spec (offset, next) = (top % batch_height, top + count)

  claim offset + count <= batch_rows(top, batch_height, height)
  claim next % band_height == 0 or next == height
  claim next % batch_height == if offset + count == batch_height { 0 } else { offset + count }

  if count > 0 {
    (bands, batches) = (batch_height / band_height, top / batch_height)
    number = top / band_height - batches * bands
    prove offset == number * band_height
    prove number < bands
    grid.row_is_inside(band_height, number, bands)
    if count == band_height {
      division_is_unique(next, band_height, top / band_height + 1, 0)
    }

    if offset + count == batch_height {
      division_is_unique(next, batch_height, batches + 1, 0)
    } else {
      division_is_unique(next, batch_height, batches, offset + count)
    }
  }
}

// Some rows that are cut from a plane are those rows of the result.
proof fn band_has_rows(
  page: Page,
  number: Int,
  top: Int,
  layout: Layout,
  plane: [u8],
  offset: Int,
  count: Size,
) {
  spec (stride, bits) = (layout.stride(), layout.depth.bits)

  require page.has_plane(number, top, layout, plane), 0 <= offset, offset + count <= layout.height

  claim 0 <= offset * stride <= offset * stride + count * stride <= plane.size
    and page.has_plane(
      number,
      top + offset,
      Layout { ..layout, height: count },
      plane[offset * stride..][..count * stride],
    )

  mul_monotonic(offset + count, layout.height, stride)
  (band, rows) = (Layout { ..layout, height: count }, plane[offset * stride..][..count * stride])
  prove band.stride() == stride
  prove every y in 0..count {
    every x in 0..8 * stride / bits {
      every bit in 0..bits {
        dots.has_dot_bit(rows, band, x, y, bit)
          == dots.has_dot_bit(plane, layout, x, offset + y, bit)
      }
    }
  } by {
    prove 0 <= x * bits / 8 < stride by { cases layout.depth }
    grid.row_is_inside(stride, y, count)
  }
}
