// Why a job's bytes, and a band's, are the page's dots.

part of sideways

spec fn is_job_for(job: Job, page: Page) -> Bool {
  job.source == page.source
    and job.orientation == page.orientation
    and job.first_column == page.area.left
    and job.target.width == page.width()
    and job.can_read(page.bytes.size)
}

proof fn job_has_rows(page: Page, job: Job, format: Format, out: [u8]) {
  spec size = job.target.height * job.target.stride()
  spec first_row = job.first_row - page.area.top

  require is_job_for(job, page),
    job.target == Layout { ..page.output_layout(format), height: job.target.height }
  require job.fits(page.bytes, out), job.is_done(page.bytes, out)

  claim page.has_rows(first_row, job.target.height, format, out)

  prove every number in 0..page.plane_count(format) {
    0 <= number * size <= number * size + size <= out.size
      and page.has_plane(number, first_row, job.target, out[number * size..][..size])
  } by {
    job_has_plane(page, job, out, number)
  }
}

proof fn job_has_plane(page: Page, job: Job, out: [u8], number: Int) {
  spec (stride, bits) = (job.target.stride(), job.target.depth.bits)
  spec size = job.target.height * stride
  spec first_row = job.first_row - page.area.top

  require is_job_for(job, page), job.is_done(page.bytes, out)
  require number >= 0, 0 <= number * size <= number * size + size <= out.size

  claim page.has_plane(number, first_row, job.target, out[number * size..][..size])

  plane = out[number * size..][..size]
  prove every y in 0..job.target.height {
    every x in 0..8 * stride / bits {
      every bit in 0..bits {
        dots.has_dot_bit(plane, job.target, x, y, bit)
          == (x < page.width() and page.has_dot_bit(x, first_row + y, number + bit))
      }
    }
  } by {
    i = x * bits / 8
    jobs.locate_in_plane(job, number, y * stride + i)
    byte_has_dot(job, page.bytes, number, x, job.first_row + y, bit, plane[y * stride + i])
  }
}

proof fn byte_has_dot(job: Job, bytes: [u8], number: Int, x: Int, y: Int, bit: Int, byte: u8) {
  spec (bits, order) = (job.target.depth.bits, job.target.order)
  spec (i, k) = (x * bits / 8, dots.shift_of(x, bits, order) + bit)

  require x >= 0, 0 <= bit < bits, job.goal().is_byte(bytes, number, y, i, byte)

  claim has_bit(byte, k) == job.goal().has_dot_bit(bytes, x, y, number + bit)
}

// A band lies within one batch, and the next one either starts a batch or follows it in the same.
proof fn band_is_in_batch(top: Int, count: Int, band_height: Int, batch_height: Int, height: Int) {
  require band_height > 0, batch_height > 0, batch_height % band_height == 0
  require 0 <= top, top % band_height == 0 or top == height, top + count <= height
  require top <= height, count == 0 or count == min(band_height, height - top)

  spec (offset, next) = (top % batch_height, top + count)

  claim offset + count <= batch_rows(top, batch_height, height)
  claim next % band_height == 0 or next == height
  claim next % batch_height == if offset + count == batch_height { 0 } else { offset + count }

  if count > 0 {
    (bands, batches) = (batch_height / band_height, top / batch_height)
    number = top / band_height - batches * bands
    prove offset == number * band_height
  }
}

// Some rows that are cut from a plane are those rows of the result.
proof fn band_has_rows(
  page: Page,
  number: Int,
  top: Int,
  layout: Layout,
  plane: [u8],
  offset: Int,
  count: Size,
) {
  spec (stride, bits) = (layout.stride(), layout.depth.bits)

  require page.has_plane(number, top, layout, plane), 0 <= offset, offset + count <= layout.height

  claim 0 <= offset * stride <= offset * stride + count * stride <= plane.size
    and page.has_plane(
      number,
      top + offset,
      Layout { ..layout, height: count },
      plane[offset * stride..][..count * stride],
    )

  (band, rows) = (Layout { ..layout, height: count }, plane[offset * stride..][..count * stride])
  prove every y in 0..count {
    every x in 0..8 * stride / bits {
      every bit in 0..bits {
        dots.has_dot_bit(rows, band, x, y, bit)
          == dots.has_dot_bit(plane, layout, x, offset + y, bit)
      }
    }
  } by {
    prove 0 <= x * bits / 8 < stride by { cases layout.depth }
    offsets.row_is_inside(stride, y, count)
  }
}
