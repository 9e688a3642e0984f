import ./job { expect_model_result, expect_model_result_of }
import ./layout { BitOrder }

type Side = Int where 1 <= it <= 90

// All of a generated job but its page's size. It asks for the page's dots from some corner on.
data Sample {
  depth: Depth,
  orders: (BitOrder, BitOrder),
  alignment: Side,
  orientation: Orientation,
  is_planar: Bool,
  skipped: (u8, u8),
}

fn Sample.job(self, source_width: Size, source_height: Size) -> Job {
  source = Layout { width: source_width, height: source_height, depth: @depth, order: @orders.0 }
  (width, height) = if @orientation.swaps_axes {
    (source_height, source_width)
  } else {
    (source_width, source_height)
  }

  (first_column, first_row) = (Int(@skipped.0) % width, Int(@skipped.1) % height)
  target = Layout {
    width: width - first_column,
    height: height - first_row,
    depth: if @is_planar { :one } else { @depth },
    order: @orders.1,
    padding: :align(@alignment),
  }

  Job { source, orientation: @orientation, first_column, first_row, target }
}

test "a job can be cut into parts of any height" (
  sample: Sample,
  sides: (Side, Side),
  extra_rows: u8,
) {
  job = sample.job(sides.0, sides.1)
  height = 1 + Int(extra_rows) % job.target.height
  expect_model_result_of(job, (bytes, edit out) => convert_in_parts(job, height, bytes, edit out))
}

test "a turn can be cut into pieces of any width" (
  sample: Sample,
  sides: (Side, Side),
  extra_bytes: u8,
) {
  orientation = if sample.orientation.swaps_axes {
    sample.orientation
  } else {
    sample.orientation.then(:transpose)
  }

  job = Sample { ..sample, orientation }.job(sides.0, sides.1)
  width = 1 + Int(extra_bytes) % (job.target.row_size() + 1)
  expect_model_result_of(job, (bytes, edit out) => convert_in_pieces(job, width, bytes, edit out))
}

test "jobs that are large enough to share match the model" {
  set_time_limit(120s)
  (width, height, orientation) = each(
    (2101, 64, Orientation.half_turn),
    (2101, 64, Orientation.turn_left),
    (701, 190, Orientation.turn_right),
    (129, 2101, Orientation.turn_right),
    (6, 9001, Orientation.turn_left),
  )

  sample = Sample {
    depth: :four,
    orders: (:msb_first, :lsb_first),
    alignment: 4,
    orientation,
    is_planar: each(false, true),
    skipped: (each(0, 1), 1),
  }

  job = sample.job(width, height)
  expect work_size(job) >= few_parts * least_part_size
  expect job.words_across() <= thin_words and orientation.swaps_axes
    or part_height(job) < job.target.height
  expect_model_result(job)
}
