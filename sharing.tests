import ./layout { BitOrder, Depth, Layout }
import ./model
import ./orientation { Orientation }

type Side = Int where 1 <= it <= 90

// A generated job, which asks for a page's rows from some point on.
data Sample {
  width: Side,
  height: Side,
  depth: Depth,
  orders: (BitOrder, BitOrder),
  alignment: Side,
  orientation: Orientation,
  is_planar: Bool,
  skipped: u8,
}

fn Sample.job(self) -> Job {
  source = Layout { width: @width, height: @height, depth: @depth, order: @orders.0 }
  (width, height) = if @orientation.swaps_axes { (@height, @width) } else { (@width, @height) }
  first_row = Int(@skipped) % height
  target = Layout {
    width,
    height: height - first_row,
    depth: if @is_planar { :one } else { @depth },
    order: @orders.1,
    padding: :align(@alignment),
  }

  Job { source, orientation: @orientation, first_row, target }
}

fn expect_model_result(job: Job, work: fn([u8], edit [u8])) {
  bytes = model.noise(job.source)
  var out = List.filled(job.plane_count() * job.plane_size(), u8(0xff))
  work(bytes, edit out)
  turned = model.unpack(bytes, job.source).turned(job.orientation)
  for number in 0..job.plane_count() {
    picture = if job.plane_count() == 1 { turned } else { turned.plane(number) }
    expect out.chunk(number, job.plane_size()) == picture.pack(job.target, job.first_row)
  }
}

test "a job can be cut into parts of any height" (sample: Sample, extra_rows: u8) {
  job = sample.job()
  height = 1 + Int(extra_rows) % job.target.height
  expect_model_result(job, (bytes, edit out) => convert_in_parts(job, height, bytes, edit out))
}
