import ./model
import ./sharing

// Runs a job on a page of noise, as the package's calls would, and compares it with the model.
pub fn expect_model_result(job: Job) {
  expect_model_result_of(job, (bytes, edit out) => sharing.convert(job, bytes, edit out))
}

// The same, if `work` runs it.
pub fn expect_model_result_of(job: Job, work: fn([u8], edit [u8])) {
  bytes = model.noise(job.source)
  (plane_count, plane_size) = (job.source.depth.bits / job.target.depth.bits, job.target.size())
  var out = List.filled(plane_count * plane_size, u8(0xff))
  work(bytes, edit out)
  turned = model.unpack(bytes, job.source)
    .turned(job.orientation)
    .cropped(job.first_column, job.first_row, job.target.width, job.target.height)
  for number in 0..plane_count {
    picture = if plane_count == 1 { turned } else { turned.plane(number) }
    expect out.chunk(number, plane_size) == picture.pack(job.target)
  }
}
