// Times tiny and unusual jobs, which tuning for a print run could slow down.
import sideways { Depth, Format, Layout, Orientation, Page }

table Shape     | width: Size | height: Size | rows_per_call: Size | rounds: Size {
  glyph         | 8           | 8            | 8                   | 100_000
  stamp         | 100         | 100          | 100                 | 20_000
  label         | 600         | 400          | 600                 | 1000
  ribbon        | 3           | 1_000_003    | 1_000_003           | 3
  banner        | 1_000_003   | 3            | 1_000_003           | 3
  row_at_a_time | 2000        | 3000         | 1                   | 2
  by_a_hundred  | 9000        | 20_000       | 100                 | 2
}

fn main() {
  Console.print("us a page               upright  half turn  turn left  and split")
  for shape in Shape.all {
    for depth in [Depth.one, :four] {
      layout = Layout { width: shape.width, height: shape.height, depth }
      bytes = List.filled(layout.size(), u8(0x5a))
      page = Page.new(bytes, layout)
      times = [
        time(page, Format {}, shape),
        time(page.turned(:half_turn), Format { order: :lsb_first }, shape),
        time(page.turned(:turn_left), Format {}, shape),
        time(page.turned(:turn_left), Format { is_planar: true }, shape),
      ]

      name = "{shape.name} {depth.name}"
      Console.print(name.pad_end(20) + times.join(""))
    }
  }
}

fn time(page: Page, format: Format, shape: Shape) -> Text {
  count = min(shape.rows_per_call, page.height())
  var out = List.filled(page.output_size(count, format), u8(0xff))
  start = Clock.monotonic()
  for _ in 0..shape.rounds {
    for first_row in 0..page.height() by count {
      page.convert_rows(first_row, min(count, page.height() - first_row), edit out, format)
    }
  }

  micros = (Clock.monotonic() - start).float_seconds() * 1e6 / F64(shape.rounds)
  micros.to_fixed(2).pad_start(11)
}
