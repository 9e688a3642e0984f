// Times a print run with about as many bytes of office pages as of posters and of press sheets.
// Each argument is a word that picks some of the report's lines, as in `print_run poster turn`.
import sideways { BitOrder, Depth, Format, Layout, Orientation, Page }

table Stock | width: Size | height: Size | copies: Size {
  office    | 4961        | 7016         | 64
  poster    | 39_733      | 56_173       | 1
  sheet     | 32_768      | 32_768       | 2
}

type Motion = quarter_turn | mirror | upright
type Delivery = new_page | bands | own_buffer

const band_height = 64

fn main() {
  Console.print("GB/s                               new page      bands own buffer")
  var total = 0s, checksum = 0
  for stock in Stock.all {
    for depth in Depth.all { total += time_stock(stock, depth, edit checksum) }
  }

  Console.print("{total.float_seconds().to_fixed(2)} s, checksum {checksum}")
}

fn time_stock(stock: Stock, depth: Depth, edit checksum: Int) -> Duration {
  layout = Layout { width: stock.width, height: stock.height, depth, padding: :align(4) }
  var buffers = List<List<u8>>(), total = 0s
  for motion in Motion.all {
    for is_second_half in [false, true] {
      format = Format { padding: :align(4), is_planar: is_second_half and depth is not :one }
      name = "{stock.name} {depth.name} {motion.name} {if format.is_planar { "split" } else { "packed" }}"
      if not Env.args().all(word => name.contains(word)) { continue }
      while buffers.size < stock.copies { buffers.push(noise(layout.size(), buffers.size)) }

      steps = orientations(motion, is_second_half)
      var line = name.pad_end(32)
      for delivery in Delivery.all {
        start = Clock.monotonic()
        for round, step in steps {
          for number, bytes in buffers {
            order = BitOrder.all[(round + number + Int(delivery) + Int(is_second_half)) % 2]
            page = Page.new(bytes, Layout { ..layout, order }).turned(step)
            checksum += deliver(page, format, delivery)
          }
        }

        time = Clock.monotonic() - start
        speed = F64(steps.size * buffers.size * layout.size()) / time.float_seconds() / 1e9
        line.add(speed.to_fixed(1).pad_start(11))
        total += time
      }

      Console.print(line)
    }
  }

  total
}

// Half of all the pages get a quarter turn.
fn orientations(motion: Motion, is_second_half: Bool) -> List<Orientation> {
  match motion {
    :quarter_turn => [:turn_left, :turn_right]
    :mirror => if is_second_half { [:flip_left_right] } else { [:half_turn] }
    :upright => [:upright]
  }
}

// Takes a page's result, and returns the sum of a sample of its bytes.
fn deliver(page: Page, format: Format, delivery: Delivery) -> Int {
  var sum = 0
  match delivery {
    :new_page => sum = sample(page.convert(format).bytes)
    :bands => {
      var bands = page.bands(band_height, format)
      while bands.advance() {
        for number in 0..bands.plane_count() { sum += sample(bands.plane(number)) }
      }
    }
    :own_buffer => {
      var out = List.filled(page.output_size(band_height, format), u8(0))
      for first_row in 0..page.height() by band_height {
        row_count = min(band_height, page.height() - first_row)
        page.convert_rows(first_row, row_count, edit out, format)
        sum += sample(out[..page.output_size(row_count, format)])
      }
    }
  }

  sum
}

fn sample(bytes: [u8]) -> Int {
  var sum = 0
  for i in 0..bytes.size by 4099 { sum += bytes[i] }
  sum
}

fn noise(size: Size, seed: Size) -> List<u8> {
  List.filled_by(size, i => u8.wrap((u64(i + seed) *% u64(i) *% 0x9e37_79b9_7f4a_7c15) >> 56))
}
