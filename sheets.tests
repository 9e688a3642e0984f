import ./samples { f_layout, letter_f }

test "a sheet that doesn't fit is refused untouched, even if the page would miss it" {
  page = Page.new(letter_f, f_layout)
  (x, y) = each((3, 1), (100, 100))
  sheet = Layout { width: 7, height: 5, depth: :two, padding: :stride(3) }
  (shallow, cramped) = (Layout { ..sheet, depth: :one }, Layout { ..sheet, padding: :stride(1) })
  vast = Layout { ..shallow, height: 1 << 56, padding: :stride(1 << 56) }
  (layout, is_planar, expected) = each(
    (sheet, false, Misfit.output_too_small(Shortfall { needed: 14, given: 13 })),
    (shallow, true, Misfit.output_too_small(Shortfall { needed: 28, given: 13 })),
    (cramped, false, Misfit.stride_too_small(Shortfall { needed: 2, given: 1 })),
    (shallow, false, Misfit.wrong_depth(DepthMismatch { needed: :two, given: :one })),
    (cramped, true, Misfit.wrong_depth(DepthMismatch { needed: :one, given: :two })),
    (vast, true, Misfit.too_large),
  )

  var out = List.filled(13, u8(0x55)), misfits = List<Misfit>()
  page.place(x, y, edit out, layout, is_planar) catch misfit { misfits.push(misfit) }
  expect misfits == [expected]
  expect out == List.filled(13, u8(0x55))
}

test "filling refuses a sheet untouched, even if no copy would fit" {
  whole = Page.new(letter_f, f_layout)
  (page, x, y) = each((whole, 1, 1), (whole, 7, 0), (whole.cropped(0, 0, 0, 0), 1, 1))
  sheet = Layout { width: 9, height: 5, depth: :two, padding: :stride(4) }
  (shallow, cramped) = (Layout { ..sheet, depth: :one }, Layout { ..sheet, padding: :stride(2) })
  (layout, size, expected) = each(
    (sheet, 18, Misfit.output_too_small(Shortfall { needed: 19, given: 18 })),
    (cramped, 20, Misfit.stride_too_small(Shortfall { needed: 3, given: 2 })),
    (shallow, 20, Misfit.wrong_depth(DepthMismatch { needed: :two, given: :one })),
    (Layout { ..sheet, height: 1 << 56 }, 20, Misfit.too_large),
  )

  var out = List.filled(size, u8(0x55)), misfits = List<Misfit>()
  page.fill_sheet(x, y, Gaps {}, edit out, layout) catch misfit { misfits.push(misfit) }
  page.fill_sheet_on_one_core(x, y, Gaps {}, edit out, layout) catch misfit { misfits.push(misfit) }
  expect misfits == [expected, expected]
  expect out == List.filled(size, u8(0x55))
}

test "a sheet's last padding doesn't count toward being too large, though a page's does" {
  page = Page.new(letter_f, Layout { ..f_layout, depth: :one })
  sheet = Layout { width: 8, height: 2, depth: :one, padding: :stride((1 << 55) + 1) }
  var out = List.filled(4, u8(0x55)), misfits = List<Misfit>()
  page.place(0, 0, edit out, sheet) catch misfit { misfits.push(misfit) }
  page.place_on_one_core(0, 0, edit out, sheet) catch misfit { misfits.push(misfit) }
  page.fill_sheet(0, 0, Gaps {}, edit out, sheet) catch misfit { misfits.push(misfit) }
  page.fill_sheet_on_one_core(0, 0, Gaps {}, edit out, sheet) catch misfit { misfits.push(misfit) }
  expected = Misfit.output_too_small(Shortfall { needed: (1 << 55) + 2, given: 4 })
  expect misfits == List.filled(4, expected)
  expect out == List.filled(4, u8(0x55))
}
