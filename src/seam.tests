import ./board_text { from_text }

test "the outline of one dark cell goes clockwise around it" {
  corners = trace_corners(from_text("ooo o#o ooo")).map(corner => (corner.x, corner.y))
  expect corners == [(1, 1), (2, 1), (2, 2), (1, 2)]
}

test "the outline has no kinks" {
  curves = outline(from_text("###o #ooo ###o #ooo"))
  for at, curve in curves {
    arriving = direction(curve.end - curve.second_control)
    leaving = direction(curves[(at + 1) % curves.size].first_control - curve.end)
    expect (arriving - leaving).length() < 1e-9
  }
}
