// The part of the record that the charts show. Month n takes up the width from n to n + 1.

const narrowest = 24.0

pub data Viewport { left: F64, width: F64, months: F64 }

pub fn Viewport.whole(months: Int) -> Viewport {
  Viewport { left: 0.0, width: F64(months), months: F64(months) }
}

// How far across the chart a position is, from 0 to 100.
pub fn Viewport.percent(self, position: F64) -> F64 {
  (100.0 * (position - @left) / @width).round_to(3)
}

pub fn Viewport.shows(self, position: F64) -> Bool { @left <= position <= @left + @width }

// `across` runs from 0 at the left edge to 1 at the right. Past an edge, it's the month there.
pub fn Viewport.month_at(self, across: F64) -> Int {
  (@left + @width * across.clamp(0.0, 0.999999)).floor().to_int_clamped()
}

// Drags the chart by `shift` of its width, and then magnifies it about the point at `across`.
pub fn Viewport.moved(self, shift: F64, scale: F64 = 1.0, across: F64 = 0.5) -> Viewport {
  width = (@width / scale).clamp(min(narrowest, @months), @months)
  anchor = @left + @width * (across - shift)
  Viewport { ..self, left: (anchor - width * across).clamp(0.0, @months - width), width }
}

// Brings a month into the middle, unless it's already well in view.
pub fn Viewport.revealing(self, month: Int) -> Viewport {
  across = (F64(month) - @left) / @width
  if 0.1 < across < 0.9 { self } else { @moved(0.5 - across) }
}

test "zooming keeps the month under the pointer, and nothing moves past the ends" {
  zoomed = Viewport.whole(600).moved(0.0, scale: 4.0, across: 0.2)
  expect (zoomed.left, zoomed.width, zoomed.month_at(0.2)) == (90.0, 150.0, 120)
  expect zoomed.moved(-0.5).left == 165.0
  expect zoomed.moved(9.0).left == 0.0 and zoomed.moved(-9.0).month_at(7.0) == 599
  expect zoomed.moved(0.0, scale: 0.0) == Viewport.whole(600)
  expect zoomed.moved(0.0, scale: 99.0).width == 24.0
  expect zoomed.revealing(150) == zoomed and zoomed.revealing(390).left == 315.0
}
