// Draws a barrier on a map made of characters. It's only a picture: nothing is measured from it.
import ./centimeters { point_text }
import ./geometry { Point }
import ./plan { Obstacle, Plan }
import ./shape { Bounds, Shape, side_of }
import ./survey { Barrier, Survey }
import ./trip { Stop }
import ./units { Length }

const max_columns = 76
const max_rows = 38

// In millimeters for each column. A floor that would be drawn more coarsely than `readable_scale`
// is cropped to the barrier's gaps and destinations, with `margin` around them.
const finest_scale = 100
const readable_scale = 300
const margin = 3000

const legend = "E entrance   X destination   *1* gap   # barrier   : its chairs   . others"

pub fn draw(floor: Plan, found: Survey, number: Size) -> Text {
  barrier = found.barriers[number]
  destinations = found.behind(number).map(index => mark_of(found.stops[index]))
  var canvas = Canvas(view_of(floor, barrier, destinations))
  for obstacle in floor.obstacles { canvas.fill(obstacle.shape, '.') }
  for index in barrier.obstacles { canvas.fill(floor.obstacles[index].shape, ':') }
  for index in barrier.obstacles { canvas.fill(solid_part(floor.obstacles[index]), '#') }
  for gap in barrier.openings {
    canvas.line(gap.span.from.rounded(), gap.span.to.rounded(), '*')
  }

  canvas.label(floor.entrance, "E")
  if barrier.openings.first() is some(widest) { canvas.label(widest.span.middle().rounded(), "1") }
  for point in destinations { canvas.label(point, "X") }
  for index in 1..barrier.openings.size {
    canvas.label(barrier.openings[index].span.middle().rounded(), "{index + 1}")
  }

  scale = [canvas.scale, 2 * canvas.scale]
    .map(side => Length.of_millimeters(side).with_symbol())
    .join(" by ")
  "{canvas.text()}\n  {legend}\n  The top left is {point_text(canvas.view.low)}. A character is {scale}.\n"
}

fn mark_of(stop: Stop) -> Point {
  match stop {
    :point(point) => point
    :berth(berth) => berth.spot()
  }
}

fn solid_part(obstacle: Obstacle) -> Shape {
  match obstacle.kind {
    :table(top) => top
    :wall => obstacle.shape
  }
}

fn view_of(floor: Plan, barrier: Barrier, destinations: [Point]) -> Bounds {
  // A slanted side's spot may lie beyond everything in the plan.
  planned = floor.bounds()
  whole = Bounds.around(destinations + [planned.low, planned.high])
  if scale_for(whole) <= readable_scale { return whole }

  outline = if barrier.openings.is_empty() {
    barrier.obstacles.flat_map(index => floor.obstacles[index].shape.corners)
  } else {
    barrier.openings.flat_map(gap => [gap.span.from.rounded(), gap.span.to.rounded()])
  }

  Bounds.around(outline + destinations).padded(margin).within(whole)
}

// The finest scale, in whole centimeters, at which the view fits.
fn scale_for(view: Bounds) -> Int {
  needed = max(view.width().ceil_div(max_columns - 1), view.height().ceil_div(2 * (max_rows - 1)))
  max(needed.round_up(10), finest_scale)
}

// A character is `scale` wide and twice that high. The first one's middle is the view's top left.
type Canvas { view: Bounds, scale: Int, rows: List<List<u8>> }

fn Canvas.new(view: Bounds) -> Canvas {
  var canvas = Canvas { view, scale: scale_for(view), rows: [] }
  (column, row) = canvas.cell_at(view.high)
  canvas.rows = List.filled(row + 1, List.filled(column + 1, u8(' ')))
  canvas
}

// The column and the row, which may be off the canvas.
fn Canvas.cell_at(self, point: Point) -> (Int, Int) {
  (
    nearest_quotient(point.x - @view.low.x, @scale),
    nearest_quotient(point.y - @view.low.y, 2 * @scale),
  )
}

fn nearest_quotient(dividend: Int, divisor: Int) -> Int {
  (2 * dividend + divisor).floor_div(2 * divisor)
}

fn Canvas.at(self, column: Int, row: Int) -> u8? { (try @rows.get(row)).get(column) }

fn Canvas.put(edit self, column: Int, row: Int, ink: u8) {
  if @at(column, row) is not none { @rows[row][column] = ink }
}

fn Canvas.line(edit self, from: Point, to: Point, ink: u8) {
  ((from_column, from_row), (to_column, to_row)) = (@cell_at(from), @cell_at(to))
  (across, down) = (to_column - from_column, to_row - from_row)
  steps = max(1, max(across.abs(), down.abs()))
  for step in 0..=steps {
    @put(
      from_column + nearest_quotient(across * step, steps),
      from_row + nearest_quotient(down * step, steps),
      ink,
    )
  }
}

// The sides are drawn too, so that a thin shape can't fall between the characters.
fn Canvas.fill(edit self, outline: Shape, ink: u8) {
  if outline.bounds.squared_distance(@view) > 0 { return }
  visible = outline.bounds.within(@view)
  ((left, top), (right, bottom)) = (@cell_at(visible.low), @cell_at(visible.high))
  for row in top..=bottom {
    for column in left..=right {
      middle = Point { x: @view.low.x + column * @scale, y: @view.low.y + row * 2 * @scale }
      if outline.encloses(middle) { @put(column, row, ink) }
    }
  }

  for index in 0..outline.corners.size {
    side = side_of(outline.corners, index)
    @line(side.from, side.to, ink)
  }
}

// A label is left out if it would cover an earlier one or run into it, since 1 beside 2 reads
// as 12.
fn Canvas.label(edit self, point: Point, text: Str) {
  (middle, row) = @cell_at(point)
  if @at(middle, row) is none { return }
  start = max(0, min(middle, @rows[row].size - text.size))
  end = start + text.size
  if end > @rows[row].size { return }
  if @rows[row][start..end].any(ink => ink.is_letter()) { return }
  beside = if text[0].is_digit() { 1 } else { 0 }
  for column in start - beside..end + beside {
    if @at(column, row) is some(ink) and ink.is_digit() { return }
  }

  for offset, ink in text.bytes { @put(start + offset, row, ink) }
}

fn Canvas.text(self) -> Text {
  @rows.map(row => "  {row.utf8_lossy()}".trim_end() + "\n").join("")
}
