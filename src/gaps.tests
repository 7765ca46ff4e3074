import ./sketch { shape_of }

type Small = Int where -8 <= it <= 8
type Cutoff = Int where 0 <= it <= 300

test "the sweep misses no gap, and sorts them" (drawn: List<[(Small, Small); 2]>, thirds: Cutoff) {
  shapes = drawn.first_items(12).map(ends => shape_of(ends.map(((x, y)) => (Int(x), Int(y)))))
  cutoff = Distance.from_square(thirds, 3)
  var expected = List<(Int, Int)>()
  for first, shape in shapes {
    for second in first + 1..shapes.size {
      if shape.span_to(shapes[second]).length.is_less_than(cutoff) {
        expected.push((first, second))
      }
    }
  }

  gaps = narrower_than(cutoff, shapes)
  expect gaps.map(gap => (Int(gap.link.first), Int(gap.link.second))).sorted() == expected
  for index in 1..gaps.size {
    expect not gaps[index].width.is_less_than(gaps[index - 1].width)
  }
}

test "a ray through a link's corner or middle counts once" {
  // The link runs straight down from (0, 0), through (0, 15), to (0, 20).
  shapes = [shape_of([(0, 0), (0, 10)]), shape_of([(0, 20), (0, 30)])]
  [gap] = narrower_than(Distance.from_square(400), shapes) else panic("expected one gap")
  expect gap.is_crossed_by_ray(Point { x: -50, y: each(0, 14, 15, 16, 19) }.exact(), shapes)
  expect not gap.is_crossed_by_ray(Point { x: -50, y: each(-1, 20) }.exact(), shapes)
  expect not gap.is_crossed_by_ray(Point { x: 50, y: 15 }.exact(), shapes)
}

type Scale = Int where 2 <= it <= 1 << 56

test "a ray may start a hair to either side of a link, however long its shapes are" (scale: Scale) {
  // The gap is from (0, 0) to (-10, 10), on a slanted wall of 28 km.
  far = 10_000_000
  shapes = [shape_of([(0, 0), (far, 0)]), shape_of([(-far, 20 - far), (far - 20, far)])]
  [gap] = narrower_than(Distance.from_square(400), shapes) else panic("expected one gap")
  on_link = Point { x: -2, y: 2 }.exact(scale)
  expect gap.is_crossed_by_ray(ExactPoint { ..on_link, x: on_link.x - 1 }, shapes)
  expect not gap.is_crossed_by_ray(ExactPoint { ..on_link, x: on_link.x + 1 }, shapes)

  // The link is highest at the gap's middle, so a ray from the far left crosses it twice or never.
  level = Point { x: -far, y: 5 }.exact(scale)
  expect not gap.is_crossed_by_ray(ExactPoint { ..level, y: level.y + each(-1, 0, 1) }, shapes)
}
