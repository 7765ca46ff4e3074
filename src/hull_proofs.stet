// The proof that `Shape.around` leaves no point outside. It all follows from one fact: among steps
// that go the same way along the sorted order, "turns left of" is transitive.
part of shape

// By x and then by y, or else in the reverse of that order.
spec fn precedes(a: Point, b: Point, is_forward: Bool) -> Bool {
  if is_forward {
    a.x < b.x or (a.x == b.x and a.y < b.y)
  } else {
    b.x < a.x or (a.x == b.x and b.y < a.y)
  }
}

spec fn is_lined_up(points: [Point], is_forward: Bool) -> Bool {
  every j in 0..points.size {
    every i in 0..j { precedes(points[i], points[j], is_forward) }
  }
}

spec fn is_left(a: Point, b: Point, point: Point) -> Bool {
  opaque
  turn(a, b, point) >= 0
}

// The point isn't beyond any link of the chain.
spec fn passes_outside(chain: [Point], point: Point) -> Bool {
  every i in 1..chain.size { is_left(chain[i - 1], chain[i], point) }
}

spec fn is_hull_so_far(chain: [Point], seen: [Point], is_forward: Bool) -> Bool {
  is_lined_up(chain, is_forward)
    and (seen.size == 0 or (chain.size > 0 and chain[0] == seen[0]))
    and (every corner in chain { seen.has(corner) })
    and every point in seen { passes_outside(chain, point) }
}

// A link from `last` to `next` would leave out none of the points between them.
spec fn can_skip_from(last: Point, next: Point, seen: [Point], is_forward: Bool) -> Bool {
  every point in seen {
    not precedes(last, point, is_forward) or is_left(last, next, point)
  }
}

proof fn drop_last(chain: [Point], seen: [Point], next: Point, is_forward: Bool) {
  require chain.size >= 2 and is_hull_so_far(chain, seen, is_forward)
  require every point in seen { precedes(point, next, is_forward) }
  require turn(chain[chain.size - 2], chain[chain.size - 1], next) <= 0

  claim is_hull_so_far(chain[..chain.size - 1], seen, is_forward)
  claim can_skip_from(chain[chain.size - 2], next, seen, is_forward)

  spec (a, b) = (chain[chain.size - 2], chain[chain.size - 1])
  prove every point in seen {
    if precedes(a, point, is_forward) { is_left(a, next, point) }
  } by {
    // The new link passes outside the corner that's dropped, and so outside all that it did.
    prove is_left(a, b, point)
    cuts_the_corner(a, b, next, point, is_forward)
  }
}

proof fn add_last(chain: [Point], seen: [Point], next: Point, is_forward: Bool) {
  require is_lined_up(seen, is_forward) and is_hull_so_far(chain, seen, is_forward)
  require every point in seen { precedes(point, next, is_forward) }
  require chain.size == 0 or can_skip_from(chain[chain.size - 1], next, seen, is_forward)
  require chain.size < 2 or turn(chain[chain.size - 2], chain[chain.size - 1], next) > 0

  claim is_hull_so_far(chain + [next], seen + [next], is_forward)

  if chain.size > 0 {
    spec last = chain[chain.size - 1]
    ends_are_left(last, next)
    prove every point in seen { is_left(last, next, point) }

    prove every i in 1..chain.size { is_left(chain[i - 1], chain[i], next) } by {
      if i < chain.size - 1 {
        prove is_left(chain[i - 1], chain[i], last) and is_left(last, next, chain[i])
        next_is_left(chain[i - 1], chain[i], last, next, is_forward)
      }
    }
  }
}

proof fn halves_join(hull: Shape, lower: [Point], upper: [Point], point: Point) {
  require lower.size > 0 and upper.size > 0 and hull.corners == lower + upper
  require passes_outside(lower + [upper[0]], point) and passes_outside(upper + [lower[0]], point)
  require hull.bounds.has(point)
  require not precedes(point, lower[0], true) and not precedes(upper[0], point, true)
  claim hull.takes_in(point)

  prove every index in 0..hull.corners.size {
    is_left(hull.side(index).from, hull.side(index).to, point)
  }
}

proof fn ends_are_left(a: Point, b: Point) { claim is_left(a, b, a) and is_left(a, b, b) }

proof fn cuts_the_corner(a: Point, b: Point, next: Point, point: Point, is_forward: Bool) {
  require precedes(a, b, is_forward), precedes(a, next, is_forward), precedes(a, point, is_forward)
  require turn(a, b, next) <= 0 and is_left(a, b, point)
  claim is_left(a, next, point)

  turns_add_up(step(a, next, is_forward), step(a, b, is_forward), step(a, point, is_forward))
}

proof fn next_is_left(a: Point, b: Point, last: Point, next: Point, is_forward: Bool) {
  require precedes(a, b, is_forward),
    precedes(b, last, is_forward),
    precedes(last, next, is_forward)
  require is_left(a, b, last) and is_left(last, next, b)
  claim is_left(a, b, next)

  // The way from a to b, on to `last` and on to `next` only ever turns left.
  turns_add_up(step(a, b, is_forward), step(b, last, is_forward), step(last, next, is_forward))
}

spec data Vector { x: Int, y: Int }

// Going backward, the whole plane is turned around, which changes no turn.
spec fn step(from: Point, to: Point, is_forward: Bool) -> Vector {
  if is_forward {
    Vector { x: to.x - from.x, y: to.y - from.y }
  } else {
    Vector { x: from.x - to.x, y: from.y - to.y }
  }
}

spec fn Vector.is_forward(self) -> Bool { @x > 0 or (@x == 0 and @y > 0) }
spec fn Vector.cross(self, other: Vector) -> Int { @x * other.y - @y * other.x }

proof fn turns_add_up(u: Vector, v: Vector, w: Vector) {
  require u.is_forward() and v.is_forward() and w.is_forward()
  require u.cross(v) >= 0 and v.cross(w) >= 0
  claim u.cross(w) >= 0

  prove u.cross(w) * v.x == u.cross(v) * w.x + v.cross(w) * u.x
}
