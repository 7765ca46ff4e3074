type Obstacle = Int where 0 <= it < 5
type Drawn = List<(Obstacle, Obstacle, Bool)> where it.size <= 10

// Tries every set of links. A set in which each obstacle is met an even number of times is made of
// rings, and if it has an odd number of crossings, so does one of those.
fn has_separating_ring(links: [Link], is_crossed: [Bool]) -> Bool {
  for chosen in 0..1 << is_crossed.size {
    var meetings = [0; 5], crossings = 0
    for index, crossed in is_crossed {
      if ((chosen >> index) & 1) == 0 { continue }
      meetings[links[index].first] += 1
      meetings[links[index].second] += 1
      if crossed { crossings += 1 }
    }

    if crossings % 2 == 1 and meetings.all(count => count % 2 == 0) { return true }
  }

  false
}

test "finds the link that a search of all sets finds" (drawn: Drawn, held_back: Obstacle) {
  links = drawn.map(((first, second, _)) => Link { first, second })
  is_crossed = drawn[..max(drawn.size - held_back, 0)].map(link => link.2)
  expected = List
    .filled_by(is_crossed.size, index => index)
    .find_where(last => { has_separating_ring(links, is_crossed[..last + 1]) })

  expect Forest(5, links).first_ring(links, is_crossed).map(ring => ring[0].link) == expected
}

fn triangle_with_tail() -> List<Link> {
  [(0, 1), (1, 2), (2, 3), (3, 1)].map(((first, second)) => Link { first, second })
}

test "a ring leaves out the links that only lead to it" {
  links = triangle_with_tail()
  ring = Forest(4, links).first_ring(links, [true, true, false, false]) else panic("no ring")
  expect ring.map(step => (step.from, step.to)) == [(3, 1), (1, 2), (2, 3)]
}

test "the check refuses a ring that's open, broken, unfinished or crossed twice" {
  links = triangle_with_tail()
  ring = [
    Step { link: 1, from: 1, to: 2 },
    Step { link: 2, from: 2, to: 3 },
    Step { link: 3, from: 3, to: 1 },
  ]
  crossed_once = [false, true, false, false]
  expect separates(ring, links, crossed_once)
  expect not separates(ring[..2], links, crossed_once)
  expect not separates([ring[0], ring[2]], links, crossed_once)
  expect not separates([ring[0], Step { link: 2, from: 2, to: 1 }], links, crossed_once)
  expect not separates(ring, links, crossed_once[..3])
  expect not separates(ring, links, [false, true, true, false])
}
