// Turns the rings that limit rows into the barriers that a report lists, and numbers them.
part of survey

// A gap that isn't closed altogether.
pub data Opening { link: Link, span: Span }

// `openings` go around the ring, beginning with the widest. `obstacles` includes those that touch.
pub data Barrier { width: Distance, openings: List<Opening>, obstacles: List<Size> }

fn Search.barrier(self, ring: [Step]) -> Barrier {
  claim @describes(ring, result)

  openings = ring.filter(step => not @gaps[step.link].width.is_zero()).map(step => {
    link = Link { first: step.from, second: step.to }
    Opening { link, span: @shapes[link.first].span_to(@shapes[link.second]) }
  })

  Barrier { width: @gaps[ring[0].link].width, openings, obstacles: ring.map(step => step.from) }
}

spec fn Search.describes(self, ring: [Step], barrier: Barrier) -> Bool {
  ring.size > 0
    and ring[0].link < @gaps.size
    and barrier.width == @gaps[ring[0].link].width
    and barrier.obstacles == ring.map(step => step.from)
}

// The barriers so far, in the order that they were first met. Rows that are limited by the same
// ring share its barrier.
type Numbering { barriers: List<Barrier> = [], numbers: Map<List<Step>, Size> = Map() }

spec fn Numbering.is_from(self, search: Search) -> Bool {
  every ring, number in @numbers {
    number < @barriers.size and search.describes(ring, @barriers[number])
  }
}

// The index of the ring's barrier, which is added if it's new.
fn Numbering.number_of(edit self, ring: List<Step>, search: Search) -> Size {
  proved require @is_from(search)
  claim @is_from(search) and (old @barriers).is_prefix_of(@barriers)
  claim result < @barriers.size and search.describes(ring, @barriers[result])

  if not @numbers.has(ring) {
    @numbers[ring] = @barriers.size
    @barriers.push(search.barrier(ring))
  }

  @numbers[ring]
}
