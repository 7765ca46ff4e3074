// The lemmas that tie the rings which the search finds to the fences of trip.stet.
part of survey

spec fn Search.has_crossings(self, destination: Stop, is_crossed: [Bool]) -> Bool {
  is_crossed.size <= @links.size and every index, crossed in is_crossed {
    crossed == @trip_to(destination).is_across(@links[index].first, @links[index].second)
  }
}

// The steps go around the fence, along links that have been added.
spec fn Search.retraces(self, steps: [Step], fence: [Size], added: Int) -> Bool {
  steps.size == fence.size and every at, step in steps {
    step.from == fence[at]
      and step.to == next_in(fence, at)
      and step.link < min(added, @links.size)
      and @links[step.link].first == min(step.from, step.to)
      and @links[step.link].second == max(step.from, step.to)
  }
}

proof fn either_way(route: Trip, a: Int, b: Int) {
  claim route.is_across(a, b) == route.is_across(b, a) and route.gap(a, b) == route.gap(b, a)
}

proof fn same_crossings(
  search: Search,
  destination: Stop,
  is_crossed: [Bool],
  steps: [Step],
  fence: [Size],
  count: Int,
) {
  require search.has_crossings(destination, is_crossed)
  require search.retraces(steps, fence, is_crossed.size) and 0 <= count <= steps.size
  claim steps[..count].count(step => is_crossed[step.link])
    == search.trip_to(destination).crossings(fence, count)

  if count > 0 {
    same_crossings(search, destination, is_crossed, steps, fence, count - 1)
    either_way(search.trip_to(destination), steps[count - 1].from, steps[count - 1].to)
  }
}

proof fn ring_is_a_fence(search: Search, destination: Stop, is_crossed: [Bool], ring: [Step]) {
  spec route = search.trip_to(destination)
  spec fence = ring.map(step => step.from)

  require search.has_crossings(destination, is_crossed)
  require rings.separates(ring, search.links, is_crossed)
  require ring.all(step => step.link <= ring[0].link)

  claim route.is_held_to(fence, search.gaps[ring[0].link].width.square())

  prove every at in 0..ring.size { ring[at].to == next_in(fence, at) }
  prove search.retraces(ring, fence, is_crossed.size)
  same_crossings(search, destination, is_crossed, ring, fence, ring.size)
  prove every at in 0..ring.size {
    route.is_link(fence[at], next_in(fence, at))
      and route.gap(fence[at], next_in(fence, at)) == search.gaps[ring[at].link].width.square()
  }
}

// Where the link between two obstacles is in the list.
spec fn Search.index_of(self, a: Int, b: Int) -> Size {
  @links.find_where(link => link.first == min(a, b) and link.second == max(a, b)) else 0
}

spec fn Search.steps_around(self, fence: [Size]) -> [Step] {
  range_list(0, fence.size).map(at => {
    Step { link: @index_of(fence[at], next_in(fence, at)), from: fence[at], to: next_in(fence, at) }
  })
}

// All the gaps under `width` come before `limit`, and every separating ring has a link that
// doesn't.
proof fn no_narrower_fence(
  search: Search,
  destination: Stop,
  is_crossed: [Bool],
  limit: Int,
  width: Ratio,
) {
  spec route = search.trip_to(destination)

  require search.has_crossings(destination, is_crossed) and limit <= is_crossed.size
  require not search.cutoff.square().is_under(width)
  require every index, gap in search.gaps {
    index < limit or not gap.width.square().is_under(width)
  }

  require every ring: [Step] {
    if rings.separates(ring, search.links, is_crossed) { ring.any(step => step.link >= limit) }
  }

  claim route.passes_every_fence(width)

  prove every fence: [Size] {
    if route.is_cut_by(fence) { route.lets_through(fence, width) }
  } by {
    if not route.lets_through(fence, width) {
      spec steps = search.steps_around(fence)
      prove every at in 0..fence.size { search.lists(fence[at], next_in(fence, at), limit) } by {
        narrow_gap_is_listed(search, destination, limit, width, fence[at], next_in(fence, at))
      }

      fence_is_a_ring(search, destination, is_crossed, steps, fence)
    }
  }
}

spec fn Search.lists(self, a: Int, b: Int, limit: Int) -> Bool {
  index = @index_of(a, b)
  index < min(limit, @links.size)
    and @links[index].first == min(a, b)
    and @links[index].second == max(a, b)
}

proof fn narrow_gap_is_listed(
  search: Search,
  destination: Stop,
  limit: Int,
  width: Ratio,
  a: Int,
  b: Int,
) {
  spec route = search.trip_to(destination)

  require route.is_link(a, b) and route.gap(a, b).is_under(width)
  require not search.cutoff.square().is_under(width)
  require every index, gap in search.gaps {
    index < limit or not gap.width.square().is_under(width)
  }

  claim search.lists(a, b, limit)

  prove gaps.accounts_for(search.gaps, search.cutoff, search.shapes, min(a, b), max(a, b))
}

proof fn fence_is_a_ring(
  search: Search,
  destination: Stop,
  is_crossed: [Bool],
  steps: [Step],
  fence: [Size],
) {
  require search.has_crossings(destination, is_crossed)
  require search.retraces(steps, fence, is_crossed.size)
    and search.trip_to(destination).is_cut_by(fence)
  claim rings.separates(steps, search.links, is_crossed)

  same_crossings(search, destination, is_crossed, steps, fence, steps.size)
}
