// Searches the gaps, from the narrowest up, for the first ring between the entrance and a stop.
part of survey

// What the searches for all destinations share. The last four lists match, from the narrowest up.
type Search {
  shapes: [Shape],
  entrance: ProofOnly<Point>,
  cutoff: ProofOnly<Distance>,
  forest: Forest,
  gaps: List<Gap>,
  links: List<Link>,
  levels: List<Levels>,
  is_crossed_from_entrance: List<Bool>,
}
  claim @links.size == @gaps.size and @is_crossed_from_entrance.size == @gaps.size
  claim @levels.size == @gaps.size
  claim every index, gap in @gaps { @levels[index].cover(gap, @shapes) }
  claim every index, gap in @gaps {
    gap.is_true(@shapes)
      and @links[index] == gap.link
      and @is_crossed_from_entrance[index]
        == gaps.is_crossed(@shapes, gap.link.first, gap.link.second, @entrance.exact())
  }
  claim gaps.are_in_order(@gaps)
  claim every b in 0..@shapes.size {
    every a in 0..b { gaps.accounts_for(@gaps, @cutoff, @shapes, a, b) }
  }

// A footprint as wide as `cutoff` has to fit at the entrance.
fn Search.new(shapes: [Shape], entrance: Point, cutoff: Distance) -> Search {
  claim result.shapes == shapes and result.entrance == entrance and result.cutoff == cutoff

  found = gaps.narrower_than(cutoff, shapes)
  links = found.map(gap => gap.link)
  levels = found.map(gap => gap.levels(shapes))
  is_crossed_from_entrance = found.map(gap => gap.is_crossed_by_ray(entrance.exact(), shapes))
  Search {
    shapes,
    entrance: proof_only(entrance),
    cutoff: proof_only(cutoff),
    forest: Forest(shapes.size, links),
    gaps: found,
    links,
    levels,
    is_crossed_from_entrance,
  }
}

spec fn Search.trip_to(self, destination: Stop) -> Trip {
  Trip { shapes: @shapes, entrance: @entrance, destination }
}

// Looks among the gaps that are narrower than `end_width`, which has to fit at both ends. The line
// between the ends goes out along one's ray, and comes back along the other's.
fn Search.first_ring(self, destination: Stop, end_width: Distance) -> List<Step>? {
  spec route = @trip_to(destination)

  proved require not @cutoff.square().is_under(end_width.square())

  claim if result is none { route.passes_every_fence(end_width.square()) }
  claim if result is some(ring) {
    ring.size > 0
      and ring[0].link < @gaps.size
      and @gaps[ring[0].link].width.square().is_under(end_width.square())
      and route.is_held_to(ring.map(step => step.from), @gaps[ring[0].link].width.square())
      and route.passes_every_fence(@gaps[ring[0].link].width.square())
  }

  count = @gaps.partition_point(gap => gap.width.is_less_than(end_width))
  start = destination.middle()
  level = start.level()
  is_crossed = List.filled_by(count, index => {
    @is_crossed_from_entrance[index]
      != (@levels[index].has(level) and @gaps[index].is_crossed_by_ray(start, @shapes))
  })

  prove @gaps.is_partitioned(gap => gap.width.is_less_than(end_width))
  prove every index, gap in @gaps {
    (index < count) == gap.width.square().is_under(end_width.square())
  }

  prove every index, crossed in is_crossed {
    crossed == route.is_across(@links[index].first, @links[index].second)
  } by {
    gaps.missed_at_other_levels(@levels[index], @gaps[index], @shapes, start, level)
  }

  prove @has_crossings(destination, is_crossed)
  found = @forest.first_ring(@links, is_crossed)
  if found is some(ring) {
    proof ring_is_a_fence(self, destination, is_crossed, ring)
    proof no_narrower_fence(
      self,
      destination,
      is_crossed,
      ring[0].link,
      @gaps[ring[0].link].width.square(),
    )
  } else {
    proof no_narrower_fence(self, destination, is_crossed, count, end_width.square())
  }

  found
}
