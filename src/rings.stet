// Finds the first ring to separate two places, as links between obstacles are added in order.
//
// A ring is a closed chain of links. Draw a line from one place to the other, and say that a link
// is "crossed" if the line passes through it an odd number of times. A ring has the two places on
// different sides exactly when an odd number of its links are crossed. This module knows only that
// much geometry.
import graph

pub data Link { first: Size, second: Size }

// One link of a chain, in the direction that the chain follows it.
pub data Step { link: Size, from: Size, to: Size }

fn Step.follows(self, links: [Link]) -> Bool {
  links.get(@link) is some(link)
    and ((link.first, link.second) == (@from, @to) or (link.second, link.first) == (@from, @to))
}

// Whether the steps form a ring with the two places on different sides. Only the first
// `is_crossed.size` links count as added.
pub fn separates(steps: [Step], links: [Link], is_crossed: [Bool]) -> Bool {
  steps.size > 0
    and steps.all(step => step.link < is_crossed.size and step.follows(links))
    and (every i in 1..steps.size { steps[i - 1].to == steps[i].from })
    and steps[steps.size - 1].to == steps[0].from
    and steps.count(step => is_crossed[step.link]) % 2 == 1
}

// The links that joined two groups of obstacles when they were added (Kruskal's spanning forest).
// Each other link closes a ring with these, whichever two places are asked about.
pub type Forest {
  toward_root: List<Step?>,  // for each obstacle
  roots_first: List<Size>,   // every obstacle, each after its parent
}

pub fn Forest.new(obstacle_count: Size, links: [Link]) -> Forest {
  var groups = graph.UnionFind.new()
  var arriving = List.filled(obstacle_count, List<Step>())
  for index, link in links {
    if not groups.union(link.first, link.second) { continue }
    arriving[link.second].push(Step { link: index, from: link.first, to: link.second })
    arriving[link.first].push(Step { link: index, from: link.second, to: link.first })
  }

  var forest = Forest { toward_root: List<Step?>.filled(obstacle_count, none), roots_first: [] }
  var is_seen = List.filled(obstacle_count, false)
  for root in 0..obstacle_count {
    if is_seen[root] { continue }
    var pending: List<Size> = [root]
    while pending.pop() is some(parent) {
      is_seen[parent] = true
      forest.roots_first.push(parent)
      for step in arriving[parent] {
        if is_seen[step.from] { continue }
        forest.toward_root[step.from] = step
        pending.push(step.from)
      }
    }
  }

  forest
}

// Returns the first ring to separate the two places, beginning with the link that closes it.
pub fn Forest.first_ring(self, links: [Link], is_crossed: [Bool]) -> List<Step>? {
  require is_crossed.size <= links.size

  claim if result is some(ring) {
    separates(ring, links, is_crossed) and ring.all(step => step.link <= ring[0].link)
  }

  // No separating ring is missed, and none is complete any sooner.
  claim every other: [Step] {
    if separates(other, links, is_crossed) {
      result is some(ring) and other.any(step => step.link >= ring[0].link)
    }
  }

  sides = @sides(is_crossed)
  closing = first_conflict(links, is_crossed, sides) else return none
  ring = @ring_closed_by(closing, links[closing])
  if not separates(ring, links, is_crossed) or ring.any(step => step.link > closing) {
    panic("a link that conflicts with the forest should close a separating ring")
  }

  ring
}

// For each obstacle, whether its path to the root has an odd number of crossed links. A link that
// hasn't been added is in no ring, so it can count as not crossed.
fn Forest.sides(self, is_crossed: [Bool]) -> List<Bool> {
  var sides = List.filled(@toward_root.size, false)
  for obstacle in @roots_first {
    if @toward_root[obstacle] is some(step) {
      sides[obstacle] = sides[step.to] != (step.link < is_crossed.size and is_crossed[step.link])
    }
  }

  sides
}

// Whether the link is crossed exactly if its two obstacles are on different sides.
fn agrees(link: Link, is_crossed: Bool, sides: [Bool]) -> Bool {
  is_crossed == ((sides.get(link.first) == true) != (sides.get(link.second) == true))
}

fn first_conflict(links: [Link], is_crossed: [Bool], sides: [Bool]) -> Size? {
  require is_crossed.size <= links.size
  claim if result is some(closing) { closing < is_crossed.size }
  claim every ring: [Step] {
    if separates(ring, links, is_crossed) {
      result is some(closing) and ring.any(step => step.link >= closing)
    }
  }

  var added: Size = 0
  while added < is_crossed.size and agrees(links[added], is_crossed[added], sides) {
    invariant added <= is_crossed.size
    invariant every i in 0..added { agrees(links[i], is_crossed[i], sides) }

    added += 1
  }

  prove every ring: [Step] {
    if separates(ring, links, is_crossed) { ring.any(step => step.link >= added) }
  } by {
    if separates(ring, links, is_crossed) and ring.all(step => step.link < added) {
      crossings_change_sides(ring, ring.size, links, is_crossed, sides)
    }
  }

  if added < is_crossed.size { added } else { none }
}

// Along links that agree with the sides, an odd number of crossings ends on the other side. So such
// links can't make a separating ring, which ends where it began.
proof fn crossings_change_sides(
  steps: [Step],
  taken: Int,
  links: [Link],
  is_crossed: [Bool],
  sides: [Bool],
) {
  require 1 <= taken <= steps.size
  require every step in steps {
    step.link < is_crossed.size
      and step.follows(links)
      and agrees(links[step.link], is_crossed[step.link], sides)
  }

  require every i in 1..steps.size { steps[i - 1].to == steps[i].from }
  claim (steps[..taken].count(step => is_crossed[step.link]) % 2 == 1)
    == ((sides.get(steps[0].from) == true) != (sides.get(steps[taken - 1].to) == true))

  if taken > 1 {
    crossings_change_sides(steps, taken - 1, links, is_crossed, sides)
  }
}

fn Forest.ring_closed_by(self, index: Size, link: Link) -> List<Step> {
  claim result.size > 0 and result[0].link == index

  var up = @path_to_root(link.second), down = @path_to_root(link.first)
  while up.size > 0 and up.last() == down.last() {
    _ = up.pop()
    _ = down.pop()
  }

  var ring: List<Step> = [Step { link: index, from: link.first, to: link.second }]
  ring.extend(up)
  ring.extend(down.reversed().map(step => Step { link: step.link, from: step.to, to: step.from }))
  ring
}

fn Forest.path_to_root(self, start: Size) -> List<Step> {
  var path = List<Step>(), obstacle = start
  while @toward_root[obstacle] is some(step) {
    path.push(step)
    obstacle = step.to
  }

  path
}
