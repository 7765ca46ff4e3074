// The part of a segment along which some number stays within a range.
import ./geometry { Portion }

// The places that are strictly between `first / whole` and `last / whole` of the way along a
// segment. They may run past its ends.
pub data Stretch { first: Int, last: Int, whole: Int } where whole > 0

// A segment runs from 0 to 1. A stretch leaves out its own ends, so it has to run past those to
// have the whole segment, and it's empty if its ends are the same.
const everywhere = Stretch { first: -1, last: 2, whole: 1 }
const nowhere = Stretch { first: 0, last: 0, whole: 1 }

pub spec fn Stretch.has(self, at: Portion) -> Bool {
  at.is_on_segment() and @first * at.whole < at.part * @whole < @last * at.whole
}

pub spec fn is_between_at(start: Int, end: Int, at: Portion, low: Int, high: Int) -> Bool {
  at.is_on_segment()
    and low * at.whole < start * at.whole + (end - start) * at.part < high * at.whole
}

// Where a number that goes from `start` to `end` is strictly between `low` and `high`.
pub fn Stretch.new(start: Int, end: Int, low: Int, high: Int) -> Stretch {
  claim every at: Portion { result.has(at) == is_between_at(start, end, at, low, high) }

  if start < end {
    return Stretch { first: low - start, last: high - start, whole: end - start }
  }

  if start > end {
    return Stretch { first: start - high, last: start - low, whole: start - end }
  }

  // A number that doesn't change is between them everywhere or nowhere.
  if low < start < high { everywhere } else { nowhere }
}

// Whether some place on the segment is in both.
pub fn Stretch.meets(self, other: Stretch) -> Bool {
  claim result == any at: Portion { @has(at) and other.has(at) }

  proof overlap_decides(self, other)
  first = max(i128(@first) * other.whole, i128(other.first) * @whole)
  last = min(i128(@last) * other.whole, i128(other.last) * @whole)
  max(first, 0) < min(last, i128(@whole) * other.whole)
}

// If two stretches overlap on the segment, the middle of that overlap is in both.
proof fn overlap_decides(one: Stretch, other: Stretch) {
  spec whole = one.whole * other.whole
  spec first = max(max(one.first * other.whole, other.first * one.whole), 0)
  spec last = min(min(one.last * other.whole, other.last * one.whole), whole)

  claim (first < last) == any at: Portion { one.has(at) and other.has(at) }

  spec middle = Portion { part: first + last, whole: 2 * whole }
  prove if first < last { one.has(middle) and other.has(middle) }
  prove every at: Portion {
    if one.has(at) and other.has(at) { first < last }
  } by {
    starts_before_end(one, other, at)
    starts_before_end(other, one, at)
  }
}

proof fn starts_before_end(one: Stretch, other: Stretch, at: Portion) {
  claim if one.has(at) and other.has(at) {
    one.first * other.whole < other.last * one.whole
      and one.first < one.last
      and one.first < one.whole
      and one.last > 0
  }
}
