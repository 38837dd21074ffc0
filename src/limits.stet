// Constraints with their bounds worked out.
import big { Integer }
import ./bits { Bits }
import ./constraints { Measure }

// A bound of none leaves that end open. In an alphabet, the bounds are Unicode code points.
pub data Range { low: Integer?, high: Integer? }

// `text` is how a message shows it, as in SIZE (3..8).
pub data Limit { measure: Measure, ranges: List<Range>, text: Text }

pub spec fn is_within(limit: Limit, n: Int) -> Bool {
  any range in limit.ranges {
    (if range.low is some(low) { low.value() <= n })
      and (if range.high is some(high) { n <= high.value() })
  }
}

pub spec fn is_allowed(limits: [Frozen<Limit>], measure: Measure, n: Int) -> Bool {
  every limit in limits {
    if limit.measure == measure { is_within(limit, n) }
  }
}

fn Range.has(self, n: Integer) -> Bool {
  not (@low is some(low) and n.compare(low) < 0)
    and not (@high is some(high) and n.compare(high) > 0)
}

// Returns the first limit on this measure that `n` is outside.
pub fn broken_by(limits: [Frozen<Limit>], measure: Measure, n: Integer) -> Frozen<Limit>? {
  claim (result is none) == is_allowed(limits, measure, n.value())
  claim if result is some(limit) {
    limits.has(limit) and limit.measure == measure and not is_within(limit, n.value())
  }

  limits.first_where(
    limit => limit.measure == measure and not limit.ranges.any(range => range.has(n))
  )
}

// A SIZE may be too large for an Int.
pub spec data Length { bits: Int }

pub spec fn fits_when_padded(limits: [Frozen<Limit>], size: Int) -> Bool {
  any padded: Length {
    padded.bits >= size and is_allowed(limits, :size, padded.bits)
  }
}

pub proof fn can_pad_to(limits: [Frozen<Limit>], size: Int, padded: Length) {
  claim if padded.bits >= size and is_allowed(limits, :size, padded.bits) {
    fits_when_padded(limits, size)
  }
}

// The fewest digits that named bits can be written with, by adding zeros, or none if they can't
// fit.
pub fn padded_size(limits: [Frozen<Limit>], given: Bits) -> Integer? {
  claim (result is not none) == fits_when_padded(limits, given.size)
  claim if result is some(size) {
    size.value() >= given.size and is_allowed(limits, :size, size.value())
  }

  claim every n: Length {
    if n.bits >= given.size and is_allowed(limits, :size, n.bits) {
      result is some(size) and size.value() <= n.bits
    }
  }

  var size = Integer.from_int(given.size)
  while broken_by(limits, :size, size) is some(limit) {
    decreases limits.sum(each => starts_above(each, size.value()))
    invariant every n: Length {
      if n.bits >= given.size and is_allowed(limits, :size, n.bits) { size.value() <= n.bits }
    }

    size = try limit.next_start(size)
  }

  size
}

// How many of the limit's ranges start above `n`.
spec fn starts_above(limit: Limit, n: Int) -> Int {
  limit.ranges.count(range => range.low is some(low) and low.value() > n)
}

// The lowest start of a range that's above `n`.
fn Limit.next_start(self, n: Integer) -> Integer? {
  claim if result is some(start) {
    start.value() > n.value() and any range in @ranges { range.low == start }
  }

  claim every range in @ranges {
    if range.low is some(low) and low.value() > n.value() {
      result is some(start) and start.value() <= low.value()
    }
  }

  var lowest: Integer? = none
  for range in @ranges {
    if range.low is some(low)
        and low.compare(n) > 0
        and not (lowest is some(best) and best.compare(low) <= 0) {
      lowest = low
    }
  }

  lowest
}
