// Exact distances. A distance is kept as its square, which is a fraction of square millimeters
// whenever it's measured between corners and sides that lie on whole millimeters.
import ./units { Length, Unit }

// Both leave room for any square that the coordinates of a plan can give.
pub type Square = Int where 0 <= it <= 1 << 60
pub type Denominator = Int where 1 <= it <= 1 << 60

// The square is `whole + remainder / denominator`. Splitting off the whole part keeps the products
// in a comparison within 128 bits. The fraction isn't reduced, so compare with the methods, not
// `==`.
pub type Distance {
  pub readonly whole: Square,
  pub readonly remainder: Square,
  pub readonly denominator: Denominator,
} where remainder < denominator

pub spec fn Distance.numerator(self) -> Int { @whole * @denominator + @remainder }

// A square as claims see it, with numbers of any size.
pub spec data Ratio { numerator: Int, denominator: Int } where numerator >= 0 and denominator > 0

pub spec fn Distance.square(self) -> Ratio {
  Ratio { numerator: @numerator(), denominator: @denominator }
}

pub spec fn Ratio.of(millimeters: Int) -> Ratio {
  Ratio { numerator: millimeters * millimeters, denominator: 1 }
}

pub spec fn Ratio.of_micrometers(count: Int) -> Ratio {
  Ratio { numerator: count * count, denominator: 1_000_000 }
}

pub spec fn Ratio.is_under(self, other: Ratio) -> Bool {
  opaque
  @numerator * other.denominator < other.numerator * @denominator
}

// The square of twice the distance.
pub spec fn Ratio.doubled(self) -> Ratio {
  Ratio { numerator: 4 * @numerator, denominator: @denominator }
}

pub proof fn order_is_strict(a: Ratio, b: Ratio) {
  about a.is_under(b)
  claim not (a.is_under(b) and b.is_under(a))
}

pub proof fn order_is_transitive(a: Ratio, b: Ratio, c: Ratio) {
  about a.is_under(c), b.is_under(c)
  claim if a.is_under(c) { a.is_under(b) or b.is_under(c) }
}

pub proof fn doubling_keeps_order(a: Ratio, b: Ratio) {
  about a.doubled(), b.doubled()
  claim a.doubled().is_under(b.doubled()) == a.is_under(b)
}

proof fn squares_keep_order(a: Int, b: Int, scale: Int) {
  claim if 0 <= a <= b and scale > 0 { a * a * scale <= b * b * scale }
}

pub fn Distance.zero() -> Distance { Distance { whole: 0, remainder: 0, denominator: 1 } }

// The distance whose square is `numerator / denominator`.
pub fn Distance.from_square(numerator: i128, denominator: Denominator = 1) -> Distance {
  require numerator >= 0
  claim result.numerator() == numerator and result.denominator == denominator

  Distance {
    whole: Int(numerator / denominator),
    remainder: Int(numerator % denominator),
    denominator,
  }
}

pub fn Distance.of(millimeters: Size) -> Distance {
  claim result.square() == Ratio.of(millimeters)

  Distance.from_square(i128(millimeters) * millimeters)
}

pub fn Distance.is_zero(self) -> Bool {
  claim result == (@numerator() == 0)

  @whole == 0 and @remainder == 0
}

pub fn Distance.is_less_than(self, other: Distance) -> Bool {
  claim result == (@numerator() * other.denominator < other.numerator() * @denominator)
  claim result == @square().is_under(other.square())

  if @whole != other.whole { return @whole < other.whole }
  i128(@remainder) * other.denominator < i128(other.remainder) * @denominator
}

pub fn Distance.is_at_least(self, length: Length) -> Bool {
  spec needed = max(length.micrometers(), 0)
  claim result == (1_000_000 * @numerator() >= needed * needed * @denominator)

  // The verdict agrees with the width that's printed beside it.
  claim result == (@rounded_down_to(length.unit).tenths >= length.tenths)

  // Whole micrometers decide it either way, since the length is a whole number of them.
  proof squares_keep_order(needed, @micrometers(), @denominator)
  proof squares_keep_order(@micrometers() + 1, needed, @denominator)
  @micrometers() >= i128(length.tenths) * length.unit.tenth
}

pub fn Distance.doubled(self) -> Distance {
  claim result.numerator() == 4 * @numerator() and result.denominator == @denominator
  claim result.square() == @square().doubled()

  Distance.from_square(4 * (i128(@whole) * @denominator + @remainder), @denominator)
}

// In whole millimeters.
pub fn Distance.rounded_down(self) -> Size {
  claim result * result * @denominator <= @numerator()
  claim @numerator() < (result + 1) * (result + 1) * @denominator

  @whole.isqrt()
}

// Rounded down.
pub fn Distance.micrometers(self) -> Size {
  claim result * result * @denominator <= 1_000_000 * @numerator()
  claim 1_000_000 * @numerator() < (result + 1) * (result + 1) * @denominator
  claim result / 1000 == @rounded_down()

  square = i128(@whole) * 1_000_000 + i128(@remainder) * 1_000_000 / @denominator
  least = 1000 * @rounded_down()
  least + 999.partition_point(more => i128(least + more + 1) * (least + more + 1) <= square)
}

// The distance is at least that long, and less than a tenth of the unit longer.
pub spec fn Distance.rounds_down_to(self, shown: Length) -> Bool {
  opaque
  (low, high) = (shown.micrometers(), shown.micrometers() + shown.unit.tenth)
  low >= 0
    and low * low * @denominator <= 1_000_000 * @numerator()
    and 1_000_000 * @numerator() < high * high * @denominator
}

pub fn Distance.rounded_down_to(self, unit: Unit) -> Length {
  claim result.unit == unit and @rounds_down_to(result)

  spec count = @micrometers()
  spec low = count / unit.tenth * unit.tenth
  proof squares_keep_order(low, count, @denominator)
  proof squares_keep_order(count + 1, low + unit.tenth, @denominator)
  Length { tenths: @micrometers() / unit.tenth, unit }
}

// In whole millimeters.
pub fn Distance.rounded_up(self) -> Size {
  claim result * result * @denominator >= @numerator()

  below = @rounded_down()
  if @remainder == 0 and below * below == @whole { below } else { below + 1 }
}
