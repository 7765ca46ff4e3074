// The units that a required width may be given in, and that the report then uses.

// `tenth` is a tenth of the unit, in micrometers.
pub table Unit | symbol: Str | tenth: Int {
  centimeters  | "cm"        | 1000
  inches       | "in"        | 2540
}

// A length as it's written, with one decimal.
pub data Length { tenths: Int, unit: Unit }

// Its `units` are tenths.
pub type Number = Decimal(1)

pub fn Length.of_millimeters(count: Int) -> Length { Length { tenths: count, unit: :centimeters } }

pub spec fn Length.micrometers(self) -> Int { @tenths * @unit.tenth }

// As a report has it, such as "36.0 in".
pub fn Length.with_symbol(self) -> Text { "{Number.units(@tenths)} {@unit.symbol}" }

expect Length.of_millimeters(900).with_symbol() == "90.0 cm"
