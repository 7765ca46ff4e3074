// The units that a required width may be given in, and that the report then uses.

// `tenth` is a tenth of the unit, in micrometers.
pub table Unit | symbol: Str | tenth: Int {
  centimeters  | "cm"        | 1000
  inches       | "in"        | 2540
}

// A length as it's written, with one decimal.
pub data Length { tenths: Int, unit: Unit }

type Number = Decimal(1)

pub spec fn Length.micrometers(self) -> Int { @tenths * @unit.tenth }

// As a report has it, such as "36.0 in".
pub fn Length.with_symbol(self) -> Text { "{Number.units(@tenths)} {@unit.symbol}" }

// As the command line has it, where centimeters are a bare number.
pub Length is Shown {
  fn text(self) -> Text {
    "{Number.units(@tenths)}{if @unit is :inches { "in" } else { "" }}"
  }
}

pub Length is FromText {
  misfit = "has to be centimeters with no unit, or inches as in 36in, with at most one decimal"

  fn read(text: Str) -> Length? {
    number = try Number.read(text.strip_suffix("in") else text)
    Length { tenths: number.units, unit: if text.ends_with("in") { :inches } else { :centimeters } }
  }
}

test "reads back what it writes" (length: Length) { expect Length.read("{length}") == length }
