// All the rules for writing the required width on the command line. Centimeters are a bare number,
// as in 91.5, and inches have their symbol straight after the number, as in 36in.
import cli
import system { Setting }
import ./centimeters
import ./units { Length, Number, Unit }

// A width that's well written, but may be out of range.
pub data WrittenWidth { length: Length }

pub type RequiredWidth = WrittenWidth
  where it.length.unit is :inches or 0 < it.length.tenths <= centimeters.max_millimeters,
    "must be from 0.1 to 1000000",
    it.length.unit is :centimeters or 0 < it.length.tenths <= 1_000_000,
    "must be from 0.1in to 100000in"

pub const default_width = WrittenWidth { length: Length.of_millimeters(915) }

fn suffix_of(unit: Unit) -> Str {
  if unit is :centimeters { "" } else { unit.symbol }
}

pub WrittenWidth is Shown {
  fn text(self) -> Text { "{Number.units(@length.tenths)}{suffix_of(@length.unit)}" }
}

pub WrittenWidth is FromText {
  misfit = "has to be centimeters with no unit, or inches as in 36in, with at most one decimal"

  fn read(text: Str) -> WrittenWidth? {
    unit: Unit = if text.ends_with(suffix_of(:inches)) { :inches } else { :centimeters }
    number = try Number.read(text.trim_suffix(suffix_of(unit)))
    WrittenWidth { length: Length { tenths: number.units, unit } }
  }
}

test "reads back what it writes" (width: WrittenWidth) {
  expect WrittenWidth.read("{width}") == width
}

// Refuses a bare width that has a unit as the next word, as in `--width 36 in`. std/cli would take
// that word for a plan, and doesn't say which words were side by side, so this looks at them
// itself.
pub fn loose_unit_error(tool: Literal, words: [Setting]) -> cli.Error? {
  operands_from = words.find("--") else words.size
  for index in 1..operands_from {
    width = width_given_by(words, index - 1) else continue
    if not ends_in_letter(width) and is_unit_word(words[index]) {
      return cli.invalid(
        tool,
        "--width takes centimeters with no unit, or inches with no space, as in 36in",
      )
    }
  }

  none
}

// The width in one word of the command line: `36` in `-w 36`, `--width 36`, `-w36` or `--width=36`.
fn width_given_by(words: [Setting], index: Int) -> Str? {
  word = words[index]
  if index > 0 and is_option_name(words[index - 1]) { return word }
  if is_option_name(word) { return none }
  word.strip_prefix("--width=") else word.strip_prefix("-w")
}

fn is_option_name(word: Str) -> Bool { word is "-w" | "--width" }

// Such a width isn't bare. It has its unit already, or else it's refused for its spelling.
fn ends_in_letter(width: Str) -> Bool { width.bytes.last() is some(byte) and byte.is_letter() }

// It includes feet, which a user may try though the tool doesn't take them.
fn is_unit_word(word: Str) -> Bool { word.lower_ascii() is "in" | "ft" | "cm" }
