// These tests give their widths to the real main.
import server/scenarios { CommandResult, run_command }
import ./drawn_hall { draw_hall, draw_reaches, in_centimeters }
import ./sample_halls { dice_hall, small_hall }
import ./tool { refusal_with_help, run_on, with_tool }

test "centimeters run from 0.1 to 1000000" with scenarios {
  with_tool(files: [("hall", small_hall)], () => {
    for width in ["0", "1000000.1", "900000000000000000"] {
      expect run_command("hall --width {width}")
        == refusal_with_help("--width: must be from 0.1 to 1000000")
    }

    expect run_command("hall --width 0.1").exit_code == 0
    expect run_command("hall --width 1000000").exit_code == 1
  })
}

test "inches run from 0.1 to 100000" with scenarios {
  expect run_on(dice_hall, "-w 0.1in").stdout.starts_with("A footprint of 0.1 in reaches 2 ")
  expect run_on(dice_hall, "-w 100000in").stdout
    .starts_with("A footprint of 100000.0 in reaches 0 ")
  for width in ["0in", "-36in", "100000.1in", "900000000000000000in"] {
    expect run_on(dice_hall, "-w {width}")
      == refusal_with_help("--width: must be from 0.1in to 100000in")
  }
}

test "refuses another unit or spelling, or too fine a number" with scenarios {
  width = each("3ft", "36IN", "'36 in'", "36.25in", "91.55", "90cm", "in", "36inin", "36inch")
  expect run_on(dice_hall, "--width {width}") == refusal_with_help(
    "--width has to be centimeters with no unit, or inches as in 36in, with at most one decimal"
  )
}

test "the help mentions inches" with scenarios {
  help = run_on("", each("--help", "-w 36 in --help")).stdout
  expect help.contains("inches as in 36in") and help.contains("(91.5 by default)")
}

const loose_unit = "--width takes centimeters with no unit, or inches with no space, as in 36in"

test "a space before the unit is a bad width, even if there's a plan called in" with scenarios {
  with_tool(files: [("hall", dice_hall), ("in", dice_hall)], () => {
    for line in ["hall --width 36 in", "-w 36 in hall", "hall --width=36 in", "hall -w36 in"] {
      expect run_command(line) == refusal_with_help(loose_unit)
    }

    for line in [
      "--width 36 in", "--width 36 cm", "hall -w 36 IN", "hall -w 3 ft", "hall -w 3 FT",
    ] {
      expect run_command(line, input: dice_hall) == refusal_with_help(loose_unit)
    }

    expect run_command("--width 36 ./in").stdout.starts_with("A footprint of 36.0 cm ")
    expect run_command("--width 36 hall in")
      == refusal_with_help("too many arguments for [PLAN]: expected at most 1")
  })
}

const unit_words: List<Text> = [
  "in", "IN", "In", "iN", "ft", "FT", "Ft", "fT", "cm", "CM", "Cm", "cM",
]

const width_options: List<Text> = ["-w ", "-w", "--width ", "--width="]

test "no word for a unit after a bare width is taken for a plan, whatever files exist"
    with scenarios {
  (option, has_files) = (each(width_options), each(false, true))
  names = ["hall"] + unit_words.filter(_ => has_files)
  with_tool(files: names.map(name => (name, dice_hall)), () => {
    for unit in unit_words {
      for number in ["36", "32.5", "36.", "0", "36.25"] {
        width = "{option}{number} {unit}"
        for line in [width, "hall {width}", "--tables {width} hall", "{width} -w 36in"] {
          expect run_command(line, input: dice_hall) == refusal_with_help(loose_unit)
        }
      }
    }
  })
}

test "anywhere else, such a word is a plan's name" with scenarios {
  option = each(width_options)
  with_tool(files: unit_words.map(name => (name, dice_hall)), () => {
    (metric, inches) =
      (run_command("-w 36", input: dice_hall), run_command("-w 36in", input: dice_hall))
    for name in unit_words {
      for line in ["{name} {option}36", "{option}36 ./{name}", "{option}36 -- {name}"] {
        expect run_command(line) == metric
      }

      expect run_command("{option}36in {name}") == inches
      expect run_command("-- {option}36 {name}").stderr.contains("too many arguments")
    }
  })
}

test "a plan from Windows can be called in, and spell a name two ways" with scenarios {
  lines = [
    "\u{feff}wall hall: 0,0 800,0 800,400 0,400 0,0",
    "table Le Caf\u{e9}: 300,40 500,40 500,115 300,115",
    "entrance: 150,250",
    "reach Le\u{a0}Cafe\u{301}: 1  # 2 is for staff",
  ]

  expected = """
    A footprint of 36.0 cm reaches 1 of 1 destination.

    Destination      Width  Verdict  Limited by
    table Le Caf\u{e9}  40.0 cm  pass     side 1: room up to wall hall (part 1)

    """

  with_tool(files: [("in", lines.join("\r\n") + "\r\n")], () => {
    expect run_command("-w 36 -- in") == CommandResult { exit_code: 0, stdout: expected }
  })
}

fn verdicts(ran: CommandResult) -> List<Bool> {
  ran.stdout.split_text("\n\n").list()[1].lines()[1..].map(row => row.contains("  pass  "))
}

// Only a multiple of 5 inches is a whole number of millimeters.
test "two ways of writing one width give the same verdicts" (seed: u64) with scenarios {
  hall = draw_hall(seed)
  plan = hall.text + draw_reaches(hall, seed).0
  with_tool(() => {
    for fives in [1, 2, 10, 18, 100, 1000, 20_000] {
      inches = run_command("--tables --no-maps -w {5 * fives}in", input: plan)
      metric = run_command("--tables --no-maps -w {in_centimeters(127 * fives)}", input: plan)
      expect verdicts(inches) == verdicts(metric) and inches.exit_code == metric.exit_code
    }
  })
}
