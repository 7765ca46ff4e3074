// Runs the real main on drawn halls, and holds what it prints to the exact model.
import server/scenarios { run_command }
import ./drawn_hall { Reach, draw_hall, draw_reaches }
import ./exact_model { Answer, Required, answer_for, pairs_of }
import ./exact_report { expect_report, passes }
import ./exact_sides { answer_for_table }
import ./tool { with_tool, words_by_line }

// Returns the model's answers for the tables if `with_tables` asks for some, and otherwise for the
// points. The required width is one row's own, or a tenth of its unit more, so that a verdict is
// always close.
fn expect_exact_report(seed: u64, in_inches: Bool, with_tables: Bool) -> List<Answer> {
  hall = draw_hall(seed)
  pairs = pairs_of(hall)
  (lines, reaches) = if with_tables { draw_reaches(hall, seed) } else { ("", List<Reach>()) }
  for_points = List.filled_by(hall.destinations.size, number => answer_for(hall, pairs, number))
  for_tables = reaches.map(reach => answer_for_table(hall, pairs, reach, in_inches))
  answers = for_points + for_tables
  required = if with_tables {
    Required.near(answers[answers.size - 1].width, Int(seed % 2), in_inches)
  } else {
    Required.near(answers[Int(seed % 4)].width, Int(seed / 4 % 2), in_inches)
  }

  options = "--no-maps {required.option()}{if with_tables { " --tables" } else { "" }}"
  ran = run_command(options, input: hall.text + lines)
  expect ran.stderr == ""
  expect ran.exit_code == if answers.all(answer => passes(answer, required)) { 0 } else { 1 }
  expect_report(ran.stdout, hall, pairs, answers, required)

  failures = run_command("{options} --failures", input: hall.text + lines)
  expect failures.exit_code == ran.exit_code
  expect words_by_line(failures.stdout) == words_by_line(without_passes(ran.stdout))
  if with_tables { for_tables } else { for_points }
}

fn without_passes(report: Str) -> Text {
  sections = report.split_text("\n\n").list()
  rows = sections[1].lines().filter(row => not row.contains("  pass  "))
  if rows.size == 1 { return sections[0] }
  barriers = sections[2..].filter(section => {
    letter = section.cut(',').0.trim_prefix("Barrier ")
    rows.any(row => row.ends_with("barrier {letter}"))
  })

  ([sections[0], rows.join("\n")] + barriers).join("\n\n")
}

test "the report on any drawn hall is exact" (seed: u64) with scenarios {
  in_inches = each(false, true)
  with_tool(() => { _ = expect_exact_report(seed, in_inches, with_tables: false) })
}

test "the report is exact on halls that have every kind of limit, large and small" with scenarios {
  set_time_limit(120s)
  in_inches = each(false, true)
  with_tool(() => {
    var answers = List<Answer>()
    for seed in 0..400 {
      answers.append(expect_exact_report(u64(seed), in_inches, with_tables: false))
    }

    barriers = answers.filter(answer => answer.cause is :barrier).filter_map(answer => answer.width)
    expect barriers.count(width => width.across == 0) >= 20
    expect barriers.count(width => 0.0 < width.roughly() < 100.0) >= 20
    expect barriers.count(width => width.roughly() > 100_000.0) >= 20
    expect answers.count(answer => answer.cause is :entrance(_)) >= 100
    expect answers.count(answer => answer.cause is :destination(_)) >= 100
  })
}

test "the report on any drawn hall's tables is exact" (seed: u64) with scenarios {
  in_inches = each(false, true)
  with_tool(() => { _ = expect_exact_report(seed, in_inches, with_tables: true) })
}

test "the report is exact on tables that have every kind of limit" with scenarios {
  set_time_limit(120s)
  in_inches = each(false, true)
  with_tool(() => {
    var answers = List<Answer>()
    for seed in 0..400 {
      answers.append(expect_exact_report(u64(seed), in_inches, with_tables: true))
    }

    barriers = answers.filter(answer => answer.cause is :barrier).filter_map(answer => answer.width)
    expect barriers.count(width => width.across == 0) >= 10
    expect barriers.count(width => width.across > 0) >= 50
    expect answers.count(answer => answer.cause is :entrance(_)) >= 50
    expect answers.count(answer => answer.cause is :room(_)) >= 50
    expect answers.count(answer => answer.cause is :blocked(_)) >= 20
  })
}
