// Holds the report on a drawn hall to the exact model, word for word. Only the choice among
// barriers that tie, and of a place along a gap with parallel sides, is left to the program.
import ./drawn_hall { Hall, Place, distance }
import ./exact_model { Answer, Clearance, Length, Pair, Required, cuts_off }

fn length_text(length: Length, in_inches: Bool) -> Text {
  tenths = length.whole_tenths(in_inches)
  "{tenths / 10}.{tenths % 10} {if in_inches { "in" } else { "cm" }}"
}

pub fn passes(answer: Answer, required: Required) -> Bool {
  answer.width is not some(width) or not width.is_under(required.length())
}

fn clearance_text(clearance: Clearance, in_inches: Bool) -> Text {
  how = if clearance.length.across == 0 {
    "blocked by"
  } else {
    "{length_text(clearance.length, in_inches)} from"
  }

  "being {how} {clearance.nearest.join(", ")}"
}

// `report` is what was printed without maps, and `answers` has an item for each destination.
pub fn expect_report(
  report: Str,
  hall: Hall,
  pairs: [Pair],
  answers: [Answer],
  required: Required,
) {
  in_inches = required.in_inches
  sections = report.split_text("\n\n")
    .map(section => { section.lines().map(line => line.words().list().join(" ")) })

  reached = "{answers.count(answer => passes(answer, required))} of {answers.size} destinations"
  expect sections[0]
    == ["A footprint of {length_text(required.length(), in_inches)} reaches {reached}."]
  expect sections[1].size == 1 + answers.size

  var behind = Map<Text, List<Size>>()
  for index, answer in answers {
    row = sections[1][1 + index]
    letter = row.cut_last(' ').1 else ""
    cause = match answer.cause {
      :nothing => "nothing"
      :barrier => "barrier {letter}"
      :entrance(clearance) => "the entrance {clearance_text(clearance, in_inches)}"
      :destination(clearance) => "the destination {clearance_text(clearance, in_inches)}"
      :room(labels) => "room up to {labels.join(", ")}"
      :blocked(labels) => "blocked by {labels.join(", ")}"
    }

    verdict = if passes(answer, required) { "pass" } else { "FAIL" }
    side = answer.side.map(number => "side {number}: ") else ""
    shown = answer.width.map(width => length_text(width, in_inches)) else "any"
    expect row == "{answer.name} {shown} {verdict} {side}{cause}"
    if answer.cause is :barrier { behind.get_or_insert(letter, []).push(index) }
  }

  expect behind.keys().join("") == "ABCDEFGHIJK"[..sections.size - 2]
  for number, entry in behind.entry_list() {
    lines = sections[2 + number]
    title = "Barrier {entry.key}, on the way to {entry.value.map(index => answers[index].name).join(", ")}"
    for index in entry.value {
      width = answers[index].width else panic("a barrier has a width")
      closed = if width.across == 0 {
        expect lines.size == 2 and lines[0] == "{title}, has no gap."
        joints_in(lines[1], hall, pairs)
      } else {
        expect lines[0] == "{title}, has {(lines.size - 1).with_noun("gap", "gaps")}:"
        gaps_in(lines[1..], hall, pairs, width, in_inches)
          + pairs.filter(pair => pair.gap.across == 0)
      }

      expect cuts_off(closed, hall, answers[index].end)
    }
  }
}

// The pairs that touch, among the obstacles that the line lists.
fn joints_in(line: Str, hall: Hall, pairs: [Pair]) -> List<Pair> {
  listed = line.strip_prefix("These touch all the way around: ") else panic("unexpected: {line}")
  labels = listed.split_text(", ").list()
  pairs.filter(pair => {
    pair.gap.across == 0
      and labels.has(hall.items[pair.first].label)
      and labels.has(hall.items[pair.second].label)
  })
}

// Checks each of a barrier's rows, and returns the pairs that they name.
fn gaps_in(rows: [Text], hall: Hall, pairs: [Pair], width: Length, in_inches: Bool) -> List<Pair> {
  expect rows[0].ends_with(" sets the limit")
  var named = List<Pair>()
  for index, row in rows {
    (start, some(end)) = row.cut_text(" at ") else panic("unexpected: {row}")
    pair = pairs.first_where(pair => {
      (a, b) = (hall.items[pair.first].label, hall.items[pair.second].label)
      ["{a} to {b}", "{b} to {a}"].any(
        ends => start == "{index + 1} {length_text(pair.gap, in_inches)} {ends}"
      )
    }) else panic("there's no such gap: {row}")

    (point, remark) = end.cut(' ')
    expect pair.gap.across > 0 and not width.is_under(pair.gap)
    expect (remark else "") == if pair.gap.is_under(width) { "" } else { "sets the limit" }

    // The middle of the gap is rounded to the nearest millimeter each way.
    [x, y] = point.split(',').map(part => 10.0 * (part.to_float() else panic("unexpected: {row}")))
      else panic("unexpected: {row}")
    for item in [pair.first, pair.second] {
      expect distance(Place { x, y }, hall.items[item].outline) <= pair.gap.roughly() / 2.0 + 0.7072
    }

    named.push(pair)
  }

  named
}
