// Reads the colors that carry a meaning from the style sheets. This is the quick check that plain
// `stet test` can make, and test/colors.py looks at what Chromium makes of them.
import ./railway { Service }

const board_sheet: Str = embed "board.css"
const chart_sheet: Str = embed "chart.css"
const strip_sheet: Str = embed "strip.css"

fn declared(sheet: Str, selector: Str, property: Str) -> Text {
  rule = sheet.cut_text("\n{selector} \{").1 else panic("There's no rule for {selector}.")
  value = rule.cut('}').0.cut_text(" {property}: ").1 else panic("{selector} has no {property}.")
  value.cut(';').0
}

test "a line has the color that the key gives its service" {
  lines = Service.all.map(service => declared(chart_sheet, ".train.{service.name}", "color"))
  key = Service.all.map(service => declared(board_sheet, ".{service.name}", "--line"))
  expect key == lines.map(color => "2px solid {color}") and lines[0] != lines[1]
}

// The red, green and blue of a signal's lamp.
fn lamp(selector: Str) -> List<Int> {
  fill = declared(strip_sheet, selector, "fill")
  [1, 3, 5].map(at => fill[at..at + 2].parse_digits(16) else panic("{fill} isn't in hex."))
}

test "a signal at danger is red and glows, and any other is green" {
  (danger, clear) = (lamp(".signal.red"), lamp(".signal"))
  expect danger[0] > max(danger[1], danger[2]) + 100
  expect declared(strip_sheet, ".signal.red", "filter").starts_with("drop-shadow")
  expect clear[1] > clear[0] + 50 and clear[1] > clear[2]
}
