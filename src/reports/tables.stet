// Lines up the columns of a report. Names have to come through `wording`, which makes them safe.
import unicode { Align }

// A wider cell sticks out of its column. Otherwise one long name, such as a data URL, would be paid
// for again in every row.
const widest_column = 100

// Columns past the end of `alignments` are aligned left. No line ends with padding.
pub fn text(rows: [List<Text>], alignments: [Align]) -> Text {
  widths = column_widths(rows)
  var report = ""
  for row in rows {
    for column, cell in row {
      if column > 0 { report.add("  ") }
      if alignments.get(column) is some(:right) {
        report.add(unicode.pad_start(cell, widths[column]))
      } else if column < row.size - 1 {
        report.add(unicode.pad_end(cell, widths[column]))
      } else {
        report.add(cell)
      }
    }

    report.add("\n")
  }

  report
}

fn column_widths(rows: [List<Text>]) -> List<Int> {
  var widths = List<Int>()
  for row in rows {
    widths.grow_to(row.size, 0)
    for column, cell in row {
      width = unicode.display_width(cell)
      if width <= widest_column { widths[column] = max(widths[column], width) }
    }
  }

  widths
}

expect text([["a", "1"], ["描画", "22", "note"]], [:left, :right]) == "a      1\n描画  22  note\n"
expect text([["a", "1"], ["w".repeat(100), "2"]], []).starts_with("a{" ".repeat(101)}1\n")
expect text([["a", "1"], ["w".repeat(101), "2"]], []).starts_with("a  1\n")
