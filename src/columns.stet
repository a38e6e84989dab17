// Lines up rows of three cells. This is used in place of unicode.format_table, so that a proof can
// follow each cell into the text.
import unicode { display_width }

// The note follows the last cell, and isn't lined up.
pub data Row { first: Text, second: Text, third: Text, note: Text = "" }

// Numbers are aligned on the right. The first column is always words.
pub type Kind = words | numbers

spec fn spaced(first: [u8], gap: Int, second: [u8], next_gap: Int, rest: [u8]) -> [u8] {
  "  ".bytes
    + first
    + repeated_byte(' ', gap)
    + "  "
    + second
    + repeated_byte(' ', next_gap)
    + "  "
    + rest
    + "\n"
}

// Whether the text has these cells on a line, with only spaces between them and nothing after.
pub spec fn has_row(text: [u8], first: [u8], second: [u8], rest: [u8]) -> Bool {
  any gap: Size {
    any next_gap: Size { text.contains(spaced(first, gap, second, next_gap, rest)) }
  }
}

pub spec fn shows_row(text: [u8], row: Row) -> Bool {
  has_row(text, row.first, row.second, row.third.bytes + row.note)
}

pub spec fn Row.has_cells(self, first: [u8], second: [u8], rest: [u8]) -> Bool {
  @first == first and @second == second and @third.bytes + @note == rest
}

// The prover uses this wherever a table is put into a longer text.
pub proof fn has_rows_of_part(text: [u8], part: [u8], first: [u8], second: [u8], rest: [u8]) {
  about text.contains(part), has_row(part, first, second, rest)

  require text.contains(part), has_row(part, first, second, rest)

  claim has_row(text, first, second, rest)
}

// Joins texts, with nothing between them.
pub fn joined(parts: [Text]) -> Text {
  claim every part in parts { result.contains(part) }

  parts.join("")
}

fn Row.line(self, gap: Size, next_gap: Size) -> Text {
  claim shows_row(result, self)

  line = "  {@first}{" ".repeat(gap)}  {@second}{" ".repeat(next_gap)}  {@third}{@note}\n"
  prove line == spaced(@first, gap, @second, next_gap, @third.bytes + @note)
  line
}

pub fn line_up(rows: [Row], kind: Kind) -> Text {
  claim every row in rows { shows_row(result, row) }

  var widths = [0, 0, 0]
  for row in rows {
    for i, cell in [row.first, row.second, row.third] {
      widths[i] = max(widths[i], display_width(cell))
    }
  }

  lines = rows.map(row => {
    first = widths[0] - display_width(row.first)
    second = widths[1] - display_width(row.second)
    third = widths[2] - display_width(row.third)
    match kind {
      :words => row.line(first, second)
      :numbers => row.line(first + second, third)
    }
  })

  joined(lines)
}

test "columns are as wide as their widest cell looks" {
  rows = [
    Row { first: "küche", second: "7", third: "1200", note: "  !" },
    Row { first: "台所", second: "350", third: "-" },
  ]

  expect line_up(rows, :numbers) == "  küche    7  1200  !\n  台所   350     -\n"
  expect line_up(rows, :words) == "  küche  7    1200  !\n  台所   350  -\n"
}
