// How the tests lay out a sheet of cards that has seven columns.

pub type Shift = Int where 0 <= it < 7

pub table Separator | text: Str {
  comma             | ","
  semicolon         | ";"
  tab               | "\t"
  bar               | "|"
}

// The columns are turned round, so that `first_column` is on the left.
pub data Layout { first_column: Shift, separator: Separator }

pub fn Layout.turned(self, cells: [Text]) -> List<Text> {
  cells[@first_column..] + cells[..@first_column]
}

pub fn Layout.line(self, cells: [Text]) -> Text { "{@turned(cells).join(@separator.text)}\n" }
