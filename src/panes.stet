// The window's grid. Columns are letters and rows are numbers, so a1 is at the top left.
pub const columns = 6
pub const rows = 4

pub type Column = Int where 0 <= it < columns
pub type Row = Int where 0 <= it < rows
pub data Pane { column: Column, row: Row }

// The block of panes that one disk overlaps, from its top left to its bottom right.
pub data Area { first: Pane, last: Pane }
  where first.column <= last.column and first.row <= last.row

// Every pane, in reading order.
pub const all: List<Pane> =
  List.filled_by(columns * rows, at => Pane { column: at % columns, row: at / columns })

pub fn column_name(column: Column) -> Text { "{Char(u8('a' + column))}" }

pub fn Pane.name(self) -> Text { "{column_name(@column)}{@row + 1}" }

// The block that's just this pane.
pub fn Pane.area(self) -> Area { Area { first: self, last: self } }

pub fn Area.name(self) -> Text {
  if @first == @last { @first.name() } else { "{@first.name()}-{@last.name()}" }
}

pub fn Area.covers(self, pane: Pane) -> Bool {
  @first.column <= pane.column <= @last.column and @first.row <= pane.row <= @last.row
}

pub fn parse_pane(word: Str) -> Pane? { all.first_where(pane => pane.name() == word) }

// Reads one pane, such as "b2", or any two opposite corners, such as "b2-c3".
pub fn parse_area(word: Str) -> Area? {
  (from, to) = word.cut('-')
  one = try parse_pane(from)
  other = try parse_pane(to else from)
  Area {
    first: Pane { column: min(one.column, other.column), row: min(one.row, other.row) },
    last: Pane { column: max(one.column, other.column), row: max(one.row, other.row) },
  }
}

expect parse_area("c2-b3")?.name() == "b2-c3"
expect parse_area("f4-f4")?.name() == "f4"
expect parse_area(each("", "g1", "a0", "a5", "a1-", "a1-b2-c3")) is none
