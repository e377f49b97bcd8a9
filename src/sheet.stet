// What the files have in common: CSV with a header row, and mistakes that have a line.
import csv
import unicode

pub data Mistake { line: Int, message: Text }

// What's wrong with a cell. Whoever reads the row adds the line.
pub data BadCell { message: Text }

fn mistake_in_csv(error: csv.ParseError) -> Mistake {
  Mistake { line: error.line, message: "{error.kind.message()}" }
}

// Pasted text often has a no-break space, or a character with no width.
fn is_unseen(char: Char) -> Bool { char.is_space() or unicode.is_default_ignorable(char) }

// Takes off whatever can't be seen at either end.
pub inline fn trim(text: Str) -> Str {
  // Nearly every cell is tidy, and this saves decoding it.
  if text.is_empty() or (is_surely_text(text[0]) and is_surely_text(text[text.size - 1])) {
    return text
  }

  unicode.trim_where(text, char => is_unseen(char))
}

// Leaves out whatever can't be seen, wherever it stands.
pub fn without_unseen(text: Str) -> Text {
  var seen = ""
  for char in text.chars {
    if not is_unseen(char) { seen.push_char(char) }
  }

  seen
}

pub fn words(text: Str) -> List<Str> {
  unicode.words(text).map(word => trim(word)).filter(word => not word.is_empty())
}

// Moves to the next row. A spreadsheet often saves rows of empty cells, so those are skipped.
pub fn next_row(edit reader: csv.Reader) -> Bool fails Mistake {
  claim if succeeds and result { is_one_line(reader.row) }

  loop {
    has_row = reader.next() catch e {
      refuse_line_breaks(reader)  // A stray quote often ends at a cell that's rightly quoted.
      fail mistake_in_csv(e)
    }

    if not has_row { return false }
    refuse_line_breaks(reader)
    if not reader.row.all(cell => trim(cell).is_empty()) { return true }
  }
}

const line_breaks = ascii_set("\n\r")

// CSV allows them between quotes, but then two stray quotes would swallow the rows between them.
// The first such cell opens on the row's first line.
fn refuse_line_breaks(reader: csv.Reader) fails Mistake {
  claim if succeeds { is_one_line(reader.row) }

  if reader.row.any(cell => cell.bytes.find_in(line_breaks) is not none) {
    fail Mistake {
      line: reader.line,
      message: "a cell that opens here has a line break in it, so look for a stray quote",
    }
  }
}

spec fn is_one_line(row: [Text]) -> Bool {
  every cell in row {
    every byte in cell.bytes { byte != '\n' and byte != '\r' }
  }
}

// No blank row has such a byte. It can have higher ones, as in a no-break space.
pub inline fn is_surely_text(byte: u8) -> Bool { ',' < byte < 0x7f }

// Says whether `next_row` would skip this row, which includes its line ending.
pub fn is_blank_row(row: [u8]) -> Bool {
  if row.any(is_surely_text) { return false }
  text = "\n{row.utf8() else return false}"  // It isn't the start of a file.
  var reader = csv.reader(text, ',')
  not (next_row(edit reader) catch _ { true })
}

// The names of the columns, from the first row that isn't blank.
pub data Headings { line: Size, names: List<Text> }

pub fn read_headings(edit reader: csv.Reader) -> Headings fails Mistake {
  if not next_row(edit reader) { return Headings { line: 1, names: [] } }
  Headings { line: reader.line, names: reader.row.map(name => "{trim(name)}") }
}

pub fn Headings.column(self, name: Str) -> Size fails Mistake {
  at = @names.find_where(each => each == name)
    else fail Mistake { line: @line, message: "there's no column called \"{name}\"" }
  if @names[at + 1..].any(each => each == name) {
    fail Mistake { line: @line, message: "two columns are called \"{name}\"" }
  }

  at
}

// A row has to have a cell for each column, and nothing under a blank heading, where it'd be lost.
pub fn Headings.check_row(self, row: [Text]) fails BadCell {
  if row.size != @names.size {
    fail BadCell { message: "the row has {row.size} cells, and the header has {@names.size}" }
  }

  for at, name in @names {
    if name.is_empty() and not trim(row[at]).is_empty() {
      fail BadCell { message: "column {at + 1} has no heading, but holds \"{trim(row[at])}\"" }
    }
  }
}

pub fn whole_number(what: Str, cell: Str, highest: Size) -> Size fails BadCell {
  if trim(cell).parse_digits(10) is some(number) and number <= highest { return Size(number) }
  fail BadCell {
    message: "{what} has to be a whole number from 0 to {highest.with_commas()}, not \"{cell}\"",
  }
}

// Names come from applicants, so a spreadsheet mustn't run one as a formula.
pub fn new_writer() -> csv.Writer { csv.Writer.for_people(',', line_ending: :lf) }

// A cell is bare if it needs no quotes and no mark, so it can be copied straight into a row. That
// is, the writer leaves it as it is, and the cells after it too.
pub fn is_bare(cell: Str) -> Bool {
  var writer = new_writer()
  writer.write_cell(cell)
  writer.write_cell("1")
  writer.take_text().strip_suffix(",1\n") == cell
}
