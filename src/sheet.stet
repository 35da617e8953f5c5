// Reads a CSV file that has a header, a row at a time. Both input files are read this way.
import csv
import system
import unicode
import ./names

// A quote that's still open at the end of this line, with more of the file to come.
pub data StrayQuote { line: Int }

pub const stray_quote_message =
  "a quote seems to take in the next row; remove it, or the line break inside it"

const line_breaks = ascii_set("\r\n")

// Returns the first mistake in a line of CSV that's read by itself.
fn mistake_in(line: Str) -> csv.ErrorKind? {
  _ = csv.rows(line, ',') catch e { return e.kind }
  none
}

// Whether a line's first break is inside quotes. A lone CR counts, as it could hide a row too.
fn leaves_a_quote_open(line: Str) -> Bool {
  if not line.has('"') { return false }

  // Counting the quotes saves reading the line twice.
  before_break = line.cut('\r').0
  before_break.bytes.count(c => c == '"') % 2 == 1 and mistake_in(before_break) == :unclosed_quote
}

// A row has to be one line. Otherwise two stray quotes would make valid CSV, with the rows between
// them hidden in one cell.
pub unique type Sheet {
  rest: Str,
  reader: csv.LineReader,
  pub readonly line: Int = 0,
  pub readonly columns: List<Text> = [],  // The `column_name` of each heading.
}

// Returns the next line, with its ending.
fn Sheet.next_line(edit self) -> Str? {
  if @rest.is_empty() { return none }

  line = @rest[..min(@rest.bytes.find_or_end('\n') + 1, @rest.size)]
  @line += 1

  // At the end of the file, an open quote has no row to take in, and the reader refuses it.
  if leaves_a_quote_open(line) and @rest.trim_end().bytes.find_in(line_breaks) is not none {
    fail StrayQuote { line: @line }
  }

  @rest = @rest[line.size..]
  line
}

// Returns true if the reader now has a row, and false for a blank line.
fn Sheet.read(edit self, line: Str) -> Bool {
  kind = match @reader.add_line(line) {
    :row if @reader.row.size == @columns.size => return true
    :row | :invalid(:too_many_cells) => csv.ErrorKind.wrong_cell_count
    :need_input if not @reader.is_mid_row() => return false
    // The reader is still inside quotes, and holds back any mistake that came before them.
    :need_input => mistake_in(line) else :unclosed_quote
    :invalid(reason) => reason
  }

  fail csv.ParseError { line: @line, kind }
}

fn column_name(heading: Str) -> Text {
  unicode.trim(names.without_invisibles(heading)).lower_ascii()
}

fn Sheet.read_header(edit self) {
  while @next_line() is some(line) {
    parsed = csv.rows(line, ',') catch e { fail csv.ParseError { ..e, line: @line } }
    headings = parsed.first() else continue
    @columns = headings.map(column_name)

    named = @columns.filter(column => not column.is_empty())
    if Set.of(named).size < named.size {
      fail csv.ParseError { line: @line, kind: :duplicate_column }
    }

    return
  }

  // A header that's missing belongs on the first line.
  @line = 1
}

// Reads as far as the header.
pub fn Sheet.new(text: Str) -> Sheet {
  options = csv.Options { max_row_bytes: system.no_limit }
  var sheet = Sheet { rest: text, reader: csv.line_reader_with(options) }
  sheet.read_header()
  sheet.reader.max_cells = sheet.columns.size

  // This stands in for the header, or the reader would drop a byte-order mark from the first row.
  _ = sheet.reader.add_line("")
  sheet
}

// Moves to the next row. It skips one of empty cells, which is how a spreadsheet saves a blank one.
pub fn Sheet.next_row(edit self) -> Bool {
  while @next_line() is some(line) {
    if @read(line) and not @reader.row.all(cell => cell.is_blank()) { return true }
  }

  false
}

const padding = ascii_set(" \t")

// Returns the current row's cell, without its padding, or none if there's no such column.
pub fn Sheet.cell(self, column: Str) -> Str? {
  at = try @columns.find_where(name => name == column)
  @reader.row[at].trim_chars(padding)
}
