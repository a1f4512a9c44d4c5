// Cuts CSV, or what's pasted from a spreadsheet, into rows that are each on one line.
import csv
import unicode

pub data Mistake { line: Size, message: Text }

// `error` is why a row couldn't be split into cells, after which no more can be read.
pub type Rows {
  pub readonly separator: csv.Separator,
  lines: List<Str>,
  reader: csv.Reader,
  error: csv.ParseError? = none,
}

// Reads the heading, or fails with a `Mistake`.
pub fn Rows.of(text: Str) -> Rows {
  lines = text.lines()
  separator = guess_separator(lines)
  if lines.find_where(line => not line.is_blank()) is some(top) {
    check_quotes(lines, top + 1, separator)
  }

  reader = headed_reader(text, separator) catch error { fail unreadable(error) }
  Rows { separator, lines, reader }
}

// A stray quotation mark would throw off the guess, and the heading would get the blame.
fn guess_separator(lines: [Str]) -> csv.Separator {
  paired = lines.filter(line => line.bytes.count(it => it == '"') % 2 == 0)
  csv.guess_separator(paired.join("\n"))
}

fn headed_reader(text: Str, separator: csv.Separator) -> csv.Reader {
  var reader = csv.named_reader(text, separator)
  reader.rename_columns(name => name.trim().lower_ascii())
  reader
}

pub fn Rows.has_column(self, name: Str) -> Bool { @reader.names.any(it => it == name) }

// Goes to the next row that isn't blank, and returns false if there's none. It fails with a
// `Mistake` for a bad row, and can then be called again.
pub fn Rows.next(edit self) -> Bool {
  while @error is none {
    _ = {
      if not @reader.next() { return false }
    } catch error {
      @error = error
    }

    check_quotes(@lines, @line(), @separator)
    if @error is some(error) { fail unreadable(error) }
    if not @reader.row.all(it => it.is_blank()) { return true }
  }

  false
}

// The line where the current row begins, counting from 1.
pub fn Rows.line(self) -> Size { @reader.line }

pub fn Rows.cell(self, column: Str) -> Text { unicode.trim(@reader.get(column) else "") }

// Fails if a line ends inside quotes. CSV allows that, but the lines that follow would then be lost
// in one cell, as they are between two ditto marks. A CR alone ends a line too.
fn check_quotes(lines: [Str], line: Size, separator: csv.Separator) {
  text = lines[line - 1]
  if not text.has('"') { return }
  _ = csv.rows(text.cut('\r').0, separator) catch error {
    if error.kind == :unclosed_quote { fail unclosed_quote(line) }
  }
}

pub fn unclosed_quote(line: Size) -> Mistake {
  Mistake {
    line,
    message: `A quotation mark (") on this line isn't closed, and a row can't run over more than one line.`,
  }
}

fn unreadable(error: csv.ParseError) -> Mistake {
  Mistake { line: error.line, message: "This can't be read: {error.kind.message()}." }
}
