import ./changes { changed }
import ./creek { bell, creek, load, south }
import ./records { Records }
import ./rows { unclosed_quote }
import ./world { Haul, World, load_of }

fn mistakes(rows: Str) -> List<Text> {
  read_tickets(creek(), "{heading}\n{rows}", 100).mistakes.map(it => "{it.line}: {it.message}")
}

test "columns are found by name, whatever the separator and the decimal mark" {
  expected = [load(100, "2026-05-05", bell, south, 12.5, 30)]
  for text in [
    "{heading}\r\n2026-05-05,Bell,Cedar Block,12.5,30,T100\r\n,,,,,\r\n",
    "Ticket\tSite\tHauler\tDate\tGross\tTimber\nT100\tcedar block\t BELL \t2026-05-05\t30\t12.50",
    "date;hauler;site;timber;gross;ticket\n2026-05-05;Bell;Cedar Block;12,5;30;T100",
  ] {
    expect read_tickets(creek(), text, 100) == Reading { loads: expected }
  }
}

test "a ticket that's already entered, or that comes twice, counts once" {
  fresh = "2026-05-05,Bell,Cedar Block,12.5,30,T9"
  reading =
    read_tickets(creek(), "{heading}\n2026-04-15,Bell,Cedar Block,40,58,t2\n{fresh}\n{fresh}", 100)
  expect reading.loads.size == 1 and reading.known == 2 and reading.mistakes.is_empty()
}

test "each bad row is reported with its line" {
  rows = """
    5/5/2026,Bell,Cedar Block,12,30,
    2026-05-05,Dell,Cedar Block,12,30,
    2026-05-05,Bell,South,12,30,
    2026-05-05,Bell,Cedar Block,12000,30000,
    2026-05-05,Bell,Cedar Block,30,12,
    2026-04-15,Bell,Cedar Block,41,58,T2
    """

  expect mistakes(rows) == [
    "2: “5/5/2026” isn't a date like 2026-10-31.",
    "3: No hauler is named “Dell”.",
    "4: No cutting site is named “South”.",
    "5: “12000” isn't a weight from 0.01 to 250 tonnes.",
    "6: The gross weight has to be more than the timber's.",
    "7: Ticket T2 is already entered, with other details.",
  ]
}

test "a missing column or a short row is a mistake" {
  expect read_tickets(creek(), "date,hauler,site,timber\n", 100).mistakes
    == [Mistake { line: 1, message: "No column is headed “gross”." }]
  expect mistakes("2026-05-05,Bell")[0].starts_with("2: This can't be read")
}

fn row_for(haul: Haul, it: Load) -> Text {
  "{it.date},Hauler {haul.company},Site {haul.place},{it.timber},{it.gross},{it.ticket}"
}

test "an import adds just its rows, and a longer list of the same tickets adds just the rest" (
  world: World,
  earlier: List<Haul>,
  later: List<Haul>,
) {
  hauls = earlier + later
  first_id = world.hauls.size
  loads =
    List.filled_by(hauls.size, at => Load { ..load_of(first_id + at, hauls[at]), ticket: "T{at}" })
  rows = List.filled_by(hauls.size, at => row_for(hauls[at], loads[at]))

  book = world.book()
  first = read_tickets(book, "{heading}\n{rows[..earlier.size].join("\n")}", first_id)
  expect first == Reading { loads: loads[..earlier.size] }

  halfway = changed(book, :put_loads(first.loads))
  second = read_tickets(halfway, "{heading}\n{rows.join("\n")}", first_id + earlier.size)
  expect second == Reading { loads: loads[earlier.size..], known: earlier.size }
  expect changed(halfway, :put_loads(second.loads)).records
    == Records { ..book.records, loads: book.records.loads + loads }
}

test "a ticket that differs from the entered one in any detail is a mistake" {
  for row in [
    "2026-04-16,Bell,Cedar Block,40,58,T2",
    "2026-04-15,Ash,Cedar Block,40,58,T2",
    "2026-04-15,Bell,Birch Block,40,58,T2",
    "2026-04-15,Bell,Cedar Block,40,59,T2",
  ] {
    expect mistakes(row) == ["2: Ticket T2 is already entered, with other details."]
  }
}

test "a truck that weighs no more than its timber is a mistake" {
  expect mistakes("2026-05-05,Bell,Cedar Block,30,30,")
    == ["2: The gross weight has to be more than the timber's."]
}

test "a ticket is known again after a spreadsheet has dropped its leading zeros" {
  row = "{heading}\n2026-05-05,Bell,Cedar Block,12.5,30"
  book = changed(creek(), :put_loads(read_tickets(creek(), "{row},004001", 100).loads))
  expect read_tickets(book, "{row},4001", 200) == Reading { known: 1 }
}

test "a weight in pounds, with a comma for its thousands, isn't taken for tonnes" {
  rows = "date\thauler\tsite\ttimber\tgross\n2026-05-05\tAsh\tBirch Block\t44,100\t77,160"
  expect read_tickets(creek(), rows, 100) == Reading {
    mistakes: [
      Mistake {
        line: 2,
        message: "“44,100” could be in thousands. Write it in tonnes, with at most two decimals.",
      },
    ],
  }
}

// What's read from a row whose gross weight is `written`.
fn gross_read(written: Str, separator: Str) -> List<Tonnes> {
  row = ["2026-05-05", "Ash", "Birch Block", "0.01", "\"{written}\"", ""].join(separator)
  read_tickets(creek(), "{heading.replace(",", separator)}\n{row}", 100).loads.map(it => it.gross)
}

type Gross = Tonnes where 1 <= it <= 250

test "a weight is read just as it's meant, and a number of thousands never is" (gross: Gross) {
  separator = each(",", "\t", ";")
  for mark in [".", ","] {
    expect gross_read("{gross}".replace(".", mark), separator) == [gross]
  }

  // A spreadsheet only writes semicolons where the comma is its decimal mark.
  pounds = gross.units * 10
  expect gross_read(pounds.with_commas(), separator).is_empty() == (separator != ";")
  expect gross_read("{pounds}", separator).is_empty()
}

test "an import replaces no load, even if its first id is taken" {
  reading = read_tickets(creek(), "{heading}\n2026-05-05,Bell,Cedar Block,12.5,30,T9", 2)
  loads = changed(creek(), :put_loads(reading.loads)).records.loads
  expect loads.map(it => it.ticket) == ["T1", "T2", "T3", "T4", "T5", "T9"]
}

// What's in a column that the import doesn't use.
table Note | cell: Str        | is_stray: Bool {
  plain    | "Spruce"         | false
  quoted   | `"Spruce, pine"` | false
  escaped  | `"12"" logs"`    | false
  ditto    | `"`              | true
  unclosed | `"Spruce`        | true
  unopened | `logs of 12"`    | true
}

data NotedRow { note: Note, has_blank_line_after: Bool }

test "every line below the heading is a load, or the first stray quotation mark is reported" (
  heading_note: Note,
  rows: List<NotedRow>,
  is_note_first: Bool,
) {
  (separator, ending) = (each(",", "\t", ";"), each("\n", "\r\n", "\r\r\n"))
  var text = "", first_stray: Size? = none
  for at, row in [NotedRow { note: heading_note, has_blank_line_after: false }] + rows {
    if row.note.is_stray and first_stray is none { first_stray = text.lines().size + 1 }
    cells = if at == 0 { heading } else { "2026-05-05,Bell,Cedar Block,12,30,N{at}" }
    used = cells.replace(",", separator)
    text += if is_note_first {
      "{row.note.cell}{separator}{used}{ending}"
    } else {
      "{used}{separator}{row.note.cell}{ending}"
    }

    if row.has_blank_line_after { text += ending }
  }

  reading = read_tickets(creek(), text, 100)
  if first_stray is some(line) {
    expect reading.mistakes.first()?.line == line
    expect reading.mistakes[0].message.contains("quot")
  } else {
    expect reading.mistakes.is_empty()
    expect reading.loads.map(it => it.ticket) == List.filled_by(rows.size, at => "N{at + 1}")
  }
}

test "a row that runs over several lines is one mistake, and the rows below it are still checked" {
  rows = """
    2026-05-05,Bell,Cedar Block,12,30,"T8
    and more"
    2026-05-05,Dell,Cedar Block,12,30,
    """

  expect mistakes(rows) == ["2: {unclosed_quote(2).message}", "4: No hauler is named “Dell”."]
}

test "no row is lost in a cell of the heading, or behind a CR" {
  row = "2026-05-05,Bell,Cedar Block,12,30,"
  expect read_tickets(creek(), "\n{heading},\"\n{row},\"\n{row},", 100).mistakes
    == [unclosed_quote(2)]
  expect mistakes("{row}\"\r{row}\"") == ["2: {unclosed_quote(2).message}"]
}

test "a stray quotation mark doesn't hide that the cells are divided by tabs" {
  row = "2026-05-05\tBell\tCedar Block\t12\t30\t"
  top = "{heading.replace(",", "\t")}\t\"Kind, if known\""
  text = "{top}\n{row}\t\"Spruce\n{row}\t\"Fir, pine\"\n{row}\t\"Fir, pine\""
  expect read_tickets(creek(), text, 100).mistakes == [unclosed_quote(2)]
}
