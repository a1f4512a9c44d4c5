import ./creek { bell, creek, load, south }

fn mistakes(rows: Str) -> List<Text> {
  read_tickets(creek(), "{heading}\n{rows}", 100).mistakes.map(it => "{it.line}: {it.message}")
}

test "columns are found by name, whatever the separator and the decimal mark" {
  expected = [load(100, "2026-05-05", bell, south, 12.5, 30)]
  for text in [
    "{heading}\r\n2026-05-05,Bell,Cedar Block,12.5,30,T100\r\n,,,,,\r\n",
    "Ticket\tSite\tHauler\tDate\tGross\tTimber\nT100\tcedar block\t BELL \t2026-05-05\t30\t12.50",
    "date;hauler;site;timber;gross;ticket\n2026-05-05;Bell;Cedar Block;12,5;30;T100",
  ] {
    expect read_tickets(creek(), text, 100) == Reading { loads: expected }
  }
}

test "a ticket that's already entered, or that comes twice, counts once" {
  fresh = "2026-05-05,Bell,Cedar Block,12.5,30,T9"
  reading =
    read_tickets(creek(), "{heading}\n2026-04-15,Bell,Cedar Block,40,58,t2\n{fresh}\n{fresh}", 100)
  expect reading.loads.size == 1 and reading.known == 2 and reading.mistakes.is_empty()
}

test "each bad row is reported with its line" {
  rows = """
    5/5/2026,Bell,Cedar Block,12,30,
    2026-05-05,Dell,Cedar Block,12,30,
    2026-05-05,Bell,South,12,30,
    2026-05-05,Bell,Cedar Block,12000,30000,
    2026-05-05,Bell,Cedar Block,30,12,
    2026-04-15,Bell,Cedar Block,41,58,T2
    """

  expect mistakes(rows) == [
    "2: “5/5/2026” isn't a date like 2026-10-31.",
    "3: No hauler is named “Dell”.",
    "4: No cutting site is named “South”.",
    "5: “12000” isn't a weight from 0.01 to 250 tonnes.",
    "6: The gross weight has to be more than the timber's.",
    "7: Ticket T2 is already entered, with other details.",
  ]
}

test "a missing column or a short row is a mistake" {
  expect read_tickets(creek(), "date,hauler,site,timber\n", 100).mistakes
    == [Mistake { line: 1, message: "No column is headed “gross”." }]
  expect mistakes("2026-05-05,Bell")[0].starts_with("2: This can't be read")
}
