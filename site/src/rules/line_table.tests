import ./examples { bore, coil, gate, mill_curve, spur, spur_table, tabbed }

// Where each mistake is, without its advice.
fn places(text: Str) -> List<Text> {
  _ = read(text) catch paste {
    return paste.mistakes.map(it => Text(it.describe().cut(':').0))
  }

  []
}

test "the spur is read and written with its row of names" {
  expect read(spur_table) == spur.entries and write(spur.entries) == spur_table
}

test "blank rows, spaces, cells at a row's end and the case of a turn are ignored" {
  ending = each("\n", "\r\n", "\r")
  text = tabbed([
    "",
    " Name |Turn|Radius|Axle limit|Left|Left height|Right|Right height|Roof",
    "Gate |STRAIGHT| |22.50|1700.0|4500.|01650|\u{a0}4500|4200",
    " | ||",
    "  Mill Curve|Left|100|21|1750|3000|1600|915",
    "Bore|right|150|19.5||||||2100|2700|| |",
    "",
  ])
  expect read(text.replace("\n", ending)) == spur.entries
}

test "every mistake is listed, in rows that are counted as they were pasted" {
  expect places(tabbed([
    "",
    "|up|59|26|1700|99|1650",
    "",
    "A|straight|100|20|1700|4500|1650|4500||2100|2700|note",
    "B|left||20|1700|||||2100|2700",
    "C|sideways||20||||||2100",
    "D|straight||20",
  ]))
    == [
      "Row 2, Name", "Row 2, Turn", "Row 2, Radius", "Row 2, Axle limit", "Row 2, Left height",
      "Row 2, Right height",
      "Row 4, Radius", "Row 4, Arch", "Row 4, Shoulder", "Row 4, column 12",
      "Row 5, Radius", "Row 5, Left",
      "Row 6, Turn", "Row 6, Shoulder",
      "Row 7, Left", "Row 7, Left height", "Row 7, Right", "Row 7, Right height",
    ]
}

test "only a first row can be the columns' names, and a section may be called Name" {
  expect places("{spur_table}\n{spur_table}")[0] == "Row 5, Turn"
  expect read(tabbed(["Name|right|150|19.5||||||2100|2700"])) == [Entry { ..bore, name: "Name" }]
}

test "a table has 1 to 30 sections" {
  expect read(write(coil.entries)) == coil.entries
  expect places(write(coil.entries + [gate])) == ["A line has 1 to 30 sections, and this has 31."]
  for text in ["", " \n\t\n", write([])] {
    expect places(text) == ["A line has 1 to 30 sections, and this has 0."]
  }
}

test "each column takes the ends of its range, and nothing beyond them or between its steps" {
  (entry, column, taken, refused) = each(
    (mill_curve, Column.radius, "60 2000", "59 2001 100.5"),
    (gate, Column.axle_limit, "14.0 25.0", "13.9 25.1 22.55 25.0001"),
    (gate, Column.left, "1400 5000", "1399 5001 1700.1"),
    (gate, Column.right, "1400 5000", "1399 5001 1700.01"),
    (gate, Column.left_height, "100 8000", "99 8001 915.5"),
    (gate, Column.right_height, "100 8000", "99 8001 915.5"),
    (gate, Column.roof, "3000 8000", "0 2999 8001 4200.5"),
    (bore, Column.arch, "1500 5000", "1499 5001 2100.5"),
    (bore, Column.shoulder, "1000 5000", "999 5001 2700.5"),
  )

  for text in taken.words() {
    expect with_cell(entry, column, text).map(it => cell(it, column)) == Text(text)
    expect column.allowed.contains(" {text} ")
  }

  for text in refused.words() { expect with_cell(entry, column, text) is none }
}

test "a figure is plain digits" {
  text = each(
    "",
    ".",
    "1,750",
    "1 750",
    "+1750",
    "-1750",
    "1.75e3",
    "0x6d6",
    "1_750",
    "1750mm",
    "1750..",
    "1750.0.0",
    "１７５０",
    "18446744073709553366",
    "1750.00000000000000000000001",
  )
  expect with_cell(gate, :left, text) is none
}

test "a name has 1 to 40 characters, however many bytes they take" {
  expect with_cell(gate, :title, " {"🚂".repeat(40)} ")?.name == "🚂".repeat(40)
  for text in ["", " ", "a".repeat(41), "a\tb", "a\nb"] {
    expect with_cell(gate, :title, text) is none
  }
}

test "names that a spreadsheet might take for something else come back as they were" {
  name = each("\"Old\"", "\"Open", "=1+1", "'Tis", "Name", "a  b", "a\u{2028}b", "12.50")
  entries = [Entry { ..gate, name }, Entry { ..bore, name }]
  expect read(write(entries)) == entries
}

test "a section has a field for each cell that isn't blank, and for open sky over its walls" (
  entry: Entry,
  column: Column,
) {
  is_open_sky = column == :roof and entry.structure is :walls(sides) and sides.roof is none
  expect has_field(entry, column) == (cell(entry, column) != "" or is_open_sky)
}

test "any sections are read back as they were written" (first: Entry, others: List<Entry>) {
  entries = [first] + others[..min(others.size, max_sections - 1)]
  expect read(write(entries)) == entries
}

test "no text in a cell makes a panic, or changes another cell" (
  entry: Entry,
  column: Column,
  text: Text,
) {
  next = with_cell(entry, column, text) else return
  for other in Column.all {
    expect other == column or cell(next, other) == cell(entry, other)
  }
}
