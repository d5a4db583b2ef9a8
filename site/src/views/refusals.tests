// How long refused text lasts, and the sheet's warning of it.
import random
import test_tabs { BrowserTab, css }
import ../fleet { Model }
import ../rules/examples { spur, spur_table, wide }
import ../rules/line_table { Column }
import ../rules/own_line { Entry }
import ../steps { fill, in_chromium, own_link, paste_rows, slide, table_of }
import ./editor_steps { move_down, open_editor }

with test_tabs

const left_refused =
  "Left must be a whole number from 1400 to 5000 mm, in plain digits. Until then, it stays 1700."

fn warnings_on_sheet(tab: BrowserTab) -> List<Text> {
  tab.click("Offer sheet")
  tab.texts(css(".sheet .refusals li"))
}

test "a refused figure stays until it's mended, and the own line's sheet warns of it" {
  warning = "Gate's Left was refused, and 1700 mm was used instead."
  tab = open_editor()
  tab.type("Left of section 1", "1390")
  expect warnings_on_sheet(tab) == [warning]
  expect tab.texts(css(".standing")) == ["Cleared for the whole line"]
  tab.set_printing(true)
  expect tab.is_visible(warning)
  expect tab.bounding_box(css(".refusals")).y - tab.bounding_box(css(".standing")).y < 60.0
  tab.set_printing(false)
  tab.click("Alder Valley")
  expect tab.count(css(".refusals")) == 0

  tab.click("Edit line")
  expect tab.value("Left of section 1") == "1390" and tab.texts(css(".refused")) == [left_refused]
  tab.type("Left of section 1", "1400")
  expect warnings_on_sheet(tab) == [] and tab.count(css(".refusals")) == 0
  first_row = tab.texts(css(".sheet tbody tr:has(.section-name):first-child td"))
  expect (first_row[0], first_row[2]) == ("1. Gate", "0 mm") and first_row.has("Cleared")
}

test "the warning names shared sections, names and open sky, and is metric on a US sheet" {
  tab = open_editor()
  for (label, text) in [
    ("Name of section 1", "Bore"), ("Axle limit of section 3", "19.55"), ("Roof of section 2", "x"),
    ("Radius of section 2", "59"), ("Name of section 2", " "), ("Name of the line", " "),
  ] {
    fill(tab, label, text)
  }

  tab.click("Offer sheet")
  tab.click(each("Metric", "US"))
  expect warnings_on_sheet(tab) == [
    "The line's Name was refused, and “Own line” was used instead.",
    "Mill Curve's Name was refused, and “Mill Curve” was used instead.",
    "Mill Curve's Radius was refused, and 100 m was used instead.",
    "Mill Curve's Roof was refused, and open sky was used instead.",
    "Bore (section 3)'s Axle limit was refused, and 19.5 t was used instead.",
  ]
}

test "refused text goes and comes back with its field" {
  (field, choice, away, back) =
    each(("Roof", "Structure", "tunnel", "walls"), ("Radius", "Turn", "straight", "left"))
  tab = open_editor()
  fill(tab, "{field} of section 2", "9")
  tab.type("{choice} of section 2", away)
  expect tab.count(css(".refused")) == 0 and warnings_on_sheet(tab) == []
  tab.click("Edit line")
  tab.type("{choice} of section 2", back)
  expect tab.value("{field} of section 2") == "9" and warnings_on_sheet(tab).size == 1
}

test "refused text stays with its section until Undo changes the line" {
  warning = "Bore's Arch was refused, and 2100 mm was used instead."
  tab = open_editor()
  tab.type("Arch of section 3", "1499")
  tab.click("Three axles")
  tab.click("Undo")
  expect warnings_on_sheet(tab) == [warning]
  tab.click("Edit line")
  tab.click("Remove section 1")
  expect tab.value("Arch of section 2") == "1499" and warnings_on_sheet(tab) == [warning]
  tab.click("Undo")
  expect warnings_on_sheet(tab) == [] and table_of(tab) == spur_table
  expect tab.value("Arch of section 3") == "2100"
}

test "a paste clears a refused field, even if it leaves that figure as it was" {
  tab = open_editor()
  fill(tab, "Radius of section 2", "59")
  paste_rows(tab, spur_table)
  expect tab.value("Radius of section 2") == "100" and tab.count(css(".refused")) == 0
}

test "a line that a link brings has none of the refusals or earlier figures of the one before" {
  tab = in_chromium(open_editor())
  tab.type("Structure of section 1", "tunnel")
  fill(tab, "Axle limit of section 1", "9")
  tab.visit(own_link(wide, Model.long.wagon()))
  expect tab.is_enabled("Undo") and warnings_on_sheet(tab) == []
  tab.click("Edit line")
  tab.type("Structure of section 1", "walls")
  expect (tab.value("Axle limit of section 1"), tab.value("Left of section 1")) == ("25.0", "2000")
}

// A field that a test can type something wrong in. `section` is its name, or "" for the line's.
data TextField { section: Text, column: Column }

fn TextField.wrong_text(self) -> Str {
  if @column == :title { " " } else { "9" }
}

fn TextField.label(self, entries: [Entry]) -> Text {
  at = entries.find_where(it => it.name == @section) else return "Name of the line"
  "{@column.label} of section {at + 1}"
}

fn TextField.accepted(self, entries: [Entry]) -> Text {
  line_table.cell(entries.first_where(it => it.name == @section) else return spur.name, @column)
}

fn TextField.is_named_by(self, warning: Str, entries: [Entry]) -> Bool {
  owner = if @section.is_empty() { "The line" } else { @section }
  warning.starts_with("{owner}'s {@column.label} was refused")
    and warning.contains(@accepted(entries))
}

fn fields_of(entries: [Entry]) -> List<TextField> {
  cells = entries.flat_map(
    entry => Column.all
      .filter(it => it != :turn and line_table.cell(entry, it) != "")
      .map(column => TextField { section: entry.name, column })
  )

  [TextField { section: "", column: :title }] + cells
}

type Slip = refuse | refuse_another | mend | give_up | reorder | replace_section | change_wagon

test "the editor and the sheet both have just the refusals that aren't mended or given up" {
  set_time_limit(3m)
  var dice = random.new(u64(each(0..2)))
  tab = open_editor()
  var entries = copy spur.entries, pending = List<TextField>()
  for count in 0..20 {
    (fields, at) = (fields_of(entries), dice.below(entries.size))
    step = if pending.size < 2 { Slip.refuse } else { Slip.all[dice.below(Slip.all.size)] }
    match step {
      :refuse | :refuse_another => {
        field = fields[dice.below(fields.size)]
        tab.type(field.label(entries), field.wrong_text())
        if not pending.has(field) { pending.push(field) }
      }
      :mend => {
        field = pending.remove(dice.below(pending.size))
        tab.type(field.label(entries), field.accepted(entries))
      }
      :give_up => tab.press_in(pending.remove(dice.below(pending.size)).label(entries), "escape")
      :reorder => {
        move_down(tab, 1, places: 2)
        entries = entries[1..].list() + [entries[0]]
      }
      :replace_section => {
        tab.click("Remove section {at + 1}")
        gone = entries.remove(at)
        pending.retain(it => it.section != gone.name)
        tab.click("Add a section")
        fill(tab, "Name of section 3", "S{count}")
        entries.push(Entry { ..own_line.stock_entry, name: "S{count}" })
      }
      :change_wagon => {
        slide(tab, "Deck height", 900)
        tab.click("Undo")
      }
    }

    warned = warnings_on_sheet(tab)
    expect warned.size == pending.size
    expect pending.all(field => warned.any(it => field.is_named_by(it, entries)))
    tab.click("Edit line")
    expect tab.count(css(".refused")) == pending.size
    for field in pending { expect tab.value(field.label(entries)) == field.wrong_text() }
  }

  expect table_of(tab) == line_table.write(entries)
}
