import json
import random
import test_tabs { BrowserTab, css, open_tab }
import ../fleet { Model }
import ../rules/examples { bore, coil, gate, mill_curve, spur, spur_table, tabbed, wide }
import ../rules/line_table { Column }
import ../rules/own_line { Bore, Entry, OwnLine, Profile, SideWall, Sides }
import ../steps { fill, in_chromium, open_own_line, own_link, paste_rows, reading, slide, table_of }

with test_tabs

fn open_spur() -> BrowserTab { open_own_line(spur, Model.standard.wagon(), "Edit line") }

fn move_down(tab: BrowserTab, number: Int, places: Int) {
  tab.focus("Name of section {number}")
  for key in ["shift+tab", "space"] { tab.press(key) }
  for _ in 0..places { tab.press("down") }
  tab.press("space")
}

fn quote(tab: BrowserTab) -> Text { tab.texts(css(".summary dd"))[0] }

test "each field changes its own figure" {
  tab = open_spur()
  for (label, text) in [
    ("Name", " Yard "), ("Radius", "61"), ("Axle limit", "14.2"), ("Left", "1403"),
    ("Left height", "104"), ("Right", "1405"), ("Right height", "106"), ("Roof", "3007"),
  ] {
    fill(tab, "{label} of section 2", text)
  }

  fill(tab, "Roof of section 1", "")
  fill(tab, "Arch of section 3", "1508")
  fill(tab, "Shoulder of section 3", "1009.0")
  expect tab.value("Shoulder of section 3") == "1009"
  expect table_of(tab).lines()[1..].join("\n") == tabbed([
    "Gate|straight||22.5|1700|4500|1650|4500|||",
    "Yard|left|61|14.2|1403|104|1405|106|3007||",
    "Bore|right|150|19.5||||||1508|1009",
  ])
}

test "a changed turn leaves the walls in place, and shares Undo with the bogies" {
  tab = open_spur()
  tab.type("Turn of section 2", "right")
  tab.click("Trial run")
  expect tab.texts(css(".signpost strong, .end-view strong")) == ["Mill Curve", "−36 mm", "167 mm"]
  slide(tab, "Bogie spacing", 12_000)
  tab.click("Edit line")
  tab.click("Undo")
  expect (reading(tab, "Bogie spacing"), tab.value("Turn of section 2")) == ("13.6 m", "right")
  expect tab.texts(css(".headline")) == ["1 of 3 sections excluded"]
  tab.click("Undo")
  expect tab.value("Turn of section 2") == "left"
    and table_of(tab) == spur_table
    and tab.is_disabled("Undo")
}

test "a section can gain or lose its curve, and change between walls and a tunnel" {
  tab = open_spur()
  tab.type("Turn of section 1", "left")
  tab.type("Turn of section 2", "straight")
  tab.type("Structure of section 2", "tunnel")
  tab.type("Structure of section 3", "walls")
  expect table_of(tab).lines()[1..].join("\n") == tabbed([
    "Gate|left|300|22.5|1700|4500|1650|4500|4200||",
    "Mill Curve|straight||21.0||||||2100|2750",
    "Bore|right|150|19.5|2000|4500|2000|4500|||",
  ])
}

test "trying another structure or turn, and going back, leaves the survey as it was" {
  tab = open_own_line(spur, Model.long.wagon(), "Edit line")
  fill(tab, "Roof of section 1", "3900")
  before = table_of(tab)
  for choice in ["tunnel", "walls"] { tab.type("Structure of section 1", choice) }
  for choice in ["straight", "right"] { tab.type("Turn of section 3", choice) }
  expect table_of(tab) == before
  tab.click("Offer sheet")
  reasons = tab.texts(css(".exclusions li"))
  expect reasons.size == 3
  expect (reasons[0], reasons[2])
    == ("Gate: it's 196 mm too tall.", "Bore: the middle needs 18 mm more; it's 27 mm too tall.")
}

test "a section's earlier figures move with it" {
  tab = open_spur()
  for number in 1..=2 { tab.type("Structure of section {number}", "tunnel") }
  expect table_of(tab).lines()[1..3].join("\n")
    == tabbed(["Gate|straight||22.5||||||2100|2750", "Mill Curve|left|100|21.0||||||2100|2750"])
  move_down(tab, 1, places: 2)
  for number in [3, 1] { tab.type("Structure of section {number}", "walls") }
  expect table_of(tab) == line_table.write([mill_curve, bore, gate])
}

test "left and right each keep their own radius, until a reload" {
  tab = open_spur()
  tab.type("Turn of section 2", "right")
  expect tab.value("Radius of section 2") == "100" and tab.is_visible("1 of 3 sections excluded")
  fill(tab, "Radius of section 2", "400")
  expect tab.is_visible("Cleared for the whole line")
  for (turn, radius) in [("left", "100"), ("right", "400"), ("left", "100")] {
    tab.type("Turn of section 2", turn)
    expect tab.value("Radius of section 2") == radius
  }

  tab.reload()
  tab.click("Edit line")
  tab.type("Turn of section 2", "right")
  expect tab.value("Radius of section 2") == "100" and tab.is_visible("1 of 3 sections excluded")
}

// All that a section has been, the latest last.
data Past { versions: List<Entry> }

fn Past.now(self) -> Entry { @versions.last() else panic("a section has been something") }

fn Past.turned(self, turn: Turn) -> Entry {
  if turn == :straight { return Entry { ..@now(), turn, radius: none } }
  curves = @versions.filter(it => it.turn != :straight)
  curve = curves.last_where(it => it.turn == turn) else curves.last()
  Entry { ..@now(), turn, radius: curve?.radius else 300 }
}

fn Past.rebuilt(self, is_tunnel: Bool) -> Entry {
  wall = SideWall { distance: 2_000, height: 4_500 }
  stock: Profile = if is_tunnel {
    :tunnel(Bore { arch: 2_100, shoulder: 2_750 })
  } else {
    :walls(Sides { left: wall, right: wall })
  }

  last = @versions.last_where(it => (it.profile is :tunnel(_)) == is_tunnel)
  Entry { ..@now(), profile: last?.profile else stock }
}

fn latest(sections: [Past]) -> List<Entry> { sections.map(it => it.now()) }

type Edit = turn | structure | radius | width | add | remove | move | look_away | paste | undo

const drawn_edits: List<Edit> = Edit.all.list() + [:turn, :turn, :turn, :structure, :structure]

test "a choice always has the figures that its section last had with it, or else stock ones" {
  set_time_limit(3m)
  var dice = random.new(u64(each(0..3)))
  pasted = spur.entries.map(it => Past { versions: [it] })
  tab = open_spur()
  var sections = copy pasted, undoable = List<List<Past>>()
  for count in 0..50 {
    (before, at) = (copy sections, dice.below(sections.size))
    (past, of) = (before[at], "of section {at + 1}")
    is_tunnel = past.now().profile is :tunnel(_)
    step = drawn_edits[dice.below(drawn_edits.size)]
    match step {
      :turn => {
        turn = Turn.all[dice.below(3)]
        tab.type("Turn {of}", turn.name)
        sections[at].versions.push(past.turned(turn))
      }
      :structure => {
        tab.type("Structure {of}", if is_tunnel { "walls" } else { "tunnel" })
        sections[at].versions.push(past.rebuilt(not is_tunnel))
      }
      :radius | :width => {
        column: Column = if step == :radius { :radius } else if is_tunnel { :arch } else { :left }
        entry = line_table.with_cell(past.now(), column, "{1_800 + count}") else continue
        fill(tab, "{column.label} {of}", "{1_800 + count}")
        sections[at].versions.push(entry)
      }
      :add => {
        if sections.size == 4 { continue }
        tab.click("Add a section")
        sections.push(Past { versions: [own_line.stock_entry] })
      }
      :remove => {
        if sections.size <= 2 { continue }
        tab.click("Remove section {at + 1}")
        _ = sections.remove(at)
      }
      :move => {
        if at == sections.size - 1 or past.now() == before[at + 1].now() { continue }
        move_down(tab, at + 1, places: 1)
        sections.swap(at, at + 1)
      }
      :look_away => for screen in ["Offer sheet", "Edit line"] { tab.click(screen) }
      :paste => {
        paste_rows(tab, spur_table)
        sections = copy pasted
      }
      :undo => {
        sections = undoable.pop() else continue
        tab.click("Undo")
      }
    }

    if step != :undo and latest(sections) != latest(before) { undoable.push(before) }
    kept = json.decode<OwnLine>(tab.stored(:session, "shown_own_line") else "")
    expect kept.entries == latest(sections)
  }

  expect table_of(tab) == line_table.write(latest(sections))
}

test "a refused field says what's allowed, and leaves nothing that was typed on the way" {
  tab = open_spur()
  for text in ["1", "18", "18.", "18.5"] { tab.type("Axle limit of section 3", text) }
  expect quote(tab) == "54.6 t" and tab.count(css(".refused")) == 0
  fill(tab, "Axle limit of section 3", "18.55")
  expect tab.texts(css(".refused")) == [
    "Axle limit must be from 14.0 to 25.0 t, in tenths, in plain digits. Until then, it stays 19.5.",
  ]
  expect tab.value("Axle limit of section 3") == "18.55" and quote(tab) == "58.6 t"
  expect table_of(tab) == spur_table
    and table_of(open_tab("/")) == spur_table
    and tab.is_disabled("Undo")

  fill(tab, "Axle limit of section 1", "19")
  expect quote(tab) == "56.6 t" and tab.count(css(".refused")) == 1
  tab.press_in("Axle limit of section 3", "escape")
  expect tab.value("Axle limit of section 3") == "19.5"
    and tab.count(css(".refused")) == 0
    and quote(tab) == "56.6 t"
}

const left_refused =
  "Left must be a whole number from 1400 to 5000 mm, in plain digits. Until then, it stays 1700."

fn warnings(tab: BrowserTab) -> List<Text> {
  tab.click("Offer sheet")
  tab.texts(css(".sheet .refusals li"))
}

test "a refused figure stays until it's mended, and the own line's sheet warns of it" {
  warning = "Gate's Left was refused, and 1700 mm was used instead."
  tab = open_spur()
  tab.type("Left of section 1", "1390")
  expect warnings(tab) == [warning]
  expect tab.texts(css(".standing")) == ["Cleared for the whole line"]
  tab.set_printing(true)
  expect tab.is_visible(warning)
  expect tab.bounding_box(css(".refusals")).y - tab.bounding_box(css(".standing")).y < 60.0
  tab.set_printing(false)
  tab.click("Alder Valley")
  expect tab.count(css(".refusals")) == 0

  tab.click("Edit line")
  expect tab.value("Left of section 1") == "1390" and tab.texts(css(".refused")) == [left_refused]
  tab.type("Left of section 1", "1400")
  expect warnings(tab) == [] and tab.count(css(".refusals")) == 0
  first_row = tab.texts(css(".sheet tbody tr:has(.section-name):first-child td"))
  expect (first_row[0], first_row[2]) == ("1. Gate", "0 mm") and first_row.has("Cleared")
}

test "the warning names shared sections, names and open sky, and is metric on a US sheet" {
  tab = open_spur()
  for (label, text) in [
    ("Name of section 1", "Bore"), ("Axle limit of section 3", "19.55"), ("Roof of section 2", "x"),
    ("Radius of section 2", "59"), ("Name of section 2", " "), ("Name of the line", " "),
  ] {
    fill(tab, label, text)
  }

  tab.click("Offer sheet")
  tab.click(each("Metric", "US"))
  expect warnings(tab) == [
    "The line's Name was refused, and “Own line” was used instead.",
    "Mill Curve's Name was refused, and “Mill Curve” was used instead.",
    "Mill Curve's Radius was refused, and 100 m was used instead.",
    "Mill Curve's Roof was refused, and open sky was used instead.",
    "Bore (section 3)'s Axle limit was refused, and 19.5 t was used instead.",
  ]
}

test "refused text goes and comes back with its field" {
  (field, choice, away, back) =
    each(("Roof", "Structure", "tunnel", "walls"), ("Radius", "Turn", "straight", "left"))
  tab = open_spur()
  fill(tab, "{field} of section 2", "9")
  tab.type("{choice} of section 2", away)
  expect tab.count(css(".refused")) == 0 and warnings(tab) == []
  tab.click("Edit line")
  tab.type("{choice} of section 2", back)
  expect tab.value("{field} of section 2") == "9" and warnings(tab).size == 1
}

test "refused text stays with its section until Undo changes the line" {
  warning = "Bore's Arch was refused, and 2100 mm was used instead."
  tab = open_spur()
  tab.type("Arch of section 3", "1499")
  tab.click("Three axles")
  tab.click("Undo")
  expect warnings(tab) == [warning]
  tab.click("Edit line")
  tab.click("Remove section 1")
  expect tab.value("Arch of section 2") == "1499" and warnings(tab) == [warning]
  tab.click("Undo")
  expect warnings(tab) == [] and table_of(tab) == spur_table
  expect tab.value("Arch of section 3") == "2100"
}

test "a line that a link brings has none of the refusals or earlier figures of the one before" {
  tab = in_chromium(open_spur())
  tab.type("Structure of section 1", "tunnel")
  fill(tab, "Axle limit of section 1", "9")
  tab.visit(own_link(wide, Model.long.wagon()))
  expect tab.is_enabled("Undo") and warnings(tab) == []
  tab.click("Edit line")
  tab.type("Structure of section 1", "walls")
  expect (tab.value("Axle limit of section 1"), tab.value("Left of section 1")) == ("25.0", "2000")
}

// A field that a test has typed something wrong in. `section` is its name, or "" for the line's.
data Mistake { section: Text, column: Column }

fn Mistake.text(self) -> Str {
  if @column == :title { " " } else { "9" }
}

fn Mistake.label(self, entries: [Entry]) -> Text {
  at = entries.find_where(it => it.name == @section) else return "Name of the line"
  "{@column.label} of section {at + 1}"
}

fn Mistake.accepted(self, entries: [Entry]) -> Text {
  line_table.cell(entries.first_where(it => it.name == @section) else return spur.name, @column)
}

fn Mistake.is_named_by(self, warning: Str, entries: [Entry]) -> Bool {
  owner = if @section.is_empty() { "The line" } else { @section }
  warning.starts_with("{owner}'s {@column.label} was refused")
    and warning.contains(@accepted(entries))
}

fn fields_of(entries: [Entry]) -> List<Mistake> {
  cells = entries.flat_map(
    entry => Column.all
      .filter(it => it != :turn and line_table.cell(entry, it) != "")
      .map(column => Mistake { section: entry.name, column })
  )

  [Mistake { section: "", column: :title }] + cells
}

type Slip = refuse | refuse_another | mend | give_up | reorder | replace_section | change_wagon

test "the editor and the sheet both have just the refusals that aren't mended or given up" {
  set_time_limit(3m)
  var dice = random.new(u64(each(0..2)))
  tab = open_spur()
  var entries = copy spur.entries, pending = List<Mistake>()
  for count in 0..20 {
    (fields, at) = (fields_of(entries), dice.below(entries.size))
    step = if pending.size < 2 { Slip.refuse } else { Slip.all[dice.below(Slip.all.size)] }
    match step {
      :refuse | :refuse_another => {
        field = fields[dice.below(fields.size)]
        tab.type(field.label(entries), field.text())
        if not pending.has(field) { pending.push(field) }
      }
      :mend => {
        field = pending.remove(dice.below(pending.size))
        tab.type(field.label(entries), field.accepted(entries))
      }
      :give_up => tab.press_in(pending.remove(dice.below(pending.size)).label(entries), "escape")
      :reorder => {
        move_down(tab, 1, places: 2)
        entries = entries[1..].list() + [entries[0]]
      }
      :replace_section => {
        tab.click("Remove section {at + 1}")
        gone = entries.remove(at)
        pending.retain(it => it.section != gone.name)
        tab.click("Add a section")
        fill(tab, "Name of section 3", "S{count}")
        entries.push(Entry { ..own_line.stock_entry, name: "S{count}" })
      }
      :change_wagon => {
        slide(tab, "Deck height", 900)
        tab.click("Undo")
      }
    }

    warned = warnings(tab)
    expect warned.size == pending.size
    expect pending.all(field => warned.any(it => field.is_named_by(it, entries)))
    tab.click("Edit line")
    expect tab.count(css(".refused")) == pending.size
    for field in pending { expect tab.value(field.label(entries)) == field.text() }
  }

  expect table_of(tab) == line_table.write(entries)
}

test "typing in a field is one step to undo, and is saved before the field is left" {
  tab = open_spur()
  for text in ["1", "12", "120", "1200"] { tab.type("Radius of section 2", text) }
  expect tab.is_enabled("Undo") and table_of(open_tab("/")).contains("\t1200\t")
  tab.click("Undo")
  expect tab.value("Radius of section 2") == "100" and tab.is_disabled("Undo")
  tab.click("Redo")
  expect tab.value("Radius of section 2") == "1200"
}

test "accepted text shows as it was typed, until the field or the screen is left" {
  field = "Axle limit of section 3"
  tab = open_spur()
  tab.type(field, "18.")
  tab.fire_event("Three axles", "click")  // This leaves the focus in the field, as a touch may.
  expect tab.value(field) == "18."
  for screen in ["Fleet", "Edit line"] { tab.fire_event(screen, "click") }
  expect tab.value(field) == "18.0"
}

test "a paste clears a refused field, even if it leaves that figure as it was" {
  tab = open_spur()
  fill(tab, "Radius of section 2", "59")
  paste_rows(tab, spur_table)
  expect tab.value("Radius of section 2") == "100" and tab.count(css(".refused")) == 0
}

test "the line can be renamed, but not to nothing" {
  tab = open_spur()
  fill(tab, "Name of the line", " Mill spur ")
  fill(tab, "Name of the line", " ")
  expect tab.texts(css(".refused")) == [
    "Name must be 1 to 40 characters, with no tab or line break. Until then, it stays Mill spur.",
  ]
  tab.click("Offer sheet")
  expect tab.texts(css(".top-bar [aria-pressed=true], .sheet h2"))
    == ["Mill spur", "Lease offer for Mill spur"]
}

fn names(tab: BrowserTab) -> List<Text> { line_table.read(table_of(tab)).map(it => Text(it.name)) }

test "a section that's added can be made just like another" {
  tab = open_spur()
  tab.click("Add a section")
  expect tab.is_focused("Name of section 4")
  for (label, text) in [
    ("Name", "Bore"), ("Turn", "right"), ("Radius", "150"), ("Axle limit", "19.0"),
    ("Structure", "tunnel"), ("Arch", "2100"), ("Shoulder", "2700"),
  ] {
    fill(tab, "{label} of section 4", text)
  }

  expect table_of(tab) == tabbed([spur_table, "Bore|right|150|19.0||||||2100|2700"])
  expect quote(tab) == "56.6 t" and tab.texts(css(".headline")) == ["1 of 4 sections excluded"]
}

test "a line's only section can't be removed" {
  tab = open_spur()
  fill(tab, "Radius of section 3", "59")
  tab.click("Remove section 2")
  expect tab.is_focused("Remove section 2") and tab.value("Radius of section 2") == "59"
  expect names(tab) == ["Gate", "Bore"]
  tab.click("Remove section 2")
  expect tab.is_focused("Add a section") and tab.is_disabled("Remove section 1")
  for _ in 0..2 { tab.click("Undo") }
  expect table_of(tab) == spur_table and tab.count(css(".refused")) == 0
}

test "sections are put in order by the keyboard, in one step to undo" {
  tab = open_spur()
  tab.focus("Name of section 1")
  for key in ["shift+tab", "space", "down", "down", "space"] { tab.press(key) }
  tab.press("tab")
  expect tab.is_focused("Name of section 3") and names(tab) == ["Mill Curve", "Bore", "Gate"]
  tab.press("ctrl+z")
  expect table_of(tab) == spur_table and tab.is_disabled("Undo")
}

test "a section can be moved on a phone, by tapping its handle and then its new place" {
  tab = open_spur()
  tab.resize(360, 740)
  tab.tap(css(".entries > li:nth-child(3) button:not(.entry *)"))
  tab.tap(css(".entries > li:nth-child(2) .entry > strong"))
  expect names(tab) == ["Gate", "Bore", "Mill Curve"]
}

test "the longest line takes no more sections, and fits a phone on every screen" {
  set_time_limit(2m)
  tab = open_own_line(coil, Model.long.wagon(), "Edit line")
  tab.resize(360, 740)
  expect tab.is_disabled("Add a section")
  for box in tab.bounding_boxes(css(".editor :is(input, select, button)")) {
    expect box.x >= 0.0 and box.x + box.width <= 348.0 and box.width >= 24.0
  }

  for screen in ["Trial run", "Loading", "Fleet", "Offer sheet", "Edit line"] {
    tab.click(screen)
    expect not tab.overflows_horizontally(css("html"))
  }
}
