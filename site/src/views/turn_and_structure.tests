// Choosing a section's Turn or Structure, and the figures that come back with a choice.
import json
import random
import test_tabs { css }
import ../fleet { Model }
import ../rules/examples { bore, gate, mill_curve, spur, spur_table, tabbed }
import ../rules/line_table { Column }
import ../rules/own_line { Bore, EnteredStructure, Entry, OwnLine, SideWall, Sides, Turn }
import ../steps { fill, open_own_line, paste_rows, reading, slide, table_of }
import ./editor_steps { move_down, open_editor }

with test_tabs

test "a changed turn leaves the walls in place, and shares Undo with the bogies" {
  tab = open_editor()
  tab.type("Turn of section 2", "right")
  tab.click("Trial run")
  expect tab.texts(css(".signpost strong, .end-view strong")) == ["Mill Curve", "−36 mm", "167 mm"]
  slide(tab, "Bogie spacing", 12_000)
  tab.click("Edit line")
  tab.click("Undo")
  expect (reading(tab, "Bogie spacing"), tab.value("Turn of section 2")) == ("13.6 m", "right")
  expect tab.texts(css(".headline")) == ["1 of 3 sections excluded"]
  tab.click("Undo")
  expect tab.value("Turn of section 2") == "left"
    and table_of(tab) == spur_table
    and tab.is_disabled("Undo")
}

test "a section can gain or lose its curve, and change between walls and a tunnel" {
  tab = open_editor()
  tab.type("Turn of section 1", "left")
  tab.type("Turn of section 2", "straight")
  tab.type("Structure of section 2", "tunnel")
  tab.type("Structure of section 3", "walls")
  expect table_of(tab).lines()[1..].join("\n") == tabbed([
    "Gate|left|300|22.5|1700|4500|1650|4500|4200||",
    "Mill Curve|straight||21.0||||||2100|2750",
    "Bore|right|150|19.5|2000|4500|2000|4500|||",
  ])
}

test "trying another structure or turn, and going back, leaves the survey as it was" {
  tab = open_own_line(spur, Model.long.wagon(), "Edit line")
  fill(tab, "Roof of section 1", "3900")
  before = table_of(tab)
  for choice in ["tunnel", "walls"] { tab.type("Structure of section 1", choice) }
  for choice in ["straight", "right"] { tab.type("Turn of section 3", choice) }
  expect table_of(tab) == before
  tab.click("Offer sheet")
  reasons = tab.texts(css(".exclusions li"))
  expect reasons.size == 3
  expect (reasons[0], reasons[2])
    == ("Gate: it's 196 mm too tall.", "Bore: the middle needs 18 mm more; it's 27 mm too tall.")
}

test "a section's earlier figures move with it" {
  tab = open_editor()
  for number in 1..=2 { tab.type("Structure of section {number}", "tunnel") }
  expect table_of(tab).lines()[1..3].join("\n")
    == tabbed(["Gate|straight||22.5||||||2100|2750", "Mill Curve|left|100|21.0||||||2100|2750"])
  move_down(tab, 1, places: 2)
  for number in [3, 1] { tab.type("Structure of section {number}", "walls") }
  expect table_of(tab) == line_table.write([mill_curve, bore, gate])
}

test "left and right each keep their own radius, until a reload" {
  tab = open_editor()
  tab.type("Turn of section 2", "right")
  expect tab.value("Radius of section 2") == "100" and tab.is_visible("1 of 3 sections excluded")
  fill(tab, "Radius of section 2", "400")
  expect tab.is_visible("Cleared for the whole line")
  for (turn, radius) in [("left", "100"), ("right", "400"), ("left", "100")] {
    tab.type("Turn of section 2", turn)
    expect tab.value("Radius of section 2") == radius
  }

  tab.reload()
  tab.click("Edit line")
  tab.type("Turn of section 2", "right")
  expect tab.value("Radius of section 2") == "100" and tab.is_visible("1 of 3 sections excluded")
}

// All that a section has been, the latest last.
data Past { versions: List<Entry> }

fn Past.now(self) -> Entry { @versions.last() else panic("a section has been something") }

fn Past.turned(self, turn: Turn) -> Entry {
  if turn == :straight { return Entry { ..@now(), turn, radius: none } }
  curves = @versions.filter(it => it.turn != :straight)
  curve = curves.last_where(it => it.turn == turn) else curves.last()
  Entry { ..@now(), turn, radius: curve?.radius else 300 }
}

fn Past.rebuilt(self, is_tunnel: Bool) -> Entry {
  wall = SideWall { distance: 2_000, height: 4_500 }
  stock: EnteredStructure = if is_tunnel {
    :tunnel(Bore { arch: 2_100, shoulder: 2_750 })
  } else {
    :walls(Sides { left: wall, right: wall })
  }

  last = @versions.last_where(it => (it.structure is :tunnel(_)) == is_tunnel)
  Entry { ..@now(), structure: last?.structure else stock }
}

fn latest(sections: [Past]) -> List<Entry> { sections.map(it => it.now()) }

type Edit = turn | structure | radius | width | add | remove | move | look_away | paste | undo

const drawn_edits: List<Edit> = Edit.all.list() + [:turn, :turn, :turn, :structure, :structure]

test "a choice always has the figures that its section last had with it, or else stock ones" {
  set_time_limit(3m)
  var dice = random.new(u64(each(0..3)))
  pasted = spur.entries.map(it => Past { versions: [it] })
  tab = open_editor()
  var sections = copy pasted, undoable = List<List<Past>>()
  for count in 0..50 {
    (before, at) = (copy sections, dice.below(sections.size))
    (past, of) = (before[at], "of section {at + 1}")
    is_tunnel = past.now().structure is :tunnel(_)
    step = drawn_edits[dice.below(drawn_edits.size)]
    match step {
      :turn => {
        turn = Turn.all[dice.below(3)]
        tab.type("Turn {of}", turn.name)
        sections[at].versions.push(past.turned(turn))
      }
      :structure => {
        tab.type("Structure {of}", if is_tunnel { "walls" } else { "tunnel" })
        sections[at].versions.push(past.rebuilt(not is_tunnel))
      }
      :radius | :width => {
        column: Column = if step == :radius { :radius } else if is_tunnel { :arch } else { :left }
        entry = line_table.with_cell(past.now(), column, "{1_800 + count}") else continue
        fill(tab, "{column.label} {of}", "{1_800 + count}")
        sections[at].versions.push(entry)
      }
      :add => {
        if sections.size == 4 { continue }
        tab.click("Add a section")
        sections.push(Past { versions: [own_line.stock_entry] })
      }
      :remove => {
        if sections.size <= 2 { continue }
        tab.click("Remove section {at + 1}")
        _ = sections.remove(at)
      }
      :move => {
        if at == sections.size - 1 or past.now() == before[at + 1].now() { continue }
        move_down(tab, at + 1, places: 1)
        sections.swap(at, at + 1)
      }
      :look_away => for screen in ["Offer sheet", "Edit line"] { tab.click(screen) }
      :paste => {
        paste_rows(tab, spur_table)
        sections = copy pasted
      }
      :undo => {
        sections = undoable.pop() else continue
        tab.click("Undo")
      }
    }

    if step != :undo and latest(sections) != latest(before) { undoable.push(before) }
    kept = json.decode<OwnLine>(tab.stored(:session, "shown_own_line") else "")
    expect kept.entries == latest(sections)
  }

  expect table_of(tab) == line_table.write(latest(sections))
}
