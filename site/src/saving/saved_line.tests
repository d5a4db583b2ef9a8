// Only keeping, undoing or redoing an edit can replace the own line that a new tab opens with.
import json
import random
import test_tabs { BrowserTab, TabStorageArea, css, open_blank_tab, open_tab }
import ../fleet { Model }
import ../lines
import ../rules/examples { spur, spur_table, theirs, wide }
import ../rules/line_table
import ../rules/own_line { OwnLine }
import ../steps {
  fill, first_wagon, in_chromium, open_own_line, open_with_spur, own_link, paste_rows, reading,
  readings, slide, table_of,
}

with test_tabs

const wide_link = own_link(wide, Model.long.wagon())
const their_link = own_link(theirs, Model.pony.wagon())
const their_table = line_table.write(theirs.entries)
const axle_limit = "Axle limit of section 1"

fn table_in_new_tab() -> Text {
  tab = open_tab("/")
  rows = table_of(tab)
  tab.close()
  rows
}

test "the sheet and the fleet are for the own line that's saved" {
  tab = open_own_line(spur, Model.standard.wagon(), "Offer sheet")
  expect tab.texts(css(".standing, .payload p")) == [
    "Cleared for the whole line",
    "58.6 t",
    "The lowest on the line, set by Bore, and rounded down.",
    "The 57.0 t on board leaves 1.6 t to spare, if it's added in proportion.",
  ]
  expect tab.texts(css(".ranges li"))[0] == "A may weigh 2.2 t to 19.8 t."
  tab.click("Fleet")
  expect tab.is_visible("3 of 6 wagons in stock can run all of Own line")
  expect tab.texts(css(".fleet li:not(:has(.fails)) h3")) == ["Pony 40", "Low 45", "Standard 60"]
}

test "a saved line that breaks a limit isn't used, and the page says so" {
  (area, key) = each((TabStorageArea.local, "own_line"), (TabStorageArea.session, "shown_own_line"))
  tab = open_blank_tab()
  tab.store(area, key, json.encode(spur).replace("1750", "1399"))
  tab.visit("/")
  tab.click("Own line")
  expect tab.is_visible("The line that was saved in this browser can't be read, so it isn't shown.")
  expect tab.count(css(".section-strip li")) == 8
}

test "each tab keeps its own line, and a new one has the line that was last edited" {
  (editing, other) = (open_tab("/"), open_tab("/"))
  paste_rows(editing, spur_table)
  other.click("Own line")
  slide(other, "Deck height", 980)
  other.click("Undo")
  for tab in [editing, other] { tab.reload() }
  expect table_of(editing) == spur_table
    and table_of(other) == line_table.write(lines.unedited.entries)
  expect table_of(open_tab("/")) == spur_table
}

test "a tab keeps the sender's line, and a new tab still has your own" {
  open_with_spur().close()
  tab = open_tab(their_link)
  expect tab.is_visible("Lease offer for Their 100% #1 & more")
  slide(tab, "Deck height", 980)
  tab.reload()
  expect table_of(tab) == their_table and reading(tab, "Deck height") == "980 mm"
  expect table_of(open_tab("/")) == spur_table
}

test "undoing and redoing a link leaves the line that was last edited" {
  open_with_spur().close()
  tab = open_tab(their_link)
  tab.click("Undo")
  expect table_of(tab) == spur_table and readings(tab) == first_wagon and tab.is_disabled("Undo")
  tab.click("Redo")
  expect table_of(tab) == their_table and table_of(open_tab("/")) == spur_table
}

test "editing the sender's line saves it, and undoing past the link saves your own again" {
  open_with_spur().close()
  tab = open_tab(their_link)
  tab.click("Edit line")
  fill(tab, "Name of section 1", "Postern")
  expect table_of(open_tab("/")) == their_table.replace("Wicket", "Postern")
  for _ in 0..2 { tab.click("Undo") }
  expect table_of(open_tab("/")) == spur_table
}

test "typing that's refused or given up leaves the line that another tab saved" {
  tab = open_tab(each("/", wide_link))
  open_with_spur().close()
  tab.click("Edit line")
  tab.type(axle_limit, "21.55")
  expect table_in_new_tab() == spur_table
  tab.press("escape")
  expect table_in_new_tab() == spur_table
  tab.type(axle_limit, "21")
  tab.press("escape")
  expect table_in_new_tab() == spur_table
}

test "undoing and redoing a link leaves the line that another tab saved" {
  set_time_limit(2m)
  tab = in_chromium(open_tab("/"))
  tab.click("Edit line")
  tab.click("Copy Saltmarsh Docks")
  copied = table_of(tab)
  open_with_spur().close()
  tab.visit(wide_link)
  tab.click("Undo")
  expect table_of(tab) == copied and table_in_new_tab() == spur_table
  tab.click("Redo")
  expect table_of(tab) == line_table.write(wide.entries) and table_in_new_tab() == spur_table
}

test "an edit to a link's line replaces the saved one, until it and the link are undone" {
  open_with_spur().close()
  tab = open_tab(wide_link)
  tab.click("Edit line")
  fill(tab, axle_limit, "21")
  later = open_tab("/")
  expect table_of(later) == line_table.write(wide.entries).replace("25.0", "21.0")
  expect later.texts(css(".summary dd"))[0] == "61.2 t"
  for _ in 0..2 { tab.click("Undo") }
  expect table_in_new_tab() == spur_table
}

test "whenever another tab saves a line, it's the saved one once a link and its edit are undone" {
  set_time_limit(2m)
  moment = each(0..=3)
  tab = in_chromium(open_tab("/"))
  tab.click("Edit line")
  tab.click("Copy Saltmarsh Docks")
  if moment == 0 { open_with_spur().close() }
  tab.visit(wide_link)
  if moment == 1 { open_with_spur().close() }
  tab.click("Edit line")
  fill(tab, axle_limit, "21")
  if moment == 2 { open_with_spur().close() }
  tab.click("Undo")
  expect saved_own(tab) == wide
  if moment == 3 { open_with_spur().close() }
  tab.click("Undo")
  expect saved_own(tab) == spur and shown_own(tab).entries[0].name == "Customs Gate"
}

fn saved_own(tab: BrowserTab) -> OwnLine {
  json.decode<OwnLine>(tab.stored(:local, "own_line") else return lines.unedited)
}

fn shown_own(tab: BrowserTab) -> OwnLine {
  json.decode<OwnLine>(tab.stored(:session, "shown_own_line") else panic("a tab keeps its line"))
}

type Ending = tab_key | enter | other_screen | escape | refused | refused_then_escape | typed_back

// The other tab saves nothing new, or another line, or the very one that's typed here on the way.
test "typing replaces the saved line just when it's kept, whatever another tab has saved" {
  set_time_limit(3m)
  ending = each(Ending.all)
  (others, is_meanwhile) = each(("25", false), ("19", false), ("21", false), ("21", true))
  tab = open_own_line(wide, Model.pony.wagon(), "Edit line")
  other = open_tab("/")
  other.click("Edit line")
  if is_meanwhile { tab.type(axle_limit, "20") }
  fill(other, axle_limit, others)
  before = shown_own(other)

  tab.type(axle_limit, "21.5")
  match ending {
    :tab_key => tab.press("tab")
    :enter => tab.press("enter")
    :other_screen => tab.click("Fleet")
    :escape => tab.press("escape")
    :refused => fill(tab, axle_limit, "21.55")
    :refused_then_escape => {
      tab.type(axle_limit, "21.55")
      tab.press("escape")
    }
    :typed_back => fill(tab, axle_limit, "25")
  }

  if ending is :tab_key | :enter | :other_screen {
    expect saved_own(tab) == shown_own(tab) and saved_own(tab).entries[0].axle_tenths == 215
  } else {
    expect saved_own(tab) == before and shown_own(tab) == wide
  }
}

// A step that a tab can undo. A link has the number that its edits are marked with.
type Done = edit_of_line | change_of_wagon | link(Int)

data Player { tab: BrowserTab, done: List<Done> = [], undone: List<Done> = [] }

fn Player.take_step(edit self, step: Done) {
  @done.push(step)
  @undone.clear()
}

// The line that an edit saved, and the link that the edited line came in, if any.
data Save { own: OwnLine, link: Done? = none }

fn Player.save(self) -> Save {
  Save { own: shown_own(@tab), link: @done.last_where(it => it is :link(_)) }
}

type Move = keep_edit | give_up | change_wagon | open_link | undo | redo

const drawn_moves: List<Move> = Move.all.list() + [:open_link, :undo, :undo, :undo]

// `saves` has what each kept, undone or redone edit saved. Undoing a link adds nothing to it, and
// can only take off the latest saves if they were all of that link's line.
test "the saved line is the last that an edit saved, however two tabs undo their links" {
  set_time_limit(3m)
  var dice = random.new(u64(each(0..3)))
  open_with_spur().close()
  var players = List.filled_by(2, _ => Player { tab: in_chromium(open_tab("/")) })
  var saves = [Save { own: spur }].list()
  for turn in 0..50 {
    edit player = players[if dice.below(4) == 0 { 1 } else { 0 }]
    tab = copy player.tab
    match drawn_moves[dice.below(drawn_moves.size)] {
      :keep_edit => {
        tab.click("Edit line")
        fill(tab, "Name of section 1", "{turn}")
        player.take_step(:edit_of_line)
        saves.push(player.save())
      }
      :give_up => {
        tab.click("Edit line")
        tab.type(axle_limit, "18")
        tab.press("escape")
      }
      :change_wagon => {
        tab.click(css("[aria-label='Axles in each bogie'] [aria-pressed=false]"))
        player.take_step(:change_of_wagon)
      }
      :open_link => {
        tab.visit(own_link(OwnLine { ..wide, name: "Sent {turn}" }, Model.long.wagon()))
        player.take_step(:link(turn))
      }
      :undo => {
        if tab.is_disabled("Undo") { continue }
        tab.click("Undo")
        step = player.done.pop() else panic("there was a step to undo")
        if step == :edit_of_line { saves.push(player.save()) }
        while saves.last()?.link == step { _ = saves.pop() }
        player.undone.push(step)
      }
      :redo => {
        step = player.undone.pop() else continue
        tab.click("Redo")
        player.done.push(if step is :link(_) { :link(turn) } else { step })
        if step == :edit_of_line { saves.push(player.save()) }
      }
    }

    expect saved_own(tab) == saves.last()?.own
  }
}

test "with the storage full, a paste still works and can be undone, and the page says it's unsaved" {
  verdict = css(".headline, .summary dd")
  tab = open_tab("/")
  tab.set_storage_full(true)
  tab.click("Use best spacing")
  paste_rows(tab, spur_table)
  expect tab.is_visible("The line now has the 3 sections that you pasted.")
  expect tab.is_visible("Your changes couldn't be saved on this device.")
  expect tab.texts(verdict)[..2] == ["1 of 3 sections excluded", "55.2 t"]
  tab.click("Undo")
  expect tab.texts(verdict)[..2] == ["Cleared for the whole line", "57.2 t"]
  expect table_of(tab) == line_table.write(lines.unedited.entries)
}
