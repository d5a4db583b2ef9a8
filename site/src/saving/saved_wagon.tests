import json
import random
import test_tabs { BrowserTab, open_blank_tab, open_tab }
import ../format
import ../rules/examples { spur_table }
import ../rules/wagon { Wagon }
import ../steps {
  chosen_line, first_wagon, fixed_link_holding, paste_rows, reading, readings, slide,
}
import ../written_proposals { box_at, broken, link_refused, sound, written }

with test_tabs

const apology = "The wagon that was saved in this browser can't be read, so it isn't shown."

fn open_saved(text: Str) -> BrowserTab {
  tab = open_blank_tab()
  tab.store(:local, "proposal", text)
  tab.visit("/")
  tab
}

test "a new tab opens on the line that was last chosen" {
  open_tab("/").click("Greyfell Pass")
  expect chosen_line(open_tab("/")) == ["Greyfell Pass"]
}

test "two tabs can try different wagons, and the last change is the one that's kept" {
  (first, second) = (open_tab("/"), open_tab("/"))
  slide(first, "Deck height", 980)
  slide(second, "Deck height", 1_200)
  expect reading(first, "Deck height") == "980 mm"
  expect reading(open_tab("/"), "Deck height") == "1,200 mm"
}

test "the page works when nothing can be saved" {
  tab = open_tab("/")
  tab.set_storage_full(true)
  tab.click("Use best spacing")
  expect tab.is_visible("Cleared for the whole line")
}

test "reading someone's offer leaves your own wagon saved" {
  mine = open_tab("/")
  slide(mine, "Deck height", 980)
  mine.close()
  open_tab(fixed_link_holding(written())).close()
  expect reading(open_tab("/"), "Deck height") == "980 mm"
}

test "a tab that changes nothing doesn't save its older wagon over a newer one" {
  (older, newer) = (open_tab("/"), open_tab("/"))
  slide(newer, "Deck height", 980)
  newer.close()
  older.press("ctrl+z")
  expect reading(open_tab("/"), "Deck height") == "980 mm"
}

test "editing the line doesn't save a tab's older wagon over a newer one" {
  (older, newer) = (open_tab("/"), open_tab("/"))
  slide(newer, "Deck height", 980)
  paste_rows(older, spur_table)
  older.click("Undo")
  expect reading(open_tab("/"), "Deck height") == "980 mm"
}

test "a refused link leaves the saved wagon alone" {
  (text, expected) = sound[2]
  tab = open_saved(text)
  tab.visit(fixed_link_holding(written(height: 1_155)))
  expect tab.is_visible(link_refused) and readings(tab) == expected
  tab.reload()
  expect not tab.is_visible(link_refused) and readings(tab) == expected
  expect readings(open_tab("/")) == expected
}

test "a saved wagon that breaks a rule isn't used, and the page says so" {
  set_time_limit(2m)
  for text in broken {
    tab = open_saved(text)
    expect tab.is_visible(apology)
    expect readings(tab) == first_wagon and chosen_line(tab) == ["Alder Valley"]
    tab.close()
  }
}

test "a saved wagon that keeps the rules opens just as it's written" {
  for (text, expected) in sound {
    tab = open_saved(text)
    expect not tab.is_visible(apology)
    expect readings(tab) == expected and chosen_line(tab) == ["Saltmarsh Docks"]
    tab.close()
  }
}

test "a first visit has no saved wagon to apologize for" {
  expect not open_tab("/").is_visible(apology)
}

test "a change is saved over a wagon that couldn't be used" {
  tab = open_saved(written(containers: box_at(1)))
  slide(tab, "Deck height", 980)
  for it in [tab, open_tab("/")] {
    it.reload()
    expect readings(it) == "24.6 m, 980 mm, 20.4 m, 26.0 t, 26.0 t" and not it.is_visible(apology)
  }
}

type Step =
  | open
  | follow_link
  | reload
  | set_height
  | choose_line
  | choose_same_bogies
  | undo
  | redo

fn readings_of(wagon: Wagon) -> Text {
  frame = wagon.frame
  sizes = [
    format.meters(frame.length),
    format.millimeters(frame.height),
    format.meters(frame.spacing),
  ]
  (sizes.list() + wagon.containers.map(it => format.load(it.weight))).join(", ")
}

// Three tabs take turns at random. `kept` is the wagon that a new tab should open with.
test "each tab keeps its own wagon, and only changing a wagon replaces the saved one" {
  set_time_limit(2m)
  var dice = random.new(u64(each(0..3)))
  var tabs = List.filled_by(3, _ => open_tab("/")), kept = Text(first_wagon)
  for turn in 0..32 {
    (which, step) = (dice.below(tabs.size), Step.all[dice.below(Step.all.size)])
    tab = tabs[which]
    (shown, line) = (readings(tab), chosen_line(tab))
    match step {
      :open => {
        tab.close()
        tabs[which] = open_tab("/")
        expect readings(tabs[which]) == kept
      }
      :follow_link => tab.visit(fixed_link_holding(written(length: 18_000 + turn * 100)))
      :reload => {
        tab.reload()
        expect (readings(tab), chosen_line(tab)) == (shown, line)
      }
      :set_height => slide(tab, "Deck height", 800 + turn * 10)
      :choose_line => tab.click(Line.all[dice.below(Line.all.size)].route(lines.unedited).name)
      :choose_same_bogies => tab.click("Two axles")
      :undo => tab.press("ctrl+z")
      :redo => tab.press("ctrl+shift+z")
    }

    if step is :set_height | :undo | :redo and readings(tab) != shown { kept = readings(tab) }
    if tabs[which].stored(:local, "proposal") is some(saved) {
      expect readings_of(json.decode<Proposal>(saved).wagon) == kept
    }
  }

  expect readings(open_tab("/")) == kept
}
