// Steps that several files' tests of the own line's editor take.
import test_tabs { BrowserTab, css }
import ../fleet { Model }
import ../rules/examples { spur }
import ../steps { open_own_line }

// It has the Standard 60 on the spur, and nothing to undo.
pub fn open_editor() -> BrowserTab { open_own_line(spur, Model.standard.wagon(), "Edit line") }

pub fn move_down(tab: BrowserTab, number: Int, places: Int) {
  tab.focus("Name of section {number}")
  for key in ["shift+tab", "space"] { tab.press(key) }
  for _ in 0..places { tab.press("down") }
  tab.press("space")
}

pub fn quote(tab: BrowserTab) -> Text { tab.texts(css(".summary dd"))[0] }
