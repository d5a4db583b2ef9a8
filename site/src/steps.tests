// Steps that several files' page tests take.
import test_tabs { BrowserTab }

pub fn slide(tab: BrowserTab, label: Str, value: Int) {
  tab.type(label, "{value}")
  tab.press("tab")
}

pub fn reading(tab: BrowserTab, label: Str) -> Text {
  tab.attribute(label, "aria-valuetext") else panic("that isn't a slider")
}
