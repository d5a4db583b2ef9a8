import test_tabs { open_tab }

type RefusingCopier {}

RefusingCopier is Copier {
  fn write(self, _text: Str) -> Copier.write { :refused }
}

const copies = [
  ("Offer sheet", "Copy link", "The link to this offer is copied.", "link"),
  ("Edit line", "Copy as table", "The sections are copied.", "table"),
]

test "the page says what it has copied" with test_tabs {
  (screen, button, success, _) = each(copies)
  tab = open_tab("/")
  tab.click(screen)
  tab.click(button)
  expect tab.is_visible(success) and not tab.screen().contains("wouldn't copy")
}

test "a browser that refuses the clipboard isn't said to have copied"
    with test_tabs, Copier = RefusingCopier {} {
  (screen, button, _, what) = each(copies)
  tab = open_tab("/")
  tab.click(screen)
  tab.click(button)
  expect tab.is_visible("This browser wouldn't copy the {what}.")
  expect not tab.screen().contains("copied")
}
