import test_tabs { BrowserTab, css, open_tab }
import ./trainee { answer, move_on }

with test_tabs

fn copy_link(tab: BrowserTab) -> Text {
  tab.set_clipboard("")
  tab.click("Copy link")
  tab.copied() else ""
}

test "a chart has one link, before its answer, after it and in a replay" {
  tab = open_tab("/")
  expect not tab.is_visible("Link copied")
  before = copy_link(tab)
  expect tab.is_visible("Link copied") and tab.count(css(".by-hand")) == 0
  expect before.starts_with("http") and before.ends_with("/#chart=20-34204")
  expect not before.contains("spacing") and tab.address() == "/"
  answer(tab, "F5", "Andheri")
  expect copy_link(tab) == before
  move_on(tab)
  expect copy_link(tab) != before
  tab.click("Replay chart 1")
  expect copy_link(tab) == before
}

test "a link keeps the page's query, and replaces its fragment" {
  expect copy_link(open_tab("/?class=7#logbook")).ends_with("/?class=7#chart=20-34204")
}
