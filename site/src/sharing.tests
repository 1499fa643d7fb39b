import test_tabs { BrowserTab, css, open_tab }
import ./generator { Crowding, Recipe }
import ./known_charts { first_link, older_flat_link }
import ./storing { store_chart }
import ./trainee {
  answer, answer_nobody, has_empty_logbook, is_just_for_practice, levels, move_on, situation,
}
import ./verdict { Misreading }

with test_tabs

fn copy_link(tab: BrowserTab) -> Text {
  tab.set_clipboard("")
  tab.click("Copy link")
  tab.copied() else ""
}

test "a chart has one link, before its answer, after it and in a replay" {
  tab = open_tab("/")
  expect not tab.is_visible("Link copied")
  before = copy_link(tab)
  expect tab.is_visible("Link copied") and tab.count(css(".by-hand")) == 0
  expect before.starts_with("http") and before.ends_with(first_link)
  expect not before.contains("spacing") and tab.address() == "/"
  answer(tab, "F5", "Andheri")
  expect copy_link(tab) == before
  move_on(tab)
  expect copy_link(tab) != before
  tab.click("Replay chart 1")
  expect copy_link(tab) == before
}

test "a link keeps the page's query, and replaces its fragment" {
  expect copy_link(open_tab("/?class=7#logbook")).ends_with("/?class=7#chart=20-34204")
}

// The trains, the delay and the clock.
fn chart_in(tab: BrowserTab) -> (Text, Text, List<Text>) {
  (tab.name_of(css(".chart")), situation(tab), tab.texts(css(".chart .time")))
}

test "a copied link asks a stranger the same chart, at every level of every skill" {
  set_time_limit(120s)
  (sender, stranger) = (open_tab("/"), open_tab("/", browser: "stranger"))
  trap = Misreading.all[each(0..4)]
  seeds = [0, 999_999_999, Int.max_value(), Int.min_value()]
  for index, crowding in Crowding.all {
    store_chart(sender, Recipe { trap, crowding, seed: seeds[(index + Int(trap)) % 4] })
    sent = chart_in(sender)
    answer_nobody(sender)
    stranger.visit("/#{copy_link(sender).cut('#').1 else ""}")
    expect chart_in(stranger) == sent and stranger.is_disabled("Run the trains")
    expect is_just_for_practice(stranger) == (crowding != :midday)
    expect levels(stranger) == List.filled(4, "Midday, 5 trains")
    expect has_empty_logbook(stranger)
  }
}

test "a Flat lines chart that's dealt now has a link of its own, and an older one keeps its chart" {
  set_time_limit(120s)
  (sender, stranger) = (open_tab("/"), open_tab("/", browser: "stranger"))
  sender.click("Practise Flat lines")
  stranger.visit("/#{copy_link(sender).cut('#').1 else ""}")
  expect chart_in(stranger) == chart_in(sender) and not is_just_for_practice(stranger)
  stranger.visit(older_flat_link)
  expect situation(stranger) == "S2 is kept at Vile Parle for 3 extra minutes, until 12:10"
  answer(stranger, "S4", "Vile Parle")
  expect stranger.is_visible("Flat lines: up to 8 trains")
}
