// Links that are open in several tabs at once.
import test_tabs { BrowserTab, css, open_tab }
import ./trainee { answer, headline, situation }

with test_tabs

const label = "Just for practice"

test "each tab keeps its own link's chart, which counts if it's at the level when it's answered" {
  set_time_limit(120s)
  first = open_tab("/#chart=15-84444")
  first.type("Train", "F7")
  first.type("Station", "Bandra")
  (second, third) = (open_tab("/#chart=7-83337"), open_tab("/#chart=19-97550"))
  tabs = [first, second, third]
  expect tabs.map(tab => situation(tab).cut_text(" for ").0 + tab.address()) == [
    "F5 is kept at Mahim/#chart=15-84444",
    "S2 is kept at Vile Parle/#chart=7-83337",
    "S1 is kept at Vile Parle/#chart=19-97550",
  ]
  expect not tabs.any(tab => tab.is_visible(label))

  first.click("Run the trains")
  expect first.is_visible("Parallel tracks: up to 8 trains")
  answer(second, "S4", "Vile Parle")
  expect second.is_visible("Flat lines: up to 8 trains")
  expect second.texts(css(".score")) == ["2 right out of 2"]
  expect third.is_visible(label)
  answer(third, "F7", "Vile Parle")
  expect headline(third) == "Read correctly" and third.count(css(".logbook .result")) == 2
}
