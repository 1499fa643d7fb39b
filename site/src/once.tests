// A chart counts only the first time that it's answered.
import json
import test_tabs { BrowserTab, css, open_tab }
import ./generator
import ./session { Saved, Session }
import ./trainee { answer, answer_nobody, headline }
import ./verdict { Answer }

with test_tabs

const evening_link = "/#chart=5-35458"
const first_link = "/#chart=20-34204"
const label = "Just for practice"

fn spacing_level(tab: BrowserTab) -> Text { tab.texts(css(".skills .level"))[2] }

test "a chart that was answered for practice doesn't count later, but one that was only opened does" {
  set_time_limit(120s)
  was_answered = each(true, false)
  tab = open_tab(evening_link)
  if was_answered { answer_nobody(tab) }
  tab.click("Back to the drill")
  expect tab.has_text(css(".logbook"), "are kept here")
  answer(tab, "F5", "Vile Parle")
  tab.reload()
  tab.visit(evening_link)
  expect tab.is_visible(label) == was_answered
  answer(tab, "F10", "Mahim")
  expect headline(tab) == "Read correctly"
  if was_answered {
    expect spacing_level(tab) == "Evening, 8 trains"
    expect tab.texts(css(".score")) == ["1 right out of 1"]
  } else {
    expect tab.is_visible("Spacing: up to 11 trains")
  }
}

// What's stored after a slip on the first chart, and then 60 right answers on Flat lines.
fn after_sixty_more() -> Text {
  var session = Session.restore(Saved {})
  session.record(session.recipe, :nobody)
  for seed in 0..60 {
    session.practise(:flat, seed)
    first = generator.generate(session.recipe).first_conflicts().first()
    session.record(session.recipe, first.map(it => Answer.held(it.train, it.station)) else :nobody)
  }

  json.encode(session.saved())
}

test "a chart that has left the logbook doesn't count again, until Start over" {
  set_time_limit(120s)
  tab = open_tab("/")
  tab.store(:local, "session", after_sixty_more())
  tab.visit(first_link)
  expect tab.is_visible(label)
  answer(tab, "F5", "Vile Parle")
  expect spacing_level(tab) == "Midday, 5 trains"
  expect tab.texts(css(".score")) == ["60 right out of 61"]
  tab.click("Start over")
  tab.click("Erase")
  tab.visit(first_link)
  answer(tab, "F5", "Vile Parle")
  expect tab.texts(css(".score")) == ["1 right out of 1"]
}

test "a practice in another tab keeps this one's half-made answer, and uses up the chart here too" {
  (tab, other) = (open_tab("/"), open_tab(evening_link))
  tab.type("Station", "Mahim")
  answer_nobody(other)
  expect tab.value("Station") == "mahim"
  tab.visit(evening_link)
  expect tab.has_text(css("#desk"), "You've answered this chart before.")
}

test "a practice is remembered even over progress that can't be read, whose text is kept" {
  tab = open_tab("/")
  tab.store(:local, "session", "spoiled")
  tab.visit(evening_link)
  expect tab.has_text(css("#desk"), "couldn't be read")
  answer_nobody(tab)
  tab.reload()
  expect tab.has_text(css("#desk"), "You've answered this chart before.")
  expect tab.stored(:local, "session.unread") == "spoiled"
}
