// A chart counts only the first time that it's answered.
import json
import test_tabs { css, open_tab }
import ./generator
import ./known_charts { evening_link, first_link }
import ./session { Saved, Session }
import ./storing { store_session, store_text, unread_text }
import ./trainee {
  answer, answer_nobody, erase_progress, has_empty_logbook, headline, is_just_for_practice, level,
  says_answered_before, score,
}
import ./verdict { Answer }

with test_tabs

test "a chart that was answered for practice doesn't count later, but one that was only opened does" {
  set_time_limit(120s)
  was_answered = each(true, false)
  tab = open_tab(evening_link)
  if was_answered { answer_nobody(tab) }
  tab.click("Back to the drill")
  expect has_empty_logbook(tab)
  answer(tab, "F5", "Vile Parle")
  tab.reload()
  tab.visit(evening_link)
  expect is_just_for_practice(tab) == was_answered
  answer(tab, "F10", "Mahim")
  expect headline(tab) == "Read correctly"
  if was_answered {
    expect level(tab, :spacing) == "Evening, 8 trains"
    expect score(tab) == "1 right out of 1"
  } else {
    expect tab.is_visible("Spacing: up to 11 trains")
  }
}

// What's stored after a slip on the first chart, and then 60 right answers on Flat lines.
fn after_sixty_more() -> Saved {
  var session = Session.restore(Saved {})
  session.record(session.recipe, :nobody)
  for seed in 0..60 {
    session.practise(:flat, seed)
    first = generator.generate(session.recipe).first_conflicts().first()
    session.record(session.recipe, first.map(it => Answer.held(it.train, it.station)) else :nobody)
  }

  session.saved()
}

test "a chart that has left the logbook doesn't count again, until Start over" {
  set_time_limit(120s)
  tab = open_tab("/")
  store_session(tab, after_sixty_more())
  tab.visit(first_link)
  expect is_just_for_practice(tab)
  answer(tab, "F5", "Vile Parle")
  expect level(tab, :spacing) == "Midday, 5 trains"
  expect score(tab) == "60 right out of 61"
  erase_progress(tab)
  tab.visit(first_link)
  answer(tab, "F5", "Vile Parle")
  expect score(tab) == "1 right out of 1"
}

test "a practice in another tab keeps this one's half-made answer, and uses up the chart here too" {
  (tab, other) = (open_tab("/"), open_tab(evening_link))
  tab.type("Station", "Mahim")
  answer_nobody(other)
  expect tab.value("Station") == "mahim"
  tab.visit(evening_link)
  expect says_answered_before(tab)
}

test "a practice is remembered even over progress that can't be read, whose text is kept" {
  tab = open_tab("/")
  store_text(tab, "spoiled")
  tab.visit(evening_link)
  expect tab.has_text(css("#desk"), "couldn't be read")
  answer_nobody(tab)
  tab.reload()
  expect says_answered_before(tab)
  expect unread_text(tab) == "spoiled"
}
