// A chart counts only the first time that it's answered.
import test_tabs { open_tab }
import ./known_charts { evening_link, first_delay, first_link }
import ./samples { right_answer }
import ./saved { Saved }
import ./session { Session }
import ./storing { store_session, stored_text }
import ./trainee {
  answer, answer_nobody, erase_progress, has_empty_logbook, headline, is_just_for_practice, level,
  move_on, says_answered_before, score, situation,
}

with test_tabs

// A slip leaves the chart at the trainee's level, and shows them the truth.
test "a chart that has been answered is just for practice, even at the trainee's level" {
  set_time_limit(120s)
  tab = open_tab("/")
  answer(tab, "F1", "Mahim")
  if each(false, true) { move_on(tab) }
  (own, stored) = (headline(tab), stored_text(tab))
  again = open_tab(first_link)
  expect situation(again) == first_delay and is_just_for_practice(again)
  expect says_answered_before(again)
  answer(again, "F5", "Vile Parle")
  expect headline(again) == "Read correctly" and stored_text(again) == stored
  again.click("Back to the drill")
  expect headline(again) == own and again.address() == "/"
}

test "a chart answered just for practice doesn't count later, but one that was only opened does" {
  set_time_limit(120s)
  was_answered = each(true, false)
  tab = open_tab(evening_link)
  if was_answered { answer_nobody(tab) }
  tab.click("Back to the drill")
  expect has_empty_logbook(tab)
  answer(tab, "F5", "Vile Parle")
  tab.reload()
  tab.visit(evening_link)
  expect is_just_for_practice(tab) == was_answered
  answer(tab, "F10", "Mahim")
  expect headline(tab) == "Read correctly"
  if was_answered {
    expect level(tab, :spacing) == "Evening, 8 trains"
    expect score(tab) == "1 right out of 1"
  } else {
    expect tab.is_visible("Spacing: up to 11 trains")
  }
}

// What's stored after a slip on the first chart, and then 60 right answers on Flat lines.
fn after_sixty_more() -> Saved {
  var session = Session.restore(Saved {})
  session.record(session.recipe, :nobody)
  for seed in 0..60 {
    session.practise(:flat, seed)
    session.record(session.recipe, right_answer(session.recipe))
  }

  session.saved()
}

test "a chart that has left the logbook doesn't count again, until Start over" {
  set_time_limit(120s)
  tab = open_tab("/")
  store_session(tab, after_sixty_more())
  tab.visit(first_link)
  expect is_just_for_practice(tab)
  answer(tab, "F5", "Vile Parle")
  expect level(tab, :spacing) == "Midday, 5 trains"
  expect score(tab) == "60 right out of 61"
  erase_progress(tab)
  tab.visit(first_link)
  answer(tab, "F5", "Vile Parle")
  expect score(tab) == "1 right out of 1"
}
