// Progress that another version of the page saved.
import json
import test_tabs { css, open_tab }
import ./known_charts { crossing_link }
import ./progress { Progress }
import ./saved { first_recipe }
import ./session { Session }
import ./storing { open_stored, store_session }
import ./trainee {
  answer_nobody, answer_rightly, asked_chart, captions, headline, is_just_for_practice, level,
  levels, move_on, results, score,
}
import ./verdict { Verdict }

with test_tabs

// The page saved this when it had three skills, after a misreading and then ten right answers.
const three_skills: Str = embed "three_skills.json"

test "progress from before the fourth skill opens with that at midday, and its rows still replay" {
  set_time_limit(120s)
  tab = open_stored(three_skills)
  expect tab.count(css(".alert, .passed")) == 0 and headline(tab) == "Read correctly"
  expect levels(tab) == ["Mastered", "Mastered", "Mastered", "Midday, 5 trains"]
  for number in 1..=11 {
    tab.click("Replay chart {number}")
    expect tab.is_visible("Replaying chart {number}")
    expect headline(tab) == if number == 1 { "Spacing forgotten" } else { "Read correctly" }
  }
}

test "from there, passing takes right answers on parallel tracks at 5, 8 and 11 trains" {
  set_time_limit(120s)
  tab = open_stored(three_skills)
  for trains in [5, 8, 11] {
    move_on(tab)
    expect tab.count(css(".chart .train")) == trains and tab.count(css(".passed")) == 0
    expect tab.count(css("figure line.rail")) == 4
    answer_rightly(tab)
  }

  expect tab.is_visible("Parallel tracks: mastered") and tab.count(css(".passed")) == 1
}

// The page saved this when it put a missed crossover down to a flat line.
const blamed_on_flat: Str = embed "blamed_on_flat.json"

test "an answer that was saved as a misreading stays answered, replays, and gets no second try" {
  set_time_limit(120s)
  tab = open_stored(blamed_on_flat)
  expect headline(tab) == "A conflict was overlooked"
  expect score(tab) == "0 right out of 1"
  expect level(tab, :flat) == "Dawn, 3 trains"
  move_on(tab)
  tab.click("Replay chart 1")
  expect tab.is_visible("Replaying chart 1")
  expect captions(tab) == ["Nobody is held", "F7 at Vile Parle"]
  tab.visit(crossing_link)
  expect is_just_for_practice(tab)
}

test "the drill goes on from it as from a slip, and its row and the level stay as they were" {
  set_time_limit(120s)
  tab = open_stored(blamed_on_flat)
  move_on(tab)
  recipe = asked_chart(tab).recipe
  expect (recipe.trap, recipe.crowding.trains) == (:parallel, 5)
  expect tab.count(css(".practising")) == 0 and results(tab) == ["Flat line read as movement"]
  tab.click("Replay chart 1")
  expect headline(tab) == "A conflict was overlooked" and level(tab, :flat) == "Dawn, 3 trains"
}

test "a saved answer that doesn't fit its chart isn't replayed, and a new chart is asked" {
  tab = open_tab("/")
  stale = Attempt { number: 1, recipe: first_recipe, answer: :held(9, :mahim), verdict: :right }

  store_session(tab, Saved { attempt: stale, answer_count: 1, logbook: [stale] })

  tab.reload()
  tab.click("Replay chart 1")
  expect tab.is_visible(
    "That chart was saved by another version of the page, and can't be replayed."
  )
  expect not tab.has_text(css(".situation"), "S3 is kept at Bandra")
  answer_nobody(tab)
  expect results(tab).size == 2
}

// This once asked the chart of 8 trains again, and a right answer to that mastered the skill.
test "when a saved answer no longer fits, the chart in its place is at the trainee's level" {
  recipe = Recipe { trap: :spacing, crowding: :evening, seed: 1 }
  stale = Attempt { number: 1, recipe, answer: :held(20, :mahim), verdict: :right }
  saved = Saved { progress: Progress { spacing: 3 }, recipe, attempt: stale }
  var session = Session.restore(saved)
  expect session.attempt is none and session.recipe == Recipe { ..recipe, crowding: :crush }
  session.record(recipe, :nobody)
  expect session.attempt is none
}

test "a saved verdict that its chart doesn't give is dropped, and one that it does is kept" {
  for (outcome, is_kept) in [(Verdict.right, false), (Verdict.misread(:spacing), true)] {
    attempt = Attempt {
      number: 1,
      recipe: first_recipe,
      answer: :held(2, :andheri),
      verdict: outcome,
    }

    expect (Session.restore(Saved { attempt }).attempt == attempt) == is_kept
  }
}

test "a session from the first version of the page is read, and is saved with just the new fields added" {
  recipe = `{"trap":"spacing","crowding":"midday","seed":20}`
  attempt = `{"number":1,"recipe":`
    + recipe
    + `,"answer":{"held":[2,"andheri"]},"others":[3],`
    + `"verdict":{"misread":"spacing"}}`
  text = `{"progress":{"flat":1,"opposite":1,"spacing":0},"recipe":`
    + recipe
    + `,"is_trap_named":false,"attempt":`
    + attempt
    + `,"answered":1,"right":0,"logbook":[`
    + attempt
    + "]}"
  session = Session.restore(json.decode<Saved>(text))
  expect session.attempt?.verdict == :misread(:spacing) and session.progress.spacing == 0
  expect json.encode(session.saved())
    == text
      .replace(`"spacing":0`, `"spacing":0,"parallel":1`)
      .replace("}]}", `}],"seen":[` + recipe + "]}")
      .replace(`"seed":20`, `"seed":20,"is_mixed":false`)
}
