import test_tabs { BrowserTab, css, open_tab }
import ./four_tracks
import ./generator { Recipe }
import ./incident { Incident }
import ./progress { Progress }
import ./saved { Saved }
import ./storing { open_chart, store_session }
import ./trainee { answer, answer_nobody, answer_rightly, asked_chart, headline, levels, move_on }

with test_tabs

fn lit_lamps(tab: BrowserTab) -> List<Int> {
  Misreading.all.map(skill => tab.count(css(".lamps [data-skill={skill.name}] .lit")))
}

test "a misreading thins the next chart, which is named for it and shades the gap" {
  tab = open_tab("/")
  expect lit_lamps(tab) == [1, 1, 1, 1] and tab.count(css(".practising")) == 0
  answer(tab, "S2", "Khar Road")
  expect tab.is_visible("Opposite tracks next, with 3 trains") and lit_lamps(tab) == [1, 0, 1, 1]
  move_on(tab)
  expect tab.has_text(css(".practising"), "Opposite tracks")
  expect tab.count(css(".chart .train")) == 3 and tab.count(css(".gap-band")) == 1
}

test "a right answer crowds that skill's charts" {
  tab = open_tab("/")
  answer(tab, "F5", "Vile Parle")
  expect tab.is_visible("Spacing: up to 8 trains") and lit_lamps(tab) == [1, 1, 2, 1]
  expect levels(tab)
    == ["Midday, 5 trains", "Midday, 5 trains", "Evening, 8 trains", "Midday, 5 trains"]
  tab.click("Practise Spacing")
  expect tab.count(css(".chart .train")) == 8 and tab.is_focused(css("#prompt"))
}

test "a right answer at dawn moves its skill up one step, to midday, and no other" {
  tab = open_chart(Recipe { trap: :opposite, crowding: :dawn, seed: 5 })
  answer_nobody(tab)
  expect headline(tab) == "Read correctly"
  expect levels(tab) == ["Dawn, 3 trains", "Midday, 5 trains", "Dawn, 3 trains", "Dawn, 3 trains"]
}

test "Practise deals each skill's own level, whatever the others' are" {
  set_time_limit(120s)
  tab = open_tab("/")
  for (progress, trains) in [
    (Progress { flat: 0, opposite: 2, spacing: 4, parallel: 1 }, [3, 8, 11, 5]),
    (Progress { flat: 2, opposite: 3, spacing: 1, parallel: 0 }, [8, 11, 5, 3]),
    (Progress { flat: 3, opposite: 1, spacing: 0, parallel: 2 }, [11, 5, 3, 8]),
  ] {
    store_session(tab, Saved { progress })
    for index, skill in ["Flat lines", "Opposite tracks", "Spacing", "Parallel tracks"] {
      tab.click("Practise {skill}")
      expect tab.texts(css(".practising")) == ["Practising: {skill}"]
      expect tab.count(css(".chart .train")) == trains[index]
    }
  }
}

test "a slip leaves the levels alone" {
  tab = open_tab("/")
  answer(tab, "F1", "Mahim")
  expect tab.is_visible("Another like this next") and lit_lamps(tab) == [1, 1, 1, 1]
}

fn holds_on_the_flat(incident: Incident) -> Bool {
  incident.first_conflicts().any(first => verdict.is_on_the_flat(incident, first))
}

test "pressing Practise drops a half-made answer, and its charts catch its misreading" {
  tab = open_tab("/")
  tab.type("Train", "F7")
  tab.click("Practise Flat lines")
  expect tab.value("Train") == ""
  while not holds_on_the_flat(asked_chart(tab).incident) { tab.click("Practise Flat lines") }
  answer_nobody(tab)
  expect headline(tab) == "Flat line read as movement" and tab.count(css(".imagined")) == 1
}

test "twelve right answers pass the drill, and the last four charts leave the late line undrawn" {
  set_time_limit(120s)
  tab = open_tab("/")
  for trains in [5, 5, 5, 5, 8, 8, 8, 8, 11, 11, 11, 11] {
    expect tab.count(css(".chart .train")) == trains and tab.count(css(".passed")) == 0
    before = tab.attribute(css(".late-line polyline:last-child"), "points")
    answer_rightly(tab)
    expect (tab.attribute(css(".late-line polyline:last-child"), "points") != before)
      == (trains == 11)
    move_on(tab)
  }

  expect tab.has_text(css(".passed"), "all four skills, with 12 of 12 charts right")
  expect levels(tab) == ["Mastered", "Mastered", "Mastered", "Mastered"]
}

test "naming the decoy at 8 trains thins Parallel tracks, and no other skill" {
  tab = open_chart(Recipe { trap: :parallel, crowding: :evening, seed: 0 })
  exercise = asked_chart(tab)
  decoy = four_tracks.decoys(exercise.incident)[0]
  answer(tab, exercise.name(decoy.train), decoy.station.title)
  expect tab.is_visible("Parallel tracks next, with 5 trains") and lit_lamps(tab) == [2, 2, 2, 1]
  move_on(tab)
  expect tab.texts(css(".practising")) == ["Practising: Parallel tracks"]
}

test "the guide opens and closes, and leaves the answer as it was" {
  tab = open_tab("/")
  tab.type("Train", "F7")
  tab.click("How to read it")
  expect tab.is_visible("How to read a train graph")
  tab.click("Got it")
  expect not tab.is_visible("How to read a train graph") and tab.value("Train") == "3"
}
