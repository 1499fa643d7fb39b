// What a trainee does and reads, for the page tests to share.
import json
import test_tabs { BrowserTab, css, open_blank_tab, wait }
import ./exercise { Exercise }
import ./generator { Recipe }
import ./progress { Progress }
import ./session { Saved }
import ./verdict { Misreading }

pub fn answer(tab: BrowserTab, train: Str, station: Str) {
  tab.type("Train", train)
  tab.type("Station", station)
  tab.click("Run the trains")
}

// Points at a minute and a station's row on the first chart, on a wide screen.
pub fn point_at(tab: BrowserTab, minute: F64, row: F64) {
  tab.point_at(css(".chart"), 104.0 + 18.9 * minute, 46.0 + 52.0 * row)
}

pub fn click_at(tab: BrowserTab, minute: F64, row: F64) {
  point_at(tab, minute, row)
  tab.pointer_down()
  tab.pointer_up()
}

// The chart on the desk, made again from the recipe that the page has saved.
pub fn on_desk(tab: BrowserTab) -> Exercise {
  saved = json.try_decode<Saved>(tab.stored(:local, "session") else "") else Saved {}
  Exercise(saved.recipe)
}

pub fn answer_rightly(tab: BrowserTab) {
  exercise = on_desk(tab)
  match exercise.incident.first_conflicts().last() {
    some(first) => answer(tab, exercise.name(first.train), first.station.title)
    none => answer_nobody(tab)
  }
}

pub fn answer_nobody(tab: BrowserTab) {
  tab.click("Nobody is held")
  tab.click("Run the trains")
}

// Opens the page with this chart on the desk.
pub fn open_chart(recipe: Recipe, width: Int = 1280) -> BrowserTab {
  tab = open_blank_tab()
  tab.resize(width, 800)
  put_on_desk(tab, recipe)
  tab.visit("/")
  tab
}

// This puts every skill at the chart's level. An open page hears of it as it would of another tab.
pub fn put_on_desk(tab: BrowserTab, recipe: Recipe) {
  rung = Int(recipe.crowding)
  progress = Progress { flat: rung, opposite: rung, spacing: rung, parallel: rung }
  tab.store(:local, "session", json.encode(Saved { progress, recipe }))
}

pub fn move_on(tab: BrowserTab) {
  wait(500ms)
  tab.click("Next chart")
}

// Presses Start over, and says yes.
pub fn erase_progress(tab: BrowserTab) {
  tab.click("Start over")
  tab.click("Erase")
}

// The heading over the chart. The logbook repeats a verdict, so seeing its words isn't enough.
pub fn headline(tab: BrowserTab) -> Text { tab.texts(css("#desk h2")).join("") }

// The first sentence of the question, which says who is delayed, where and for how long.
pub fn situation(tab: BrowserTab) -> Text { tab.texts(css(".situation")).join("").cut('.').0 }

pub fn is_just_for_practice(tab: BrowserTab) -> Bool { tab.is_visible("Just for practice") }

pub fn says_answered_before(tab: BrowserTab) -> Bool {
  tab.has_text(css("#desk"), "You've answered this chart before.")
}

// What's under each strip, which after an answer is that answer and then the truth.
pub fn captions(tab: BrowserTab) -> List<Text> { tab.texts(css("figcaption")) }

// The level on each skill's card, in the order of `Misreading.all`.
pub fn levels(tab: BrowserTab) -> List<Text> { tab.texts(css(".skills .level")) }

pub fn level(tab: BrowserTab, skill: Misreading) -> Text { levels(tab)[Int(skill)] }

pub fn score(tab: BrowserTab) -> Text { tab.texts(css(".score")).join("") }

// The verdict in each row of the logbook.
pub fn results(tab: BrowserTab) -> List<Text> { tab.texts(css(".logbook .result")) }

pub fn has_empty_logbook(tab: BrowserTab) -> Bool { tab.has_text(css(".logbook"), "are kept here") }
