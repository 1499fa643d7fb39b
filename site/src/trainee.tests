// What a trainee does, for the page tests to share.
//
// The first chart is always this one. The gap is 3, and S3 leaves Bandra at 18 in place of 14.
//
//               Dadar  Matunga  Mahim  Bandra  Khar   Santacruz  Vile Parle  Andheri
//     F1        2      3        4      5-6     7      8          9           10
//     S3, late  5      7-8      10-11  13-18   20-21  23-24      26-27       29
//     F5        21     22       23     24-25   26     27         28          29
//     F7        27     28       29     30-31   32     33         34          35
//     S2        30     27-28    24-25  21-22   18-19  15-16      12-13       10
import json
import test_tabs { BrowserTab, css, open_blank_tab, wait }
import ./exercise { Exercise }
import ./generator { Recipe }
import ./progress { Progress }
import ./session { Saved }

pub fn answer(tab: BrowserTab, train: Str, station: Str) {
  tab.type("Train", train)
  tab.type("Station", station)
  tab.click("Run the trains")
}

// Points at a minute and a station's row on the first chart, on a wide screen.
pub fn point_at(tab: BrowserTab, minute: F64, row: F64) {
  tab.point_at(css(".chart"), 104.0 + 18.9 * minute, 46.0 + 52.0 * row)
}

pub fn click_at(tab: BrowserTab, minute: F64, row: F64) {
  point_at(tab, minute, row)
  tab.pointer_down()
  tab.pointer_up()
}

// The chart on the desk, made again from the recipe that the page has saved.
pub fn on_desk(tab: BrowserTab) -> Exercise {
  saved = json.try_decode<Saved>(tab.stored(:local, "session") else "") else Saved {}
  Exercise(saved.recipe)
}

pub fn answer_rightly(tab: BrowserTab) {
  exercise = on_desk(tab)
  match exercise.incident.first_conflicts().last() {
    some(first) => answer(tab, exercise.name(first.train), first.station.title)
    none => answer_nobody(tab)
  }
}

pub fn answer_nobody(tab: BrowserTab) {
  tab.click("Nobody is held")
  tab.click("Run the trains")
}

// Opens the page with this chart on the desk.
pub fn open_chart(recipe: Recipe, width: Int = 1280) -> BrowserTab {
  tab = open_blank_tab()
  tab.resize(width, 800)
  put_on_desk(tab, recipe)
  tab.visit("/")
  tab
}

// This puts every skill at the chart's level. An open page hears of it as it would of another tab.
pub fn put_on_desk(tab: BrowserTab, recipe: Recipe) {
  rung = Int(recipe.crowding)
  progress = Progress { flat: rung, opposite: rung, spacing: rung, parallel: rung }
  tab.store(:local, "session", json.encode(Saved { progress, recipe }))
}

pub fn move_on(tab: BrowserTab) {
  wait(500ms)
  tab.click("Next chart")
}

// The heading over the chart. The logbook repeats a verdict, so seeing its words isn't enough.
pub fn headline(tab: BrowserTab) -> Text { tab.texts(css("#desk h2")).join("") }

// The first sentence of the question, which says who is delayed, where and for how long.
pub fn situation(tab: BrowserTab) -> Text { tab.texts(css(".situation")).join("").cut('.').0 }
