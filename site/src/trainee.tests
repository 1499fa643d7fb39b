// What a trainee does and reads, for the page tests to share.
import test_tabs { BrowserTab, css, open_tab, wait }
import ./exercise { Exercise }
import ./link
import ./storing { stored_session }
import ./verdict { Misreading }

pub fn answer(tab: BrowserTab, train: Str, station: Str) {
  tab.type("Train", train)
  tab.type("Station", station)
  tab.click("Run the trains")
}

// The chart that this tab is asking, made again from the code in its address, or else from the
// recipe that's stored for the desk.
pub fn asked_chart(tab: BrowserTab) -> Exercise {
  address = tab.address()
  linked = link.read(address.cut_text("#chart=").1 else "")
  exercise = Exercise(linked else stored_session(tab).recipe)
  (incident, late) = (exercise.incident, exercise.late_name())
  expect situation(tab)
    .starts_with("{late} is kept at {incident.booked_stop().station.title} for {incident.minutes} ")
  exercise
}

pub fn answer_rightly(tab: BrowserTab) {
  exercise = asked_chart(tab)
  match exercise.incident.first_conflicts().last() {
    some(first) => answer(tab, exercise.name(first.train), first.station.title)
    none => answer_nobody(tab)
  }
}

pub fn answer_nobody(tab: BrowserTab) {
  tab.click("Nobody is held")
  tab.click("Run the trains")
}

pub fn move_on(tab: BrowserTab) {
  wait(500ms)
  tab.click("Next chart")
}

// Presses Start over, and says yes.
pub fn erase_progress(tab: BrowserTab) {
  tab.click("Start over")
  tab.click("Erase")
}

// Misreads the first chart, gets the second right, and leaves the third unanswered.
pub fn after_two_charts() -> BrowserTab {
  tab = open_tab("/")
  answer(tab, "F5", "Andheri")
  move_on(tab)
  answer_rightly(tab)
  move_on(tab)
  tab
}

// The heading over the chart. The logbook repeats a verdict, so seeing its words isn't enough.
pub fn headline(tab: BrowserTab) -> Text { tab.texts(css("#desk h2")).join("") }

// The first sentence of the question, which says who is delayed, where and for how long.
pub fn situation(tab: BrowserTab) -> Text { tab.texts(css(".situation")).join("").cut('.').0 }

pub fn is_just_for_practice(tab: BrowserTab) -> Bool { tab.is_visible("Just for practice") }

pub fn says_answered_before(tab: BrowserTab) -> Bool {
  tab.has_text(css("#desk"), "You've answered this chart before.")
}

// What's under each strip, which after an answer is that answer and then the truth.
pub fn captions(tab: BrowserTab) -> List<Text> { tab.texts(css("figcaption")) }

// The level on each skill's card, in the order of `Misreading.all`.
pub fn levels(tab: BrowserTab) -> List<Text> { tab.texts(css(".skills .level")) }

pub fn level(tab: BrowserTab, skill: Misreading) -> Text { levels(tab)[Int(skill)] }

pub fn score(tab: BrowserTab) -> Text { tab.texts(css(".score")).join("") }

// The verdict in each row of the logbook.
pub fn results(tab: BrowserTab) -> List<Text> { tab.texts(css(".logbook .result")) }

pub fn has_empty_logbook(tab: BrowserTab) -> Bool { tab.has_text(css(".logbook"), "are kept here") }
