import test_tabs { css, open_tab }
import ./generator { Recipe }
import ./known_charts { crossover_tie_link, farther_on_link, nobody_held_link, siding_link }
import ./storing { open_chart }
import ./trainee { answer, answer_nobody, captions, headline, is_just_for_practice, situation }

with test_tabs

// The gap is 3. F2 leaves Santacruz at 9 in place of 3, and Bandra at 12. At 11, S6 is due at
// Santacruz and S4 is due out of the siding at Bandra. S4 gets out at 15, so it ends 4 late. S6
// gets in at 12, and so reaches Bandra at 18, exactly the gap behind S4.
const tied = Recipe { trap: :opposite, crowding: :evening, seed: 2 }

test "either answer to a tie is accepted" {
  tab = open_chart(tied)
  (train, station) = each(("S4", "Bandra"), ("S6", "Santacruz"))
  answer(tab, train, station)
  expect headline(tab) == "Read correctly" and tab.is_visible("S4 at Bandra, or S6 at Santacruz")
  expect tab.texts(css(".mark text")) == ["S4 held 16:11", "S6 held 16:11"]
}

test "so is either answer to a tie that comes from the crossover" {
  tab = open_tab(crossover_tie_link)
  (train, station) = each(("S4", "Khar Road"), ("F6", "Bandra"))
  expect is_just_for_practice(tab)
  answer(tab, train, station)
  expect headline(tab) == "Read correctly"
  expect captions(tab) == ["{train} at {station}", "S4 at Khar Road, or F6 at Bandra"]
  expect tab.has_text(css(".reason"), "S4 is due at Khar Road at 05:21")
  expect tab.has_text(css(".reason"), "F6 is due at Bandra at 05:21")
  expect tab.texts(css(".spread")) == ["In all, the delay touches S4 (+1 min) and F6 (+3 min)."]
}

test "a busy chart asks who else is touched, and marks that too" {
  tab = open_chart(tied)
  tab.click("Also S6")
  answer(tab, "S4", "Bandra")
  expect tab.texts(css(".spread")) == ["In all, the delay touches S4 (+4 min) and S6 (+1 min)."]
  expect tab.texts(css(".foresight")) == ["You foresaw exactly that."]
}

test "a wrong guess at the others is pointed out, and doesn't spoil a right answer" {
  tab = open_chart(tied)
  tab.click("Also S6")
  tab.click("Also S3")
  tab.click("Also S6")
  answer(tab, "S4", "Bandra")
  expect headline(tab) == "Read correctly"
  expect tab.texts(css(".foresight")) == ["You missed S6. It doesn't reach S3."]
}

test "a train that keeps its booked turn in the siding is among those that are touched" {
  tab = open_tab(siding_link)
  tab.click("Also F10")
  answer(tab, "S8", "Santacruz")
  expect headline(tab) == "Read correctly"
  expect tab.texts(css(".spread"))
    == ["In all, the delay touches S6 (+9 min), S8 (+9 min) and F10 (+8 min)."]
  expect tab.texts(css(".foresight")) == ["You missed S6."]
}

test "a thin chart doesn't ask" {
  tab = open_tab("/")
  expect tab.count(css(".others")) == 0
  answer(tab, "F5", "Vile Parle")
  expect tab.count(css(".foresight")) == 0 and tab.count(css(".spread")) == 1
}

test "a delay that's absorbed is answered with nobody, however many lines it crosses" {
  tab = open_chart(Recipe { trap: :opposite, crowding: :evening, seed: 9 })
  answer_nobody(tab)
  expect headline(tab) == "Read correctly" and tab.count(css(".mark, .knock-on, .spread")) == 0
  expect tab.is_visible(
    "Nobody is held. Every train behind F3 stays at least 4 minutes clear of it."
  )
}

test "on a mixed Flat lines chart, the first hold may be farther on than the delay" {
  tab = open_tab(farther_on_link)
  expect situation(tab) == "S3 is kept at Mahim for 5 extra minutes, until 12:20"
  answer(tab, "F5", "Vile Parle")
  expect headline(tab) == "Read correctly" and tab.is_visible("Flat lines: up to 8 trains")
  expect tab.is_visible("F5 is due at Vile Parle at 12:33, 1 minute after S3 leaves.")

  other = open_tab(farther_on_link, browser: "another newcomer")
  answer(other, "F5", "Mahim")
  expect headline(other) == "The late train left room there"
  expect other.is_visible("Another like this next")
}

test "on another, nobody is held" {
  tab = open_tab(nobody_held_link)
  expect situation(tab).starts_with("F4 is kept at Mahim for 7 extra minutes")
  answer_nobody(tab)
  expect headline(tab) == "Read correctly"
}

// An arrow key chooses each train that it passes. S4 is from the siding, and misses Santacruz.
test "arrowing down the list of trains keeps the station and the others that were chosen" {
  tab = open_chart(tied)
  tab.type("Station", "Santacruz")
  tab.click("Also S4")
  for train in ["F1", "S3", "S5", "S7", "S9", "S4"] { tab.type("Train", train) }
  expect tab.value("Station") == "" and tab.is_disabled("Run the trains")
  expect tab.count(css("[aria-pressed=true]")) == 0
  tab.type("Train", "S6")
  expect tab.value("Station") == "santacruz" and tab.texts(css("[aria-pressed=true]")) == ["S4"]
  tab.click("Run the trains")
  expect headline(tab) == "Read correctly"
  expect tab.texts(css(".foresight")) == ["You foresaw exactly that."]
}
