import test_tabs { BrowserTab, css, open_tab }
import ./storing { store_text, stored_text, unread_text }
import ./trainee {
  answer, answer_rightly, captions, erase_progress, has_empty_logbook, headline, move_on, results,
  score,
}

with test_tabs

// Misreads the first chart, gets the second right, and leaves the third unanswered.
fn after_two_charts() -> BrowserTab {
  tab = open_tab("/")
  answer(tab, "F5", "Andheri")
  move_on(tab)
  answer_rightly(tab)
  move_on(tab)
  tab
}

test "the logbook starts empty" {
  tab = open_tab("/")
  expect has_empty_logbook(tab) and not tab.is_visible("Start over")
}

test "the logbook lists each chart, newest first, and outlasts a reload" {
  tab = after_two_charts()
  tab.reload()
  expect score(tab) == "1 right out of 2"
  expect results(tab) == ["Read correctly", "Spacing forgotten"]
  expect tab.has_text(css("tr", showing: "Read correctly"), "Dawn, 3 trains")
  expect tab.has_text(css("tr", showing: "Spacing forgotten"), "Midday, 5 trains")
}

test "a row gives the skill that its chart was set for, and only a right answer is marked so" {
  tab = open_tab("/")
  answer(tab, "S2", "Khar Road")
  expect tab.count(css("#verdict.right")) == 0
  move_on(tab)
  answer_rightly(tab)
  expect tab.count(css("#verdict.right")) == 1
  expect tab.texts(css(".logbook tbody tr")) == [
    "Read correctly 2 Dawn, 3 trains Opposite tracks Replay",
    "Opposite track read as a conflict 1 Midday, 5 trains Spacing Replay",
  ]
  expect tab.texts(css(".logbook .result.right")) == ["Read correctly"]
}

test "replaying an old chart changes nothing, and keeps a half-made answer" {
  tab = after_two_charts()
  prompt = tab.texts(css("#prompt"))
  tab.type("Station", "Mahim")
  tab.click("Replay chart 1")
  expect captions(tab) == ["F5 at Andheri", "F5 at Vile Parle"]
  expect tab.is_focused(css("#verdict")) and not tab.is_visible("Next chart")
  tab.click("Back to the drill")
  expect tab.texts(css("#prompt")) == prompt and tab.value("Station") == "mahim"
  expect score(tab) == "1 right out of 2"
}

test "choosing a practice ends a replay" {
  tab = after_two_charts()
  tab.click("Replay chart 1")
  tab.click("Practise Flat lines")
  expect tab.is_visible("Run the trains") and not tab.is_visible("Back to the drill")
}

test "starting over asks first, and then returns to the first chart" {
  tab = after_two_charts()
  tab.click("Start over")
  tab.click("Cancel")
  expect results(tab).size == 2
  erase_progress(tab)
  expect results(tab).size == 0 and tab.has_text(css(".situation"), "until 12:18")
}

const notice = "Your saved progress couldn't be read, so the drill has started afresh."

// Spoils one row of the stored logbook and reloads. Returns the text that's then stored.
fn spoil(tab: BrowserTab) -> Text {
  stored = stored_text(tab) else panic("Nothing has been answered.")
  spoiled = stored.replace(`"number":1,`, `"number":"x",`)
  store_text(tab, spoiled, is_heard: false)
  tab.reload()
  spoiled
}

test "progress that can't be read is owned up to above the question, until the next answer" {
  set_time_limit(120s)
  tab = after_two_charts()
  spoiled = spoil(tab)
  expect headline(tab) == "Where does S3 first hold up another train?" and tab.is_visible(notice)
  expect tab.bounding_box(css("p", text: notice)).y < tab.bounding_box(css("#prompt")).y

  // Neither half an answer nor a reload takes it away.
  tab.type("Train", "F5")
  tab.reload()
  expect tab.is_visible(notice) and stored_text(tab) == spoiled
  answer(tab, "F5", "Vile Parle")
  expect not tab.is_visible(notice) and unread_text(tab) == spoiled
  move_on(tab)
  expect not tab.is_visible(notice)
  tab.reload()
  expect not tab.is_visible(notice) and score(tab) == "1 right out of 1"
}

test "the notice shows whatever is wrong with what's stored, and goes on choosing a practice" {
  tab = open_tab("/")
  spoiled = each("", "null", `{"answered":`, `{"progress":{"flat":99}}`, `{"recipe":{"trap":"x"}}`)
  store_text(tab, spoiled, is_heard: false)
  tab.reload()
  expect tab.is_visible(notice)
  tab.click("Practise Flat lines")
  expect not tab.is_visible(notice) and unread_text(tab) == spoiled
}

test "the notice goes with the next answer in every tab, and even if that can't be saved" {
  set_time_limit(120s)
  tab = open_tab("/")
  answer(tab, "F5", "Andheri")
  _ = spoil(tab)
  other = open_tab("/")
  expect other.is_visible(notice)
  is_full = each(false, true)
  tab.set_storage_full(is_full)
  answer(tab, "F5", "Vile Parle")
  move_on(tab)
  expect not tab.is_visible(notice) and other.is_visible(notice) == is_full
}

test "a first visit has no notice, and nor does starting over, though old text is still kept" {
  expect not open_tab("/", browser: "newcomer").is_visible(notice)
  tab = after_two_charts()
  _ = spoil(tab)
  answer(tab, "F5", "Vile Parle")
  erase_progress(tab)
  expect tab.is_visible("Run the trains") and not tab.is_visible(notice)
  tab.reload()
  expect not tab.is_visible(notice)
}
