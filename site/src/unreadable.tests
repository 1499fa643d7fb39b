// Stored progress that can't be read, and the notice of it.
import test_tabs { BrowserTab, css, open_tab }
import ./known_charts { evening_link, midday_delay, midday_link }
import ./storing { store_text, stored_text, unread_text }
import ./trainee {
  after_two_charts, answer, answer_nobody, erase_progress, headline, move_on, says_answered_before,
  score, situation,
}

with test_tabs

const notice = "Your saved progress couldn't be read, so the drill has started afresh."

// Spoils one row of the stored logbook and reloads. Returns the text that's then stored.
fn spoil(tab: BrowserTab) -> Text {
  stored = stored_text(tab) else panic("Nothing has been answered.")
  spoiled = stored.replace(`"number":1,`, `"number":"x",`)
  store_text(tab, spoiled, is_heard: false)
  tab.reload()
  spoiled
}

test "progress that can't be read is owned up to above the question, until the next answer" {
  set_time_limit(120s)
  tab = after_two_charts()
  spoiled = spoil(tab)
  expect headline(tab) == "Where does S3 first hold up another train?" and tab.is_visible(notice)
  expect tab.bounding_box(css("p", text: notice)).y < tab.bounding_box(css("#prompt")).y

  // Neither half an answer nor a reload takes it away.
  tab.type("Train", "F5")
  tab.reload()
  expect tab.is_visible(notice) and stored_text(tab) == spoiled
  answer(tab, "F5", "Vile Parle")
  expect not tab.is_visible(notice) and unread_text(tab) == spoiled
  move_on(tab)
  expect not tab.is_visible(notice)
  tab.reload()
  expect not tab.is_visible(notice) and score(tab) == "1 right out of 1"
}

test "the notice shows whatever is wrong with what's stored, and goes on pressing Practise" {
  tab = open_tab("/")
  spoiled = each("", "null", `{"answered":`, `{"progress":{"flat":99}}`, `{"recipe":{"trap":"x"}}`)
  store_text(tab, spoiled, is_heard: false)
  tab.reload()
  expect headline(tab) == "Where does S3 first hold up another train?" and tab.is_visible(notice)
  tab.click("Practise Flat lines")
  expect not tab.is_visible(notice) and unread_text(tab) == spoiled
}

test "the notice goes with the next answer in every tab, and even if that can't be saved" {
  set_time_limit(120s)
  tab = open_tab("/")
  answer(tab, "F5", "Andheri")
  _ = spoil(tab)
  other = open_tab("/")
  expect other.is_visible(notice)
  is_full = each(false, true)
  tab.set_storage_full(is_full)
  answer(tab, "F5", "Vile Parle")
  move_on(tab)
  expect not tab.is_visible(notice) and other.is_visible(notice) == is_full
}

test "a first visit has no notice, and nor does starting over, though old text is still kept" {
  expect not open_tab("/", browser: "newcomer").is_visible(notice)
  tab = after_two_charts()
  _ = spoil(tab)
  answer(tab, "F5", "Vile Parle")
  erase_progress(tab)
  expect tab.is_visible("Run the trains") and not tab.is_visible(notice)
  tab.reload()
  expect not tab.is_visible(notice)
}

test "opening a link keeps both the progress that can't be read, and the notice of it" {
  set_time_limit(120s)
  tab = open_tab("/")
  store_text(tab, "spoiled", is_heard: false)
  tab.reload()
  tab.visit(midday_link)
  if each(false, true) { tab.reload() }
  expect situation(tab) == midday_delay and tab.is_visible(notice)
  expect stored_text(tab) == "spoiled"
  answer(tab, "F7", "Bandra")
  expect headline(tab) == "Read correctly" and unread_text(tab) == "spoiled"
}

test "an answer just for practice is remembered even so, and the text that can't be read is kept" {
  tab = open_tab("/")
  store_text(tab, "spoiled")
  tab.visit(evening_link)
  expect tab.has_text(css("#desk"), "couldn't be read")
  answer_nobody(tab)
  tab.reload()
  expect says_answered_before(tab)
  expect unread_text(tab) == "spoiled"
}
