// A save that fails, as when storage is full, and the notice of it.
import test_tabs { BrowserTab, css, open_tab }
import ./known_charts { crush_link, largest_seed_link, midday_link }
import ./storing { stored_text }
import ./trainee { answer, answer_nobody, erase_progress, headline, move_on, results, score }

with test_tabs

const notice = "Your latest progress isn't saved"

// Whether the notice is on the screen, above the question or the verdict.
fn is_warned(tab: BrowserTab) -> Bool {
  warning = css("#desk .alert", showing: notice)
  if tab.count(warning) == 0 { return false }
  expect 0.0 <= tab.bounding_box(warning).y < tab.bounding_box(css("#desk h2")).y
  true
}

test "the notice stays with every verdict and question, until a save succeeds" {
  set_time_limit(120s)
  tab = open_tab("/")
  tab.resize(each(390, 1280), 800)
  answer(tab, "F5", "Vile Parle")
  move_on(tab)
  expect not is_warned(tab)
  tab.set_storage_full(true)
  for _ in 0..6 {
    answer_nobody(tab)
    expect is_warned(tab) and tab.count(css(".alert button, .toast")) == 0
    move_on(tab)
    expect is_warned(tab) and not tab.overflows_horizontally(css("html"))
  }

  tab.set_storage_full(false)
  answer_nobody(tab)
  expect not is_warned(tab)
  tab.reload()
  expect results(tab).size == 8 and not is_warned(tab)
}

test "answers are marked and logged when storage is full, and a link opens and counts" {
  tab = open_tab("/")
  tab.set_storage_full(true)
  answer(tab, "F5", "Vile Parle")
  expect headline(tab) == "Read correctly"
  tab.visit(midday_link)
  answer(tab, "F7", "Bandra")
  expect score(tab) == "2 right out of 2" and results(tab).size == 2
}

test "if another tab saves first, its progress isn't erased, and the notice stays" {
  set_time_limit(120s)
  (tab, other) = (open_tab("/"), open_tab("/"))
  tab.set_storage_full(true)
  answer_nobody(tab)
  tab.set_storage_full(false)
  answer(other, "F5", "Vile Parle")
  move_on(tab)
  expect is_warned(tab) and score(tab) == "0 right out of 1"
  tab.reload()
  expect not is_warned(tab) and score(tab) == "1 right out of 1"
}

// All that a trainee can do to what's saved.
type Change = answer | next_chart | practise | open_link | answer_just_for_practice | start_over

fn make(tab: BrowserTab, change: Change) {
  match change {
    :answer => answer_nobody(tab)
    :next_chart => move_on(tab)
    :practise => tab.click("Practise Spacing")
    :open_link => tab.visit(midday_link)
    :answer_just_for_practice => {
      tab.visit(crush_link)
      answer_nobody(tab)
    }
    :start_over => erase_progress(tab)
  }
}

test "whatever goes unsaved is owned up to on every screen, even once there's room again" {
  set_time_limit(120s)
  change = Change.all[each(0..Change.all.size)]
  tab = open_tab("/")
  answer(tab, "F5", "Vile Parle")
  if change != :next_chart { move_on(tab) }
  stored = stored_text(tab)
  tab.set_storage_full(true)
  make(tab, change)
  is_unsaved = stored_text(tab) == stored
  expect is_warned(tab) == is_unsaved and (is_unsaved or change == :start_over)

  // Neither a replay nor a link that doesn't count saves anything.
  tab.set_storage_full(false)
  if change != :start_over { tab.click("Replay chart 1") }
  expect is_warned(tab) == is_unsaved
  tab.visit(largest_seed_link)
  expect is_warned(tab) == is_unsaved
  answer_nobody(tab)
  expect not is_warned(tab) and stored_text(tab) != stored
}
