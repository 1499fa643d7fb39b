// The notice that progress hasn't been saved.
import test_tabs { BrowserTab, css, open_tab }
import ./trainee { answer, answer_nobody, move_on }

with test_tabs

const notice = "Your latest progress isn't saved"

// Whether the notice is on the screen, above the question or the verdict.
fn is_warned(tab: BrowserTab) -> Bool {
  warning = css("#desk .alert", showing: notice)
  if tab.count(warning) == 0 { return false }
  expect 0.0 <= tab.bounding_box(warning).y < tab.bounding_box(css("#desk h2")).y
  true
}

test "the notice stays with every verdict and question, until a save succeeds" {
  set_time_limit(120s)
  tab = open_tab("/")
  tab.resize(each(390, 1280), 800)
  answer(tab, "F5", "Vile Parle")
  move_on(tab)
  expect not is_warned(tab)
  tab.set_storage_full(true)
  for _ in 0..6 {
    answer_nobody(tab)
    expect is_warned(tab) and tab.count(css(".alert button, .toast")) == 0
    move_on(tab)
    expect is_warned(tab) and not tab.overflows_horizontally(css("html"))
  }

  tab.set_storage_full(false)
  answer_nobody(tab)
  expect not is_warned(tab)
  tab.reload()
  expect tab.count(css(".logbook .result")) == 8 and not is_warned(tab)
}
