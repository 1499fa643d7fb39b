// Saying that nobody is held, when a train crosses over into the conflict.
import json
import test_tabs { BrowserTab, css, open_blank_tab, open_tab }
import ./progress { Progress }
import ./session { Saved }
import ./trainee { answer_nobody, headline, move_on }

with test_tabs

fn open_with(stored: Str, address: Str) -> BrowserTab {
  tab = open_blank_tab()
  tab.store(:local, "session", stored)
  tab.visit(address)
  tab
}

test "it's a slip that names the crossing train, and moves no level" {
  (code, crossing, truth) = each(
    ("19-97550", "F7", "F7 is due at Vile Parle at 12:28"),
    // Here it's the late train that crosses.
    ("23-20667", "F5", "S7 is due at Bandra at 12:35"),
  )
  tab = open_with(json.encode(Saved { progress: Progress { flat: 4 } }), "/#chart={code}")
  answer_nobody(tab)
  expect headline(tab) == "A conflict was overlooked" and tab.is_visible("Another like this next")
  expect tab.has_text(css(".correction"), "{crossing} crosses over at Bandra")
  expect tab.has_text(css(".reason"), truth)
  expect tab.texts(css(".skills .level")) == ["Mastered"] + List<Text>.filled(3, "Midday, 5 trains")
}

test "it's still a misreading when both trains set out on one track" {
  (code, heading) =
    each(("8-16514", "Flat line read as movement"), ("4-93397", "Spacing forgotten"))
  tab = open_tab("/#chart={code}")
  answer_nobody(tab)
  expect headline(tab) == heading
}

// The page saved this when it put a missed crossover down to a flat line.
const blamed_on_flat: Str = embed "blamed_on_flat.json"

test "an answer that was saved as a misreading stays answered, replays, and gets no second try" {
  set_time_limit(120s)
  tab = open_with(blamed_on_flat, "/")
  expect headline(tab) == "A conflict was overlooked"
  expect tab.texts(css(".score")) == ["0 right out of 1"]
  expect tab.texts(css(".skills .level"))[0] == "Dawn, 3 trains"
  move_on(tab)
  tab.click("Replay chart 1")
  expect tab.is_visible("Replaying chart 1")
  expect tab.texts(css("figcaption")) == ["Nobody is held", "F7 at Vile Parle"]
  tab.visit("/#chart=19-97550")
  expect tab.is_visible("Just for practice")
}
