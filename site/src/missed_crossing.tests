// Saying that nobody is held, when a train crosses over into the conflict.
import json
import test_tabs { css, open_tab }
import ./known_charts {
  crossing_link, late_crossing_link, one_track_flat_link, one_track_spacing_link,
}
import ./progress { Progress }
import ./session { Saved }
import ./storing { open_stored }
import ./trainee {
  answer_nobody, captions, headline, is_just_for_practice, level, levels, move_on, score,
}

with test_tabs

test "it's a slip that names the crossing train, and moves no level" {
  (address, crossing, truth) = each(
    (crossing_link, "F7", "F7 is due at Vile Parle at 12:28"),
    (late_crossing_link, "F5", "S7 is due at Bandra at 12:35"),
  )
  tab = open_stored(json.encode(Saved { progress: Progress { flat: 4 } }), address: address)
  answer_nobody(tab)
  expect headline(tab) == "A conflict was overlooked" and tab.is_visible("Another like this next")
  expect tab.has_text(css(".correction"), "{crossing} crosses over at Bandra")
  expect tab.has_text(css(".reason"), truth)
  expect levels(tab) == ["Mastered"] + List<Text>.filled(3, "Midday, 5 trains")
}

test "it's still a misreading when both trains set out on one track" {
  (address, heading) = each(
    (one_track_flat_link, "Flat line read as movement"),
    (one_track_spacing_link, "Spacing forgotten"),
  )
  tab = open_tab(address)
  answer_nobody(tab)
  expect headline(tab) == heading
}

// The page saved this when it put a missed crossover down to a flat line.
const blamed_on_flat: Str = embed "blamed_on_flat.json"

test "an answer that was saved as a misreading stays answered, replays, and gets no second try" {
  set_time_limit(120s)
  tab = open_stored(blamed_on_flat)
  expect headline(tab) == "A conflict was overlooked"
  expect score(tab) == "0 right out of 1"
  expect level(tab, :flat) == "Dawn, 3 trains"
  move_on(tab)
  tab.click("Replay chart 1")
  expect tab.is_visible("Replaying chart 1")
  expect captions(tab) == ["Nobody is held", "F7 at Vile Parle"]
  tab.visit(crossing_link)
  expect is_just_for_practice(tab)
}
