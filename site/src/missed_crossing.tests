// Saying that nobody is held, when a train crosses over into the conflict.
import json
import test_tabs { css, open_tab }
import ./known_charts {
  crossing_link, late_crossing_link, one_track_flat_link, one_track_spacing_link,
}
import ./progress { Progress }
import ./saved { Saved }
import ./storing { open_stored }
import ./trainee { answer_nobody, headline, levels }

with test_tabs

test "it's a slip that names the crossing train, and moves no level" {
  (address, crossing, truth) = each(
    (crossing_link, "F7", "F7 is due at Vile Parle at 12:28"),
    (late_crossing_link, "F5", "S7 is due at Bandra at 12:35"),
  )
  tab = open_stored(json.encode(Saved { progress: Progress { flat: 4 } }), address: address)
  answer_nobody(tab)
  expect headline(tab) == "A conflict was overlooked" and tab.is_visible("Another like this next")
  expect tab.has_text(css(".correction"), "{crossing} crosses over at Bandra")
  expect tab.has_text(css(".reason"), truth)
  expect levels(tab) == ["Mastered"] + List<Text>.filled(3, "Midday, 5 trains")
}

test "it's still a misreading when both trains set out on one track" {
  (address, heading) = each(
    (one_track_flat_link, "Flat line read as movement"),
    (one_track_spacing_link, "Spacing forgotten"),
  )
  tab = open_tab(address)
  answer_nobody(tab)
  expect headline(tab) == heading
}
