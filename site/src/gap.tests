// The page has to show the gap that it marks by. The first chart's is 3, and this one's is 4.
//
// S4 leaves Khar Road at 27 in place of 20. F6 is exactly 4 behind it at Bandra, and 3 at Mahim. So
// with a gap of 3, F6 would get as far as Matunga Road.
//
//               Andheri  Vile Parle  Santacruz  Khar   Bandra  Mahim  Matunga  Dadar
//     S2        3        5-6         8-9        11-12  14-15   17-18  20-21    23
//     S4, late  11       13-14       16-17      19-27  29-30   32-33  35-36    38
//     F6        30       31          32         33     34-35   36     37       38
import test_tabs { BrowserTab, css }
import ./drawing { axes_of }
import ./generator { Recipe }
import ./storing { open_chart }
import ./trainee { answer, headline }

with test_tabs

fn open() -> BrowserTab {
  open_chart(Recipe { trap: :spacing, crowding: :dawn, seed: 5 })
}

test "a gap of 4 is stated, and the answer is marked by it" {
  tab = open()
  expect tab.texts(css(".situation")) == [
    "S4 is kept at Khar Road for 7 extra minutes, until 05:27. The gap is 4 minutes: no train may "
      + "reach a station sooner than that after the one ahead on its track has left.",
  ]
  answer(tab, "F6", "Mahim")
  expect headline(tab) == "Read correctly"
  expect tab.texts(css(".reason")) == ["F6 is due at Mahim at 05:36, 3 minutes after S4 leaves."]
}

test "the answer that a gap of 3 would give is corrected with the gap of 4" {
  tab = open()
  answer(tab, "F6", "Matunga Road")
  expect headline(tab) == "Spacing forgotten"
  expect tab.texts(css(".correction"))
    == ["Lines needn't touch. A train is held once it's less than 4 minutes behind."]
}

test "exactly 4 minutes is room enough" {
  tab = open()
  answer(tab, "F6", "Bandra")
  expect headline(tab) == "The late train left room there"
  expect tab.texts(css(".correction"))
    == ["F6 is due at Bandra at 05:34, 4 minutes after S4 leaves."]
}

test "the band is 4 minutes wide, from the end of the delay to the end of the line" {
  expect axes_of(open()).corners(".gap-band") == [
    (27.0, 4.0), (29.0, 3.0), (30.0, 3.0), (32.0, 2.0), (33.0, 2.0), (35.0, 1.0), (36.0, 1.0),
    (38.0, 0.0), (42.0, 0.0), (40.0, 1.0), (39.0, 1.0), (37.0, 2.0), (36.0, 2.0), (34.0, 3.0),
    (33.0, 3.0), (31.0, 4.0),
  ]
}

test "on both strips, a signal clears a minute before the gap of 4 ends" {
  tab = open()
  answer(tab, "F6", "Dadar")
  (axes, strip) = (axes_of(tab), each("yours", "truth"))

  // S4 left Bandra at 30, and is at Mahim. F6 has run through Andheri, Vile Parle and Santacruz.
  tab.type("Time", "32.75")
  expect axes.red_signals(strip)
    == [(:up, :mahim), (:up, :bandra), (:up, :santacruz), (:up, :vile_parle), (:up, :andheri)]
  tab.type("Time", "33")
  expect axes.red_signals(strip)
    == [(:up, :mahim), (:up, :khar_road), (:up, :santacruz), (:up, :vile_parle)]
}

test "3 minutes behind is too close on the trainee's strip, and held on the true one" {
  tab = open()
  answer(tab, "F6", "Dadar")
  tab.type("Time", "35")
  expect tab.count(css("figure .state")) == 0
  tab.type("Time", "36")
  expect tab.texts(css("figure.yours .state")) == ["too close"]
  expect tab.texts(css("figure.truth .state")) == ["held"]
}
