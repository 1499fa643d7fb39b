// Reads back how the lines are drawn on charts of four tracks, and what the page says of them.
import test_tabs { BrowserTab, css, open_tab }
import ./drawing { axes_of, classes }
import ./railway { Route }
import ./running
import ./samples { chart_where }
import ./storing { open_chart }
import ./trainee { answer_nobody }
import ./verdict

with test_tabs

// Each stretch of a line, as how it's drawn and the rows that it runs between.
fn stretches(tab: BrowserTab, owner: Str) -> List<(Text, F64, F64)> {
  axes = axes_of(tab)
  List.filled_by(tab.count(css("{owner} polyline:not(.core)")), nth => {
    line = "{owner} .stroke > :nth-child({nth + 1} of :not(.core))"
    corners = axes.corners(line)
    is_double = classes(tab, line, ["double"]) == ["double"]
    if is_double { expect axes.corners("{line} + .core") == corners }
    (if is_double { "double" } else { "single" }, corners[0].1, corners[corners.size - 1].1)
  })
}

fn expected(train: Train, from: F64? = none) -> List<(Text, F64, F64)> {
  (first, last) = if train.direction == :down { (0.0, 7.0) } else { (7.0, 0.0) }
  start = from else first
  match train.route {
    :slow => [("single", start, last)]
    :fast => [("double", start, last)]
    :slow_to_fast => [("single", start, 3.0), ("double", 3.0, last)]
    :fast_to_slow => [("double", start, 3.0), ("single", 3.0, last)]
  }
}

test "a line is double on a fast track and single on a slow one, the late train's included" {
  set_time_limit(120s)
  route = Route.all[each(0..4)]
  exercise = chart_where(:midday, it => it.incident.booked_train().route == route)
  (tab, incident) = (open_chart(exercise.recipe), exercise.incident)
  for index, train in incident.timetable.trains {
    expect stretches(tab, ".chart [data-train={exercise.name(index)}]") == expected(train)
  }

  late = incident.booked_train()
  expect stretches(tab, ".late-line") == expected(late)
  expect tab.count(css(".flat.double + .core"))
    == if late.track_at(incident.booked_stop().station).line == :fast { 1 } else { 0 }
}

test "so is the line that a held train really runs" {
  exercise = chart_where(:midday, it => {
    running.knock_ons(it.incident) is [only]
      and it.incident.timetable.trains[only.train].route.crosses()
  })

  tab = open_chart(exercise.recipe)
  answer_nobody(tab)
  held = exercise.incident.timetable.trains[exercise.incident.first_conflicts()[0].train]
  expect stretches(tab, ".knock-on") == expected(held)
}

test "and that of a late train that's taken to roll on" {
  exercise = chart_where(:midday, it => {
    it.incident.booked_train().route.crosses()
      and it.incident.stop < 3
      and verdict.judge(it.incident, :nobody) == :misread(:flat)
  })

  (tab, incident) = (open_chart(exercise.recipe), exercise.incident)
  answer_nobody(tab)
  row = F64(Int(incident.booked_stop().station))
  expect stretches(tab, ".rolling") == expected(incident.booked_train(), from: row)
}

test "the question and the spoken description say which track the late train is on" {
  set_time_limit(120s)
  (route, words, ending) = each(
    (Route.slow, "on the Up slow track", ", and doesn't cross over"),
    (Route.fast, "on the Up fast track", ", and doesn't cross over"),
    (Route.slow_to_fast, "on the Up slow track, and crosses over to the fast at Bandra", ""),
    (Route.fast_to_slow, "on the Up fast track, and crosses over to the slow at Bandra", ""),
  )
  exercise = chart_where(:dawn, it => {
    it.incident.booked_train().route == route and it.incident.booked_train().direction == :up
  })

  tab = open_chart(exercise.recipe)
  expect tab.has_text(css(".situation"), ". It's {words}{ending}. The gap is")
  start = exercise.clock(exercise.incident.booked_train().first_call().leave)
  expect tab.name_of(css(".chart")).contains("Up, leaves Andheri at {start}, {words}. ")
}

test "the guide explains double lines, and so does the key of a chart that has them" {
  tab = open_tab("/")
  keyed = css(".legend :is(.slow-track, .fast-track, .crossing)")
  expect tab.count(keyed) == 0 and tab.count(css(".chart .double")) == 0
  tab.click("Practise Parallel tracks")
  expect tab.texts(keyed) == ["Slow track", "Fast track", "Crosses over"]
  tab.click("How to read it")
  expect tab.has_text(css("dialog"), "single on a slow track and double on a fast one")
  expect tab.has_text(css("dialog"), "A line that changes at Bandra is a fast train crossing over.")
}
