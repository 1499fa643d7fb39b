// Reads back all that's drawn on charts of every kind, by their own axes.
import test_tabs { BrowserTab, css }
import ./drawing { axes_of, classes, number, spot }
import ./generator { Recipe }
import ./railway { Call }
import ./running
import ./storing { open_chart, store_chart }
import ./trainee { answer }

with test_tabs

const recipes = [
  Recipe { trap: :flat, crowding: :dawn, seed: 2 },
  Recipe { trap: :spacing, crowding: :dawn, seed: 5 },
  Recipe { trap: :flat, crowding: :midday, seed: 1 },
  Recipe { trap: :opposite, crowding: :evening, seed: 2 },
  Recipe { trap: :opposite, crowding: :evening, seed: 9 },
  Recipe { trap: :spacing, crowding: :crush, seed: 1 },
]

test "the charts that are read back differ in all that's drawn" {
  incidents = recipes.map(recipe => generator.generate(recipe))
  expect Set.of(incidents.map(it => it.timetable.gap)).size == 2
  expect Set.of(incidents.map(it => it.booked_train().direction)).size == 2
  expect Set.of(incidents.map(it => it.booked_train().service)).size == 2
  expect Set.of(incidents.map(it => it.minutes)).size >= 3
  expect Set.of(incidents.map(it => it.first_conflicts().size)).size == 3
  expect incidents.any(it => it.timetable.trains.any(train => train.starts_from_siding()))
}

// Every other chart is opened on a phone, where it's drawn to another scale.
fn open_each() -> (BrowserTab, Exercise) {
  index = each(0..recipes.size)
  (
    open_chart(recipes[index], width: if index % 2 == 0 { 1280 } else { 390 }),
    Exercise(recipes[index]),
  )
}

fn corners_of(calls: [Call]) -> List<(F64, F64)> {
  calls.flat_map(call => {
    minutes: List<Int> = if call.leave > call.arrive {
      [call.arrive, call.leave]
    } else {
      [call.leave]
    }

    minutes.map(minute => spot(minute, call.station))
  })
}

test "each train has its own line, color, dot and name" {
  set_time_limit(120s)
  (tab, exercise) = open_each()
  (axes, incident) = (axes_of(tab), exercise.incident)
  expect tab.count(css(".chart .train")) == incident.timetable.trains.size
  for index, train in incident.timetable.trains {
    name = exercise.name(index)
    drawn = ".chart [data-train={name}]"
    start = spot(train.calls[0].arrive, train.calls[0].station)
    expect axes.corners("{drawn} .booked") == corners_of(train.calls)
    expect axes.center("{drawn} circle") == start

    // The name is straight above a line that falls, and below one that rises.
    side = if train.direction == :down { -0.3 } else { 0.3 }
    (minute, row) = axes.anchor(css("{drawn} .name", text: name))
    expect minute == start.0 and (row - start.1 - side).abs() < 0.05
    expect classes(tab, drawn, ["fast", "stopping"])
      == [if name.starts_with("F") { "fast" } else { "stopping" }]
    expect classes(tab, drawn, ["late", "faded"]).join(" ")
      == if index == incident.late { "late" } else { "" }
  }
}

test "the delay is stated, drawn and labeled alike, with the help that its level gives" {
  set_time_limit(120s)
  (tab, exercise) = open_each()
  (axes, incident, level) = (axes_of(tab), exercise.incident, exercise.recipe.crowding)
  (stop, name) = (incident.booked_stop(), exercise.name(incident.late))
  until = stop.leave + incident.minutes
  expect tab.texts(css("#prompt")) == ["Where does {name} first hold up another train?"]
  expect tab.has_text(
    css(".situation"),
    "{name} is kept at {stop.station.title} for {incident.minutes} extra minutes, until "
      + "{level.hour.zero_pad(2)}:{until.zero_pad(2)}. The gap is {incident.timetable.gap} minutes:",
  )
  expect tab.texts(css(".paper h3")) == ["{level.title}, {level.trains} trains"]
  expect tab.texts(css(".legend .late")) == ["{name}, late"]

  expect axes.ends(".late-line .flat")
    == [spot(stop.leave, stop.station), spot(until, stop.station)]
  expect tab.texts(css(".chart .delay")) == ["+{incident.minutes} min"]
  (minute, row) = axes.anchor(css(".chart .delay"))
  expect minute == F64(stop.leave + until) / 2.0 and (row - F64(Int(stop.station))).abs() < 0.5

  calls = incident.late_train().calls
  expect axes.corners(".late-line polyline")
    == corners_of(if level == :crush { calls[..=incident.stop] } else { calls })
  expect tab.has_text(css(".situation"), "carry its line on yourself") == (level == :crush)
  expect tab.count(css(".gap-band, .legend .band")) == if level == :dawn { 2 } else { 0 }
  expect tab.count(css(".others")) == if level.trains >= 8 { 1 } else { 0 }
  expect tab.count(css(".mark, .knock-on")) == 0
}

test "each rule of the grid is on a whole minute or a station, and is labeled truly" {
  set_time_limit(120s)
  (tab, exercise) = open_each()
  axes = axes_of(tab)
  for label in tab.texts(css(".chart .time")) {
    (hour, minute) = label.cut(':')
    expect hour.to_int() == exercise.recipe.crowding.hour
    expect axes.anchor(css(".chart .time", text: label)).0 == minute?.to_float()
  }

  for row, label in tab.texts(css(".chart .station")) {
    expect Station.all[row].title.starts_with(label)
    expect axes.anchor(css(".chart .station", text: label)).1 == F64(row)
    expect axes.ends(".grid line:nth-of-type({exercise.span + 2 + row})")
      == [(0.0, F64(row)), (F64(exercise.span), F64(row))]
  }

  expect tab.count(css(".grid line")) == exercise.span + 1 + 8
  for minute in [0, 1, 7, exercise.span] {
    expect axes.ends(".grid line:nth-of-type({minute + 1})")
      == [(F64(minute), 0.0), (F64(minute), 7.0)]
  }
}

test "the spoken description gives each train's service, track and start" {
  tab = open_chart(Recipe { trap: :opposite, crowding: :evening, seed: 2 })
  expect tab.name_of(css(".chart"))
    == [
      "A train graph.",
      "F2, Fast, Up, leaves Andheri at 16:01.",
      "S4, Stopping, Up, leaves Bandra at 16:11.",
      "S6, Stopping, Up, leaves Andheri at 16:06.",
      "F1, Fast, Down, leaves Dadar at 16:01.",
      "S3, Stopping, Down, leaves Dadar at 16:05.",
      "S5, Stopping, Down, leaves Dadar at 16:10.",
      "S7, Stopping, Down, leaves Dadar at 16:14.",
      "S9, Stopping, Down, leaves Dadar at 16:21.",
      "A fast train takes one minute between stations, and halts for one at Bandra.",
      "A stopping train takes two, and halts for one at each.",
    ].join(" ")
}

test "after the answer, the truth is drawn where the trains really run" {
  set_time_limit(120s)
  (tab, exercise) = open_each()
  (axes, incident) = (axes_of(tab), exercise.incident)

  // The last train's last call is a wrong answer on all of these charts.
  last = incident.timetable.trains.size - 1
  named = incident.timetable.trains[last].last_call()
  answer(tab, exercise.name(last), named.station.title)
  expect axes.center(".mark.yours circle") == spot(named.arrive, named.station)

  firsts = incident.first_conflicts()
  expect tab.count(css(".mark.truth")) == firsts.size
  for nth, first in firsts {
    mark = ".chart > :nth-child({nth + 1} of .mark.truth)"
    expect axes.center("{mark} circle") == spot(first.minute, first.station)
    expect tab.texts(css("{mark} text"))
      == ["{exercise.name(first.train)} held {exercise.clock(first.minute)}"]
  }

  touched = running.knock_ons(incident)
  expect tab.texts(css(".knock-on text")) == touched.map(it => "+{it.minutes}")
  for nth, knock_on in touched {
    train = running.actual_trains(incident)[knock_on.train]
    line = ".chart > :nth-child({nth + 1} of .knock-on)"
    at_stations = axes.corners("{line} polyline").filter(corner => corner.1 == corner.1.round())
    expect at_stations == corners_of(train.calls)
    expect classes(tab, line, ["fast", "stopping"]) == [train.service.name]
    expect 0.0 < axes.anchor(css("{line} text")).0 - F64(train.last_call().arrive) < 2.0
  }

  late = incident.late_train()
  expect axes.corners(".late-line polyline") == corners_of(late.calls)
  edge = corners_of(late.calls[incident.stop..])[1..].list()
  expect axes.corners(".gap-band")
    == edge + edge.reversed().map(((minute, row)) => (minute + F64(incident.timetable.gap), row))
  for index, train in incident.timetable.trains {
    is_faded = classes(tab, ".chart [data-train={exercise.name(index)}]", ["faded"]).size == 1
    expect is_faded == (train.direction != late.direction)
  }
}

test "a flat line read as movement is drawn rolling on, and the key names every kind of line" {
  // F1 is booked to leave Bandra at 7. F3 is due at Santacruz at 16, and the gap is 4.
  tab = open_chart(Recipe { trap: :flat, crowding: :dawn, seed: 2 })
  answer(tab, "F3", "Santacruz")
  rolling = axes_of(tab).corners(".imagined")
  expect rolling.first() == (7.0, 3.0) and rolling.has((13.0, 5.0))
  kinds = ["fast", "stopping", "late", "booked", "band", "knocked", "as-read"]
  expect kinds.map(kind => tab.texts(css(".legend .{kind}")).join(" "))
    == ["Fast", "Stopping", "F1, late", "As booked", "The gap", "Held up", "As you read it"]
}

// Each pair of labels that are drawn over one another.
fn clashes(tab: BrowserTab) -> List<Text> {
  labels = css(".chart :is(.name, .delay)")
  (texts, boxes) = (tab.texts(labels), tab.bounding_boxes(labels))
  var found = List<Text>()
  for later, box in boxes {
    for earlier in 0..later {
      if box.overlaps(boxes[earlier]) { found.push("{texts[later]} over {texts[earlier]}") }
    }
  }

  found
}

test "the delay's label doesn't hide the name of a train that starts on its flat" {
  // F7 stands at Bandra from 33 to 39. S9 is due out of the siding at 36, and is the answer.
  tab = open_chart(Recipe { trap: :flat, crowding: :evening, seed: 95 })
  expect clashes(tab) == []
}

test "on a phone, two long names that start 3 minutes apart don't run together" {
  tab = open_chart(Recipe { trap: :flat, crowding: :crush, seed: 48 }, width: 390)
  expect clashes(tab) == []
}

// A train from the siding is the only one that's named in mid-chart, where the delay's label is.
fn starts_at_the_delay(recipe: Recipe) -> Bool {
  incident = generator.generate(recipe)
  incident.timetable.trains.any(
    train => train.first_call().station == incident.booked_stop().station
  )
}

// Two names of three characters are the widest pair, and the gap of 3 is the closest they can be.
fn has_crowded_names(recipe: Recipe) -> Bool {
  exercise = Exercise(recipe)
  starts = exercise.incident.timetable.trains.map(train => train.first_call().arrive)
  any i in 1..starts.size {
    exercise.name(i - 1).size == 3 and starts[i] - starts[i - 1] == 3
  }
}

test "no label covers another, and the delay's stays by its flat, at any size of lettering" {
  set_time_limit(120s)
  tab = open_chart(recipes[0], width: each(360, 800, 1280))
  busy = List.filled_by(120, seed => {
    Recipe { trap: :flat, crowding: if seed % 2 == 0 { :evening } else { :crush }, seed }
  })

  tight = busy.filter(starts_at_the_delay)
  expect tight.size >= 10
  crowded = List
    .filled_by(400, seed => Recipe { trap: :spacing, crowding: :crush, seed })
    .filter(has_crowded_names)
  expect crowded.size >= 3
  parallel = List.filled_by(4, seed => Recipe { trap: :parallel, crowding: :crush, seed })
  for recipe in tight + crowded + busy[..6] + parallel {
    store_chart(tab, recipe)
    expect clashes(tab) == []
    (from, to) =
      (number(tab, css(".late-line .flat"), "x1"), number(tab, css(".late-line .flat"), "x2"))
    expect from - 20.0 <= number(tab, css(".chart .delay"), "x") <= to + 20.0
  }
}
