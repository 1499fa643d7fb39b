// Measures the labels of the strips' trains, as Chromium draws them.
import test_tabs { BrowserTab, css }
import ./exercise { Exercise }
import ./four_tracks
import ./generator { Recipe }
import ./running
import ./samples
import ./storing { open_chart, store_chart }
import ./trainee { answer, answer_nobody }
import ./verdict { Answer }

with test_tabs

// Each name or state on the strips that a train or another's label covers, or that's cut off.
fn covered(tab: BrowserTab) -> List<Text> {
  var found = List<Text>()
  for strip in ["so-far", "yours", "truth"] {
    labels = css("figure.{strip} .unit text")
    if tab.count(labels) == 0 { continue }
    (texts, boxes) = (tab.texts(labels), tab.bounding_boxes(labels))
    bodies = tab.bounding_boxes(css("figure.{strip} .body"))
    panel = tab.bounding_box(css("figure.{strip} > svg"))
    for nth, box in boxes {
      // A state comes straight after its own train's name.
      is_state = texts[nth][0] is 'a'..='z'
      others = boxes[..if is_state { nth - 1 } else { nth }]
      is_cut = box.x < panel.x or box.x + box.width > panel.x + panel.width
      if is_cut or (bodies + others).any(other => other.overlaps(box)) {
        found.push("{texts[nth]} on {strip}")
      }
    }
  }

  found
}

test "the late train and the one that it holds can be read whole, by the siding or in a queue" {
  (recipe, width, late, held, station, clock) = each(
    (Recipe { trap: :flat, crowding: :evening, seed: 95 }, 1280, "F7", "S9", "Bandra", "16:36"),
    (Recipe { trap: :flat, crowding: :crush, seed: 1007 }, 390, "F10", "F12", "Khar Road", "18:38"),
  )
  tab = open_chart(recipe, width: width)
  tab.set_reduced_motion(true)
  answer(tab, held, station)
  expect tab.texts(css(".clock")) == [clock, clock]
  for strip in ["yours", "truth"] {
    expect tab.texts(css("figure.{strip} :is([data-train={late}], [data-train={held}]) text"))
      == [late, "delayed", held, "held"]
  }

  expect covered(tab) == []
}

fn expect_readable(tab: BrowserTab, exercise: Exercise, given: Answer?) {
  for stop in samples.stops_of(samples.replay_of(exercise, given)) {
    tab.type("Time", "{stop}")
    expect covered(tab) == []
  }
}

test "no label is covered wherever the replay stops, in queues and by the siding, at any size" {
  set_time_limit(120s)
  busy = List.filled_by(120, seed => Exercise(Recipe { trap: :flat, crowding: :crush, seed }))
  by_siding = busy.filter(it => {
    it.incident.booked_stop().station == :bandra
      and it.incident.timetable.trains[it.incident.late + 1].starts_from_siding()
  })

  queues = busy.filter(it => running.knock_ons(it.incident).size >= 4)
  tab = open_chart(busy[0].recipe, width: each(360, 800, 1280))
  tab.set_reduced_motion(true)
  for exercise in by_siding[..3] + queues[..2] {
    store_chart(tab, exercise.recipe)
    expect_readable(tab, exercise, none)

    // If nobody is held, the trains behind run through the late one.
    answer_nobody(tab)
    expect_readable(tab, exercise, Answer.nobody)

    // By the time that the last of them is held, the others are queuing on the truth's strip.
    store_chart(tab, exercise.recipe)
    last = running.knock_ons(exercise.incident).last()?.train else panic("A flat holds somebody.")
    answer(tab, exercise.name(last), "Bandra")
    expect_readable(tab, exercise, Answer.held(last, :bandra))
  }
}

test "on four tracks too, with the crossing train held, and whichever misreading is replayed" {
  set_time_limit(120s)
  exercise = samples.chart_where(:crush, it => {
    (trains, touched) = (it.incident.timetable.trains, running.knock_ons(it.incident))
    touched.size >= 2
      and it.incident.first_conflicts().any(first => trains[first.train].route.crosses())
  })

  tab = open_chart(exercise.recipe, width: each(360, 390, 800, 1280))
  tab.set_reduced_motion(true)
  expect_readable(tab, exercise, none)
  (first, decoy) =
    (exercise.incident.first_conflicts()[0], four_tracks.decoys(exercise.incident)[0])
  for (train, station) in [
    (first.train, first.station),
    (decoy.train, decoy.station),
    (10, :bandra),
  ] {
    store_chart(tab, exercise.recipe)
    answer(tab, exercise.name(train), station.title)
    expect_readable(tab, exercise, Answer.held(train, station))
    for strip in ["yours", "truth"] {
      expect tab.count(css("figure.{strip} line.rail")) == 4
      expect tab.count(css("figure.{strip} .signal")) == 32
    }
  }
}
