// Measures the tags of an answer against the chart's labels, as Chromium draws them.
import test_tabs { BrowserTab, css }
import ./exercise { Exercise }
import ./generator { Recipe }
import ./storing { open_chart, store_chart }
import ./trainee { answer }

with test_tabs

// Each of the trains' names and the delay's label that's under a tag.
fn covered(tab: BrowserTab) -> List<Text> {
  labels = css(".chart :is(.name, .delay)")
  (texts, tags) = (tab.texts(labels), tab.bounding_boxes(css(".mark rect")))
  var found = List<Text>()
  for nth, label in tab.bounding_boxes(labels) {
    if tags.any(tag => tag.overlaps(label)) { found.push(texts[nth]) }
  }

  found
}

test "on a phone, the tags leave the delay's label and the name of the siding's train clear" {
  (recipe, train, station) = each(
    (Recipe { trap: :opposite, crowding: :evening, seed: 2 }, "S6", "Khar Road"),
    (Recipe { trap: :flat, crowding: :crush, seed: 1007 }, "F12", "Bandra"),
  )
  tab = open_chart(recipe, width: 390)
  answer(tab, train, station)
  expect tab.texts(css(".mark.yours text")) == ["You said"] and covered(tab) == []
}

test "no tag covers a label, while an answer is being chosen or once it's marked, at any size" {
  set_time_limit(120s)
  recipes = List.filled_by(40, seed => {
    Recipe { trap: if seed % 2 == 0 { :flat } else { :opposite }, crowding: :crush, seed }
  })

  // Most labels are in mid-chart when there's a train from the siding.
  busy = recipes
    .map(recipe => Exercise(recipe))
    .filter(it => it.incident.timetable.trains.any(train => train.starts_from_siding()))
  tab = open_chart(recipes[0], width: each(360, 800, 1280))
  for exercise in busy[..5] {
    follower = exercise.incident.late + 1
    calls = exercise.incident.timetable.trains[follower].calls
    for station in [calls[0].station, exercise.incident.booked_stop().station, :bandra] {
      if not calls.any(call => call.station == station) { continue }
      store_chart(tab, exercise.recipe)
      tab.type("Train", exercise.name(follower))
      tab.type("Station", station.title)
      expect covered(tab) == []
      tab.click("Run the trains")
      expect covered(tab) == []
    }
  }
}
