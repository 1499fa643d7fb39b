// Measures the tags of an answer against the chart's labels, as Chromium draws them.
import test_tabs { BrowserTab, css }
import ./generator { Recipe }
import ./trainee { answer, open_chart }

with test_tabs

// Each of the trains' names and the delay's label that's under a tag.
fn covered(tab: BrowserTab) -> List<Text> {
  labels = css(".chart :is(.name, .delay)")
  (texts, tags) = (tab.texts(labels), tab.bounding_boxes(css(".mark rect")))
  var found = List<Text>()
  for nth, label in tab.bounding_boxes(labels) {
    if tags.any(tag => tag.overlaps(label)) { found.push(texts[nth]) }
  }

  found
}

test "on a phone, the tags leave the delay's label and the name of the siding's train clear" {
  (recipe, train, station) = each(
    (Recipe { trap: :opposite, crowding: :evening, seed: 2 }, "S6", "Khar Road"),
    (Recipe { trap: :flat, crowding: :crush, seed: 1007 }, "F12", "Bandra"),
  )
  tab = open_chart(recipe, width: 390)
  answer(tab, train, station)
  expect tab.texts(css(".mark.yours text")) == ["You said"] and covered(tab) == []
}
