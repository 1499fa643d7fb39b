// Measures the labels of the strips' trains, as Chromium draws them.
import test_tabs { BrowserTab, css }
import ./generator { Recipe }
import ./trainee { answer, open_chart }

with test_tabs

// Each name or state on the strips that a train or another's label covers, or that's cut off.
fn covered(tab: BrowserTab) -> List<Text> {
  var found = List<Text>()
  for strip in ["so-far", "yours", "truth"] {
    labels = css("figure.{strip} .unit text")
    if tab.count(labels) == 0 { continue }
    (texts, boxes) = (tab.texts(labels), tab.bounding_boxes(labels))
    bodies = tab.bounding_boxes(css("figure.{strip} .body"))
    panel = tab.bounding_box(css("figure.{strip} > svg"))
    for nth, box in boxes {
      // A state comes straight after its own train's name.
      is_state = texts[nth][0] is 'a'..='z'
      others = boxes[..if is_state { nth - 1 } else { nth }]
      is_cut = box.x < panel.x or box.x + box.width > panel.x + panel.width
      if is_cut or (bodies + others).any(other => other.overlaps(box)) {
        found.push("{texts[nth]} on {strip}")
      }
    }
  }

  found
}

test "the late train and the one that it holds can be read whole, by the siding or in a queue" {
  (recipe, width, late, held, station, clock) = each(
    (Recipe { trap: :flat, crowding: :evening, seed: 95 }, 1280, "F7", "S9", "Bandra", "16:36"),
    (Recipe { trap: :flat, crowding: :crush, seed: 1007 }, 390, "F10", "F12", "Khar Road", "18:38"),
  )
  tab = open_chart(recipe, width: width)
  tab.set_reduced_motion(true)
  answer(tab, held, station)
  expect tab.texts(css(".clock")) == [clock, clock]
  for strip in ["yours", "truth"] {
    expect tab.texts(css("figure.{strip} :is([data-train={late}], [data-train={held}]) text"))
      == [late, "delayed", held, "held"]
  }

  expect covered(tab) == []
}
