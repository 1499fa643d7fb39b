// The clock along the top of the chart, whose length mustn't hint at the answer.
import test_tabs { BrowserTab, css }
import ./generator { Recipe }
import ./saved { first_recipe }
import ./storing { open_chart }
import ./trainee { answer_nobody }

with test_tabs

fn clock_end(tab: BrowserTab) -> Text? { tab.texts(css(".chart .time")).last() }

test "the clock leaves room for the delay whether or not anyone is held, and an answer keeps it" {
  (recipe, end) = each(
    // Nobody is held. S4 is booked to end at 05:28, and the delay is 5.
    (Recipe { trap: :opposite, crowding: :dawn, seed: 5 }, "05:35"),
    // S5 is booked to end at 05:36, and the delay is 7.
    (Recipe { trap: :flat, crowding: :dawn, seed: 2 }, "05:45"),
    // F4 is booked to end at 12:30, and the delay is 9.
    (Recipe { trap: :opposite, crowding: :midday, seed: 6 }, "12:40"),
    // On the first chart, F7 is booked to end at 12:35, and the delay is 4.
    (first_recipe, "12:40"),
    // The last train on the late one's track is booked to end at 18:52, and the delay is 8.
    (Recipe { trap: :opposite, crowding: :crush, seed: 1 }, "18:55"),
  )
  tab = open_chart(recipe)
  expect clock_end(tab) == end
  answer_nobody(tab)
  expect clock_end(tab) == end
}
