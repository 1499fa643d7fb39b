// What one tab is showing, and the chart and the answer that follow from that.
import ./attempt { Attempt, Marked }
import ./generator { Recipe }
import ./linked { Linked }
import ./session { Worth }

// All tabs share the desk. A link is shown over it until it's left or gets an answer that counts,
// and a replay from the logbook until it's left.
pub type Showing = desk | link(Linked) | replay(Attempt)

// A chart, its answer if it has one, and whether that counts.
pub data Sheet { recipe: Recipe, marked: Marked?, worth: Worth }

pub fn Showing.linked_chart(self) -> Recipe? {
  if self is :link(link) { link.recipe } else { none }
}
