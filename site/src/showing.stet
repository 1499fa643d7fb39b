// What one tab is showing, and the chart and the answer that follow from that.
import ./attempt { Attempt, Marked }
import ./generator { Recipe }
import ./linked { Linked }
import ./session { Session, Worth }

// All tabs share the desk. A link is shown over it until it's left or gets an answer that counts,
// and a replay from the logbook until it's left.
pub type Showing = desk | link(Linked) | replay(Attempt)

// A chart, its answer if it has one, and whether that counts.
pub data Sheet { recipe: Recipe, marked: Marked?, worth: Worth }

pub fn Showing.sheet(self, session: Session) -> Sheet {
  // A verdict is never put beside another chart, and only a link can be just for practice.
  claim if result.marked is some(marked) { marked.recipe == result.recipe }
  claim result.worth == :counts or @linked_chart() == result.recipe

  match self {
    :desk => Sheet { recipe: session.recipe, marked: session.attempt?.marked(), worth: :counts }
    :replay(attempt) => Sheet { recipe: attempt.recipe, marked: attempt.marked(), worth: :counts }

    // Until it's answered, a link's worth follows what other tabs do.
    :link(link) => Sheet {
      recipe: link.recipe,
      marked: link.outcome?.marked,
      worth: link.outcome?.worth else session.worth(link.recipe),
    }
  }
}

pub fn Showing.linked_chart(self) -> Recipe? {
  if self is :link(link) { link.recipe } else { none }
}
