// The chart of a link, which a tab keeps for itself, since the desk is shared. An answer that
// counts goes to the session, and one that's just for practice is kept here.
import ./attempt { Marked, is_marked_by_its_chart }
import ./generator { Recipe }
import ./session { Worth }
import ./verdict { Answer }

// `worth` is what the answer was worth when it was given. The chart has been a repeat ever since.
pub data Outcome { marked: Marked, worth: Worth }

pub type Linked { pub readonly recipe: Recipe, pub readonly outcome: Outcome? = none }
  claim if @outcome is some(outcome) {
    outcome.marked.recipe == @recipe and is_marked_by_its_chart(outcome.marked)
  }

pub fn Linked.new(recipe: Recipe) -> Linked { Linked { recipe } }

pub fn Linked.answered(recipe: Recipe, answer: Answer, others: [Size], worth: Worth) -> Linked {
  require every train in others { train < recipe.crowding.trains }
  claim result.recipe == recipe
  claim result.outcome is some(kept)
    and kept.marked.answer == answer
    and kept.marked.others == others

  Linked { recipe, outcome: Outcome { marked: Marked(recipe, answer, others), worth } }
}
