// The chart of a link, which a tab keeps for itself, since the desk is shared. An answer that
// counts goes to the session, and one that's just for practice is marked here.
import ./generator { Recipe }
import ./session { Attempt, Worth, is_marked_by_its_chart }
import ./verdict { Answer }

pub type Linked {
  pub readonly recipe: Recipe,
  pub readonly attempt: Attempt? = none,
  // What the answer was worth when it was given. The chart has been a repeat ever since.
  pub readonly worth: Worth? = none,
}
  claim if @attempt is some(attempt) {
    attempt.recipe == @recipe and is_marked_by_its_chart(attempt)
  }

pub fn Linked.new(recipe: Recipe) -> Linked { Linked { recipe } }

pub fn Linked.mark(edit self, answer: Answer, others: [Size], worth: Worth) {
  require every train in others { train < @recipe.crowding.trains }
  claim @recipe == old @recipe
  claim @attempt is some(kept) and kept.answer == answer and kept.others == others

  outcome = verdict.judge(generator.generate(@recipe), answer)

  // The logbook's numbers begin at 1, and this answer has no place there.
  @attempt = Attempt { number: 0, recipe: @recipe, answer, others: others.list(), verdict: outcome }
  @worth = worth
}
