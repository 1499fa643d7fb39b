// A chart from a link that doesn't count. It's marked like any other, but is no part of the
// session.
import ./generator { Recipe }
import ./session { Attempt, is_marked_by_its_chart }
import ./verdict { Answer }

pub type Practice { pub readonly recipe: Recipe, pub readonly attempt: Attempt? }
  claim if @attempt is some(attempt) {
    attempt.recipe == @recipe and is_marked_by_its_chart(attempt)
  }

pub fn Practice.new(recipe: Recipe) -> Practice { Practice { recipe, attempt: none } }

pub fn Practice.mark(edit self, answer: Answer, others: [Size]) {
  require every train in others { train < @recipe.crowding.trains }
  claim @recipe == old @recipe
  claim @attempt is some(kept) and kept.answer == answer and kept.others == others

  outcome = verdict.judge(generator.generate(@recipe), answer)

  // The logbook's numbers begin at 1, and this answer has no place there.
  @attempt = Attempt { number: 0, recipe: @recipe, answer, others: others.list(), verdict: outcome }
}
