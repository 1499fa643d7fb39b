// An answer that has been marked, and the attempt that's kept of one that counted.
import json { Json }
import ./generator { Recipe }
import ./verdict { Answer, Verdict }

// `others` are the trains that the trainee expected the delay to go on to touch, which don't affect
// the verdict.
pub data Marked { recipe: Recipe, answer: Answer, others: List<Size> = [], verdict: Verdict }

pub spec fn is_marked_by_its_chart(marked: Marked) -> Bool {
  incident = generator.generate(marked.recipe)
  verdict.can_answer(incident, marked.answer)
    and verdict.judge(incident, marked.answer) == marked.verdict
    and every train in marked.others { train < marked.recipe.crowding.trains }
}

// Marks an answer to this chart.
pub fn Marked.new(recipe: Recipe, answer: Answer, others: [Size]) -> Marked {
  require every train in others { train < recipe.crowding.trains }
  claim (result.recipe, result.answer) == (recipe, answer) and result.others == others
  claim is_marked_by_its_chart(result)

  outcome = verdict.judge(generator.generate(recipe), answer)
  Marked { recipe, answer, others: others.list(), verdict: outcome }
}

// A marked answer as it's stored in the logbook. `number` counts the answers that counted, from 1.
pub data Attempt {
  number: Size,
  recipe: Recipe,
  answer: Answer,
  others: List<Size> = [],
  verdict: Verdict,
}

pub Attempt is Json

pub fn Marked.numbered(self, number: Size) -> Attempt {
  claim result.number == number and result.marked() == self

  Attempt { number, recipe: @recipe, answer: @answer, others: @others, verdict: @verdict }
}

pub fn Attempt.marked(self) -> Marked {
  Marked { recipe: @recipe, answer: @answer, others: @others, verdict: @verdict }
}
