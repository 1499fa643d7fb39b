// All that's kept between visits: the trainee's progress, the chart on the desk, and the logbook.
import json { Json }
import ./generator { Recipe }
import ./progress { Progress }
import ./verdict { Answer, Misreading, Verdict }

const logbook_size = 50

// The first chart is always this one, which has a clear example of a fast train catching up.
const first_recipe = Recipe { trap: :spacing, crowding: :midday, seed: 20 }

// `number` counts the charts that have been answered, from 1. `others` are the trains that the
// trainee expected the delay to go on to touch, which don't affect the verdict.
pub data Attempt {
  number: Size,
  recipe: Recipe,
  answer: Answer,
  others: List<Size> = [],
  verdict: Verdict,
}

Attempt is Json

// Only a chart's recipe is saved, so an answer from another version of the page may not fit it.
pub fn Attempt.fits_its_chart(self) -> Bool {
  incident = generator.generate(@recipe)
  verdict.can_answer(incident, @answer)
    and verdict.judge(incident, @answer) == @verdict
    and @others.all(train => train < incident.timetable.trains.size)
}

pub data Session {
  progress: Progress = Progress {},
  recipe: Recipe = first_recipe,
  // Knowing the trap is half the answer, so it's only named when it's being practised on purpose.
  is_trap_named: Bool = false,
  attempt: Attempt? = none,
  answered: Size = 0,
  right: Size = 0,
  logbook: List<Attempt> = [],
}

pub Session is Json

// Reads a saved session. If its answer doesn't fit the chart on the desk, that's asked again.
pub fn decode(text: Str) -> Session? {
  var saved = try json.try_decode<Session>(text)
  if saved.attempt is some(attempt)
      and not (attempt.recipe == saved.recipe and attempt.fits_its_chart()) {
    saved.attempt = none
  }

  saved
}

// Records an answer, if it's to the chart on the desk. Another tab may have moved on from that.
pub fn Session.record(
  edit self,
  recipe: Recipe,
  answer: Answer,
  outcome: Verdict,
  others: [Size] = [],
) {
  // A chart counts once, so nobody can climb by answering again after seeing the truth.
  claim if old @attempt is not none or recipe != old @recipe { identical(self, old self) }
  claim if recipe == old @recipe { @attempt is not none }

  if @attempt is not none or recipe != @recipe { return }
  @answered += 1
  if outcome == :right { @right += 1 }
  @progress.learn(recipe.trap, outcome)
  attempt = Attempt { number: @answered, recipe, answer, others: others.list(), verdict: outcome }
  @attempt = attempt
  @logbook.insert(0, attempt)
  @logbook.truncate(logbook_size)
}

// Moves on from a chart that has been answered.
pub fn Session.advance(edit self, seed: Size) {
  attempt = @attempt else return
  trap = @progress.next_trap(attempt.recipe.trap, attempt.verdict, seed)
  @deal(trap, seed, attempt.verdict is :misread(_))
}

pub fn Session.practise(edit self, skill: Misreading, seed: Size) { @deal(skill, seed, true) }

fn Session.deal(edit self, trap: Misreading, seed: Size, is_trap_named: Bool) {
  @recipe = Recipe { trap, crowding: @progress.crowding(trap), seed }
  @is_trap_named = is_trap_named
  @attempt = none
}
