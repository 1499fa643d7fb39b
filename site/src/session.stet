// All that's kept between visits: the trainee's progress, the chart on the desk, and the logbook.
import json { Json }
import ./generator { Recipe }
import ./progress { Progress }
import ./verdict { Answer, Misreading, Verdict }

const logbook_size = 50

// The first chart is always this one, which has a clear example of a fast train catching up.
const first_recipe = Recipe { trap: :spacing, crowding: :midday, seed: 20 }

// `number` counts the charts that have been answered, from 1. `others` are the trains that the
// trainee expected the delay to go on to touch, which don't affect the verdict.
pub data Attempt {
  number: Size,
  recipe: Recipe,
  answer: Answer,
  others: List<Size> = [],
  verdict: Verdict,
}

Attempt is Json

pub spec fn is_marked_by_its_chart(attempt: Attempt) -> Bool {
  incident = generator.generate(attempt.recipe)
  verdict.can_answer(incident, attempt.answer)
    and verdict.judge(incident, attempt.answer) == attempt.verdict
    and every train in attempt.others { train < attempt.recipe.crowding.trains }
}

// How an answer moves each skill, by the trains that were really on its chart.
spec fn moves_by_the_chart(before: Progress, after: Progress, attempt: Attempt) -> Bool {
  seen = generator.generate(attempt.recipe).timetable.trains.size
  every skill: Misreading {
    next = after.crowding(skill).trains
    if attempt.verdict == :right and skill == attempt.recipe.trap {
      after.has_mastered(skill) == (seen == 11)
        and (seen, next) is (3, 5) | (5, 8) | (8, 11) | (11, 11)
    } else if attempt.verdict == :misread(skill) {
      after.rung(skill) <= before.rung(skill)
        and not after.has_mastered(skill)
        and (next < seen or next == 3)
    } else {
      after.rung(skill) == before.rung(skill)
    }
  }
}

// Only a chart's recipe is saved, so an answer from another version of the page may not fit it, and
// this is then none. A missed crossover that was saved as a misreading fits, as the slip that it
// is.
pub fn Attempt.as_marked_today(self) -> Attempt? {
  spec today = Attempt {
    ..self,
    verdict: if @verdict is :misread(:flat | :spacing)
        and verdict.misses_a_crossing(generator.generate(@recipe), @answer) {
      :slip(:overlooked)
    } else {
      @verdict
    },
  }

  claim result == if is_marked_by_its_chart(today) { today } else { none }

  incident = generator.generate(@recipe)
  if not verdict.can_answer(incident, @answer) { return none }
  if @others.any(train => train >= incident.timetable.trains.size) { return none }
  outcome = verdict.judge(incident, @answer)
  was_blamed = @verdict is :misread(:flat | :spacing)
    and @answer == :nobody
    and verdict.crossing_train(incident) is not none
  if outcome == @verdict or was_blamed { Attempt { ..self, verdict: outcome } } else { none }
}

pub type Session {
  pub readonly progress: Progress,
  pub readonly recipe: Recipe,
  // Knowing the trap is half the answer, so it's only named when it's being practised on purpose.
  pub readonly is_trap_named: Bool,
  pub readonly attempt: Attempt?,
  pub readonly answered: Size,
  pub readonly right: Size,
  pub readonly logbook: List<Attempt>,
}
  // A chart that's waiting for its answer is as crowded as its skill's level.
  claim if @attempt is none { @recipe.crowding == @progress.crowding(@recipe.trap) }

  // Once it's answered, the verdict is the one that this chart gives to that answer.
  claim if @attempt is some(attempt) {
    attempt.recipe == @recipe and is_marked_by_its_chart(attempt)
  }

  // A chart that has been answered stays so, and never waits on the desk again, where it would count.
  claim every method {
    every chart: Recipe {
      if (old self).has_answered(chart) { @has_answered(chart) }
    }
  }
  claim if @attempt is none { not @has_answered(@recipe) }

  // Nothing but an answer moves a level or the score.
  claim every method except [record] {
    (@progress, @answered, @right, @logbook) == old (@progress, @answered, @right, @logbook)
  }

// A session as it's stored. It has no claims, since another version of the page may have written
// it, and the trainee shouldn't lose their progress over one answer that no longer fits.
pub data Saved {
  progress: Progress = Progress {},
  recipe: Recipe = first_recipe,
  is_trap_named: Bool = false,
  attempt: Attempt? = none,
  answered: Size = 0,
  right: Size = 0,
  logbook: List<Attempt> = [],
}

pub Saved is Json

pub fn Session.saved(self) -> Saved {
  Session { progress, recipe, is_trap_named, attempt, answered, right, logbook } = self
  Saved { progress, recipe, is_trap_named, attempt, answered, right, logbook }
}

// An answer that doesn't fit the chart on the desk is dropped. It may already have moved the
// trainee up, so the chart that's asked in its place is dealt at the level that they're on now.
pub fn Session.restore(take saved: Saved) -> Session {
  claim result.progress == saved.progress and result.logbook == saved.logbook
  claim (result.answered, result.right) == (saved.answered, saved.right)

  Saved { progress, recipe, is_trap_named, attempt, answered, right, logbook } = take saved
  marked = if attempt is some(kept) and kept.recipe == recipe {
    kept.as_marked_today()
  } else {
    none
  }

  Session {
    recipe: if marked is not none {
      recipe
    } else {
      Recipe { ..recipe, crowding: progress.crowding(recipe.trap) }
    },
    attempt: marked,
    progress,
    is_trap_named,
    answered,
    right,
    logbook,
  }
}

// A session comes back from storage as it was, so a reload gives no second try.
pub proof fn restores_what_was_saved(session: Session) {
  claim if Session.restore(session.saved()) returns restored { restored == session }
}

// Marks and records an answer, if it's to the chart on the desk. Another tab may have moved on from
// that.
pub fn Session.record(edit self, recipe: Recipe, answer: Answer, others: [Size] = []) {
  require every train in others { train < recipe.crowding.trains }

  // A chart counts once, so nobody can climb by answering again after seeing the truth.
  claim if old @attempt is not none or recipe != old @recipe { identical(self, old self) }
  claim if recipe == old @recipe { @attempt is not none }

  // Otherwise this very answer is kept, scored, and put at the top of the logbook.
  claim if old @attempt is none and recipe == old @recipe {
    @attempt is some(kept)
      and (kept.recipe, kept.answer, kept.number) == (recipe, answer, @answered)
      and kept.others == others
      and @answered == old @answered + 1
      and @right == old @right + (if kept.verdict == :right { 1 } else { 0 })
      and @logbook == [kept] + (old @logbook)[..min(old @logbook.size, 49)]
      and moves_by_the_chart(old @progress, @progress, kept)
  }

  if @attempt is not none or recipe != @recipe { return }
  outcome = verdict.judge(generator.generate(recipe), answer)
  @answered += 1
  if outcome == :right { @right += 1 }
  @progress.learn(recipe.trap, outcome)
  attempt = Attempt { number: @answered, recipe, answer, others: others.list(), verdict: outcome }
  @attempt = attempt
  @logbook.insert(0, attempt)
  @logbook.truncate(logbook_size)
}

// Moves on from a chart that has been answered.
pub fn Session.advance(edit self, seed: Size) {
  claim if old @attempt is none { identical(self, old self) }
  claim if old @attempt is some(answered) {
    @attempt is none and @recipe.seed == seed and match answered.verdict {
      :misread(skill) => @recipe.trap == skill and @is_trap_named
      :slip(_) => @recipe.trap == answered.recipe.trap and not @is_trap_named
      :right => not @is_trap_named
        and every skill: Misreading { @progress.rung(@recipe.trap) <= @progress.rung(skill) }
    }
  }

  attempt = @attempt else return
  trap = @progress.next_trap(attempt.recipe.trap, attempt.verdict, seed)
  @deal(trap, seed, attempt.verdict is :misread(_))
}

pub fn Session.practise(edit self, skill: Misreading, seed: Size) {
  claim @attempt is none and (@recipe.trap, @recipe.seed) == (skill, seed) and @is_trap_named

  @deal(skill, seed, true)
}

pub fn Session.has_answered(self, chart: Recipe) -> Bool {
  @attempt?.recipe == chart or @logbook.any(entry => entry.recipe == chart)
}

// Whether a chart from a link may go on the desk, where its answer moves the trainee up or down.
pub fn Session.would_count(self, chart: Recipe) -> Bool {
  chart.crowding == @progress.crowding(chart.trap) and not @has_answered(chart)
}

// Puts a chart from a link in place of the one on the desk, if it would count.
pub fn Session.take_up(edit self, chart: Recipe) {
  spec is_at_level = chart.crowding.trains == old @progress.crowding(chart.trap).trains
  spec is_new = old @attempt?.recipe != chart
    and every entry in old @logbook { entry.recipe != chart }
  claim if is_at_level and is_new {
    @recipe == chart and @attempt is none and not @is_trap_named
  } else {
    identical(self, old self)
  }

  if @would_count(chart) { @put_on_desk(chart, false) }
}

fn Session.deal(edit self, trap: Misreading, seed: Int, is_trap_named: Bool) {
  @put_on_desk(Recipe.dealt(trap, @progress.crowding(trap), seed), is_trap_named)
}

fn Session.put_on_desk(edit self, chart: Recipe, is_trap_named: Bool) {
  proved require chart.crowding == @progress.crowding(chart.trap)

  @recipe = chart
  @is_trap_named = is_trap_named
  @attempt = none
}
