// The rules of a session: the trainee's progress, the chart on the desk, the logbook, and which
// charts have been answered.
import ./attempt { Attempt, Marked, is_marked_by_its_chart }
import ./generator { Recipe }
import ./older_saves
import ./progress { Progress }
import ./saved { Saved }
import ./verdict { Answer, Misreading, Verdict }

const logbook_size = 50

// How an answer moves each skill, by the trains that were really on its chart.
spec fn moves_by_the_chart(before: Progress, after: Progress, attempt: Attempt) -> Bool {
  trains = generator.generate(attempt.recipe).timetable.trains.size
  every skill: Misreading {
    next_trains = after.crowding(skill).trains
    if attempt.verdict == :right and skill == attempt.recipe.trap {
      after.has_mastered(skill) == (trains == 11)
        and (trains, next_trains) is (3, 5) | (5, 8) | (8, 11) | (11, 11)
    } else if attempt.verdict == :misread(skill) {
      after.rung(skill) <= before.rung(skill)
        and not after.has_mastered(skill)
        and (next_trains < trains or next_trains == 3)
    } else {
      after.rung(skill) == before.rung(skill)
    }
  }
}

pub type Session {
  pub readonly progress: Progress,
  pub readonly recipe: Recipe,
  // Knowing the trap is half the answer, so it's only named after Practise or a misreading.
  pub readonly is_trap_named: Bool,
  pub readonly attempt: Attempt?,
  // The score, which is of the answers that counted.
  pub readonly answer_count: Size,
  pub readonly right_count: Size,
  pub readonly logbook: List<Attempt>,
  // Every chart whose truth has been shown, even if it was just for practice.
  answered_charts: Set<Recipe>,
}
  // A chart that's waiting for its answer is as crowded as its skill's level.
  claim if @attempt is none { @recipe.crowding == @progress.crowding(@recipe.trap) }

  // Once it's answered, the verdict is the one that this chart gives to that answer.
  claim if @attempt is some(attempt) {
    attempt.recipe == @recipe and is_marked_by_its_chart(attempt.marked())
  }

  // A chart that has been answered stays so, and never waits on the desk again.
  claim every method {
    every chart: Recipe {
      if (old self).has_answered(chart) { @has_answered(chart) }
    }
  }
  claim @has_answered(@recipe) == (@attempt is not none)
  claim every entry in @logbook { @has_answered(entry.recipe) }

  // Nothing but an answer moves a level or the score, or uses up a chart.
  claim every method except [record, record_linked] {
    (@progress, @answer_count, @right_count, @logbook)
        == old (@progress, @answer_count, @right_count, @logbook)
      and @answered_charts == old @answered_charts
  }

  // Whatever moves a level or the score is the first answer to a chart at the trainee's level.
  claim every method {
    if (@progress, @answer_count, @right_count, @logbook)
        != old (@progress, @answer_count, @right_count, @logbook) {
      (old self).worth(@recipe) == :counts and @has_answered(@recipe)
    }
  }

// Whether an answer to a chart moves the trainee up or down, or else why it's just for practice.
pub type Worth = counts | other_level | repeat

pub fn Session.saved(self) -> Saved {
  Session {
    progress,
    recipe,
    is_trap_named,
    attempt,
    answer_count,
    right_count,
    logbook,
    answered_charts,
  } = self

  Saved {
    progress,
    recipe,
    is_trap_named,
    attempt,
    answer_count,
    right_count,
    logbook,
    answered_charts,
  }
}

// An answer that doesn't fit the chart on the desk is dropped. It may already have moved the
// trainee up, so the chart that's asked in its place is a new one, at their present level.
pub fn Session.restore(take saved: Saved) -> Session {
  claim result.progress == saved.progress and result.logbook == saved.logbook
  claim (result.answer_count, result.right_count) == (saved.answer_count, saved.right_count)
  claim every chart: Recipe {
    result.has_answered(chart)
      == (saved.answered_charts.has(chart)
        or result.attempt?.recipe == chart
        or any entry in saved.logbook { entry.recipe == chart })
  }

  attempt = older_saves.desk_attempt(saved)
  answered_charts = older_saves.answered_charts(saved, attempt)
  Saved { progress, recipe, is_trap_named, answer_count, right_count, logbook, .. } = saved
  Session {
    recipe: if attempt is not none {
      recipe
    } else {
      first_unanswered(
        Recipe { ..recipe, crowding: progress.crowding(recipe.trap) },
        answered_charts,
      )
    },
    attempt,
    progress,
    is_trap_named,
    answer_count,
    right_count,
    logbook,
    answered_charts,
  }
}

// This chart, or if it has been answered, the next like it that hasn't. Any seed will do for that.
fn first_unanswered(wanted: Recipe, answered_charts: Set<Recipe>) -> Recipe {
  claim not answered_charts.has(result) and result == Recipe { ..wanted, seed: result.seed }
  claim result == wanted or answered_charts.has(wanted)

  var chart = wanted
  while answered_charts.has(chart) { chart.seed = chart.seed +% 1 }
  chart
}

// A session comes back from storage as it was, so a reload gives no second try.
pub proof fn restores_what_was_saved(session: Session) {
  claim if Session.restore(session.saved()) returns restored { restored == session }
}

// This very answer to the chart on the desk is kept, scored, and put at the top of the logbook.
spec fn is_scored(before: Session, after: Session, answer: Answer, others: [Size]) -> Bool {
  after.attempt is some(kept)
    and (kept.recipe, kept.answer, kept.number) == (after.recipe, answer, after.answer_count)
    and kept.others == others
    and after.answer_count == before.answer_count + 1
    and after.right_count == before.right_count + (if kept.verdict == :right { 1 } else { 0 })
    and after.logbook == [kept] + before.logbook[..min(before.logbook.size, 49)]
    and moves_by_the_chart(before.progress, after.progress, kept)
}

// Marks and records an answer, if it's to the chart on the desk. Another tab may have moved on from
// that.
pub fn Session.record(edit self, recipe: Recipe, answer: Answer, others: [Size] = []) {
  require every train in others { train < recipe.crowding.trains }

  // A chart counts once, so nobody can climb by answering again after seeing the truth.
  claim if old @attempt is not none or recipe != old @recipe { identical(self, old self) }
  claim if recipe == old @recipe { @attempt is not none }
  claim every chart: Recipe {
    if chart != recipe { @has_answered(chart) == (old self).has_answered(chart) }
  }

  claim if old @attempt is none and recipe == old @recipe {
    @recipe == recipe and is_scored(old self, self, answer, others)
  }

  if @attempt is not none or recipe != @recipe { return }
  marked = Marked(recipe, answer, others)
  @answer_count += 1
  if marked.verdict == :right { @right_count += 1 }
  @progress.learn(recipe.trap, marked.verdict)
  attempt = marked.numbered(@answer_count)
  @attempt = attempt
  @logbook.insert(0, attempt)
  @logbook.truncate(logbook_size)
  @answered_charts.add(recipe)
}

// Takes an answer to a chart from a link, whatever is on the desk by now, and returns its worth.
pub fn Session.record_linked(edit self, chart: Recipe, answer: Answer, others: [Size]) -> Worth {
  require every train in others { train < chart.crowding.trains }
  claim result == (old self).worth(chart)
  claim every other: Recipe {
    @has_answered(other) == (other == chart or (old self).has_answered(other))
  }

  claim if result == :counts {
    @recipe == chart and is_scored(old self, self, answer, others)
  } else {
    identical(self, Session { ..old self, answered_charts: @answered_charts })
  }

  worth = @worth(chart)
  if worth == :counts {
    @take_up(chart)
    @record(chart, answer, others: others)
  } else {
    @answered_charts.add(chart)
  }

  worth
}

// The chart that waits on the desk is this seed's, unless that one has been answered.
spec fn is_dealt(session: Session, seed: Size) -> Bool {
  session.attempt is none
    and (session.recipe.seed == seed or session.has_answered(Recipe { ..session.recipe, seed }))
}

// Moves on from a chart that has been answered.
pub fn Session.advance(edit self, seed: Size) {
  claim if old @attempt is none { identical(self, old self) }
  claim if old @attempt is some(last) {
    is_dealt(self, seed) and match last.verdict {
      :misread(skill) => @recipe.trap == skill and @is_trap_named
      :slip(_) => @recipe.trap == last.recipe.trap and not @is_trap_named
      :right => not @is_trap_named
        and every skill: Misreading { @progress.rung(@recipe.trap) <= @progress.rung(skill) }
    }
  }

  attempt = @attempt else return
  trap = @progress.next_trap(attempt.recipe.trap, attempt.verdict, seed)
  @deal(trap, seed, attempt.verdict is :misread(_))
}

// Deals a chart for the Practise button. Its answer counts like any other.
pub fn Session.practise(edit self, skill: Misreading, seed: Size) {
  claim is_dealt(self, seed) and @recipe.trap == skill and @is_trap_named

  @deal(skill, seed, true)
}

pub fn Session.has_answered(self, chart: Recipe) -> Bool { @answered_charts.has(chart) }

pub fn Session.worth(self, chart: Recipe) -> Worth {
  spec is_at_level = chart.crowding.trains == @progress.crowding(chart.trap).trains
  claim (result == :counts) == (is_at_level and not @has_answered(chart))

  if @has_answered(chart) { return :repeat }
  if chart.crowding == @progress.crowding(chart.trap) { :counts } else { :other_level }
}

// Puts a chart from a link in place of the one on the desk, if it would count.
pub fn Session.take_up(edit self, chart: Recipe) {
  claim if (old self).worth(chart) == :counts {
    @recipe == chart and @attempt is none and not @is_trap_named
  } else {
    identical(self, old self)
  }

  if @worth(chart) == :counts { @put_on_desk(chart, false) }
}

fn Session.deal(edit self, trap: Misreading, seed: Int, is_trap_named: Bool) {
  chart = Recipe.dealt(trap, @progress.crowding(trap), seed)
  @put_on_desk(first_unanswered(chart, @answered_charts), is_trap_named)
}

fn Session.put_on_desk(edit self, chart: Recipe, is_trap_named: Bool) {
  proved require @worth(chart) == :counts

  @recipe = chart
  @is_trap_named = is_trap_named
  @attempt = none
}
