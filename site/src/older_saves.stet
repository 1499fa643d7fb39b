// The allowances for progress that another version of the page saved. A field that it lacks needs
// none, since that takes its default.
import ./attempt { Attempt, is_marked_by_its_chart }
import ./generator { Recipe }
import ./incident { Incident }
import ./saved { Saved }
import ./verdict

// A missed crossover was once marked as one of these misreadings, and is now a slip.
spec fn with_crossing_excused(kept: Attempt) -> Attempt {
  is_excused = kept.verdict is :misread(:flat | :spacing)
    and verdict.misses_a_crossing(generator.generate(kept.recipe), kept.answer)
  Attempt { ..kept, verdict: if is_excused { :slip(:overlooked) } else { kept.verdict } }
}

// A saved attempt as it's shown now, or none if its chart doesn't bear it out. Only the chart's
// recipe is saved, and another version of the page may have made a different chart from that.
pub fn as_marked_today(kept: Attempt) -> Attempt? {
  spec today = with_crossing_excused(kept)
  claim result == if is_marked_by_its_chart(today.marked()) { today } else { none }

  incident = generator.generate(kept.recipe)
  if not names_its_trains(kept, incident) { return none }

  outcome = verdict.judge(incident, kept.answer)
  if outcome == kept.verdict { return kept }
  if blames_a_missed_crossing(kept, incident) { return Attempt { ..kept, verdict: outcome } }
  none
}

fn names_its_trains(kept: Attempt, incident: Incident) -> Bool {
  verdict.can_answer(incident, kept.answer)
    and kept.others.all(train => train < incident.timetable.trains.size)
}

fn blames_a_missed_crossing(kept: Attempt, incident: Incident) -> Bool {
  kept.verdict is :misread(:flat | :spacing)
    and kept.answer == :nobody
    and verdict.crossing_train(incident) is not none
}

// The answer to the chart on the desk, which is dropped if it doesn't fit that chart.
pub fn desk_attempt(saved: Saved) -> Attempt? {
  kept = try saved.attempt
  if kept.recipe == saved.recipe { as_marked_today(kept) } else { none }
}

// Progress from before these were listed knows them only by its logbook and its desk.
pub fn answered_charts(saved: Saved, on_desk: Attempt?) -> Set<Recipe> {
  var charts = copy saved.answered_charts
  charts.extend(saved.logbook.map(entry => entry.recipe))
  if on_desk is some(attempt) { charts.add(attempt.recipe) }
  charts
}
