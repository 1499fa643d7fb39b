// What the board plays: the run up to the delay before an answer, and both scenes after it.
import ./attempt { Marked }
import ./exercise { Exercise }
import ./reading
import ./scene { Scene }

// It plays by itself from `start` through `stops`, which are the moments worth seeing, and can be
// wound on as far as `limit`.
pub data Replay { truth: Scene, yours: Scene?, start: F64, stops: List<F64>, limit: F64 }

pub fn Replay.new(exercise: Exercise, marked: Marked?) -> Replay {
  truth = scene.truth(exercise)
  delayed = F64(exercise.incident.booked_stop().leave)

  // Any later minute would begin to give the answer away.
  answered = marked else return Replay {
    truth,
    yours: none,
    start: max(delayed - 8.0, 0.0),
    stops: [delayed],
    limit: delayed,
  }

  yours = reading.replay(exercise, answered.answer, answered.verdict)
  decided = truth.holds.first()?.minute else F64(exercise.incident.late_train().last_call().arrive)
  ends = yours.ends else decided
  Replay {
    truth,
    yours,
    start: max(min(delayed, ends - 2.0) - 2.0, 0.0),
    stops: if ends == decided { [ends] } else { [min(ends, decided), max(ends, decided)] },
    limit: F64(exercise.span),
  }
}

// Where Play goes from here. After the last stop it carries on, to show the knock-on.
pub fn Replay.stops_after(self, minute: F64) -> List<F64> {
  ahead = @stops.filter(stop => stop > minute)
  if ahead.is_empty() { [@limit] } else { ahead }
}
