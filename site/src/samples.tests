// Incidents that are small enough to work out by hand, for other tests to share.
import ./attempt { Marked }
import ./exercise { Exercise }
import ./generator { Crowding, Recipe }
import ./incident { Incident }
import ./railway { Station, Track, Train }
import ./replay { Replay }
import ./timetable { Timetable }
import ./verdict { Answer }

pub const down_slow = Track { direction: :down, line: :slow }
pub const down_fast = Track { direction: :down, line: :fast }
pub const up_slow = Track { direction: :up, line: :slow }

pub fn exercise_of(incident: Incident) -> Exercise {
  Exercise { recipe: Recipe { trap: :flat, crowding: :dawn, seed: 0 }, incident, span: 40 }
}

// The first Parallel tracks chart of this level that suits.
pub fn chart_where(crowding: Crowding, suits: fn(Exercise) -> Bool) -> Exercise {
  for seed in 0..400 {
    exercise = Exercise(Recipe { trap: :parallel, crowding, seed })
    if suits(exercise) { return exercise }
  }

  panic("No chart suits.")
}

pub fn all_answers(incident: Incident) -> List<Answer> {
  var answers: List<Answer> = [:nobody]
  for index, train in incident.timetable.trains {
    if index != incident.late {
      answers.extend(train.calls.map(call => Answer.held(index, call.station)))
    }
  }

  answers
}

// The first of a chart's right answers.
pub fn right_answer(recipe: Recipe) -> Answer {
  first = generator.generate(recipe).first_conflicts().first() else return :nobody
  :held(first.train, first.station)
}

// What the board plays once this answer has been given, or before any.
pub fn replay_of(exercise: Exercise, given: Answer?) -> Replay {
  answer = given else return Replay(exercise, none)
  outcome = verdict.judge(exercise.incident, answer)
  Replay(exercise, Marked { recipe: exercise.recipe, answer, verdict: outcome })
}

// Play carries on from the last stop to the limit, and stops there too.
pub fn stops_of(film: Replay) -> List<F64> { film.stops + [film.limit] }

fn timetable_of(trains: [Train]) -> Timetable {
  var timetable = Timetable(3)
  for train in trains {
    if not timetable.add(train) { panic("The sample breaks its gap.") }
  }

  timetable
}

// S1 is delayed at Mahim, where it's booked from 5 to 6. F3 follows it, and S2 comes the other way.
//
//          Dadar  Matunga  Mahim  Bandra  Khar   Santacruz  Vile Parle  Andheri
//     S1   0      2-3      5-6    8-9     11-12  14-15      17-18       20
//     F3   16     17       18     19-20   21     22         23          24
//     S2   22     19-20    16-17  13-14   10-11  7-8        4-5         2
pub fn fast_behind_stopping(minutes: Size) -> Incident {
  trains = [Train(:down, :stopping, 0), Train(:down, :fast, 16), Train(:up, :stopping, 2)]
  Incident { timetable: timetable_of(trains), late: 0, stop: 2, minutes }
}

// S3 is delayed at Mahim, where it's booked from 9 to 10. F1 is ahead, and S5 and S7 are behind.
//
//          Dadar  Matunga  Mahim  Bandra  Khar   Santacruz  Vile Parle  Andheri
//     S3   4      6-7      9-10   12-13   15-16  18-19      21-22       24
//     S5   9      11-12    14-15  17-18   20-21  23-24      26-27       29
//     S7   14     16-17    19-20  22-23   25-26  28-29      31-32       34
pub fn queue_of_stopping(minutes: Size) -> Incident {
  trains = [
    Train(:down, :fast, 0), Train(:down, :stopping, 4), Train(:down, :stopping, 9),
    Train(:down, :stopping, 14),
  ]
  Incident { timetable: timetable_of(trains), late: 1, stop: 2, minutes }
}

// F1 leaves Mahim at 7 in place of 2, and Bandra at 9. At 8, F3 is due out of the siding at Bandra,
// and S5 is due at Mahim.
pub fn tie() -> Incident {
  trains = [
    Train(:down, :fast, 0),
    Train(:down, :fast, 8, origin: :bandra),
    Train(:down, :stopping, 3),
  ]
  Incident { timetable: timetable_of(trains), late: 0, stop: 2, minutes: 5 }
}

// S1 is delayed at Bandra. F3 passes it there, and F5 crosses over behind it.
//
//                        Dadar  Matunga  Mahim  Bandra  Khar   Santacruz  Vile Parle  Andheri
//     S1  slow           1      3-4      6-7    9-10    12-13  15-16      18-19       21
//     F3  fast           9      10       11     12-13   14     15         16          17
//     F5  fast to slow   16     17       18     19-20   21     22         23          24
//     F7  fast           19     20       21     22-23   24     25         26          27
//     S2  Up slow        23     20-21    17-18  14-15   11-12  8-9        5-6         3
pub fn crossing_in_behind(minutes: Size) -> Incident {
  trains = [
    Train(:down, :stopping, 1),
    Train(:down, :fast, 9, route: :fast),
    Train(:down, :fast, 16, route: :fast_to_slow),
    Train(:down, :fast, 19, route: :fast),
    Train(:up, :stopping, 3),
  ]
  Incident { timetable: timetable_of(trains), late: 0, stop: 3, minutes }
}

// S1 is delayed, and F3 crosses over to pass it.
//
//                        Dadar  Matunga  Mahim  Bandra  Khar   Santacruz  Vile Parle  Andheri
//     S1  slow           1      3-4      6-7    9-10    12-13  15-16      18-19       21
//     F3  slow to fast   8      9        10     11-12   13     14         15          16
pub fn crossing_to_pass(station: Station, minutes: Size) -> Incident {
  trains = [Train(:down, :stopping, 1), Train(:down, :fast, 8, route: :slow_to_fast)]
  Incident { timetable: timetable_of(trains), late: 0, stop: Int(station), minutes }
}

// F1 leaves Mahim at 9 in place of 3, and Bandra at 11.
//
//                        Dadar  Matunga  Mahim  Bandra  Khar   Santacruz  Vile Parle  Andheri
//     F1  fast to slow   1      2        3      4-5     6      7          8           9
//     S3  slow           3      5-6      8-9    11-12   14-15  17-18      20-21       23
//     F5  fast           9      10       11     12-13   14     15         16          17
pub fn late_and_crossing() -> Incident {
  trains = [
    Train(:down, :fast, 1, route: :fast_to_slow),
    Train(:down, :stopping, 3),
    Train(:down, :fast, 9, route: :fast),
  ]
  Incident { timetable: timetable_of(trains), late: 0, stop: 2, minutes: 6 }
}
