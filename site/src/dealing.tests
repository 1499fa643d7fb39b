// The charts that the drill deals, none of which should be worth guessing at.
import random
import ./generator { Crowding }
import ./incident { Incident }
import ./progress { Progress }
import ./saved { Saved }
import ./session { Session }
import ./verdict { Misreading }

// What Practise deals for 400 seeds, of the size that the page draws.
fn dealt(skill: Misreading, crowding: Crowding) -> List<Incident> {
  rung = Int(crowding)
  progress = Progress { flat: rung, opposite: rung, spacing: rung, parallel: rung }
  var rng = random.new(rung), session = Session.restore(Saved { progress })
  var charts = List<Incident>()
  for _ in 0..400 {
    session.practise(skill, rng.below(1_000_000_000))
    charts.push(generator.generate(session.recipe))
  }

  charts
}

test "at each level of Flat lines, the next train at the delay's station is right on about half" {
  set_time_limit(120s)
  var next = 0, nobody = 0, elsewhere = 0
  for incident in dealt(:flat, Crowding.all[each(0..4)]) {
    (firsts, station) = (incident.first_conflicts(), incident.booked_stop().station)
    number = incident.timetable.number(incident.late) + 2
    if firsts.any(it => incident.timetable.number(it.train) == number and it.station == station) {
      next += 1
    }

    if firsts.is_empty() {
      nobody += 1
    } else if firsts.all(it => it.station != station) {
      elsewhere += 1
    }
  }

  expect 45 * 400 <= 100 * next <= 65 * 400
  expect 10 * nobody >= 400 and 10 * elsewhere >= 400
}

// An answer as someone would give it from the question alone, by counting on from the late train's
// number and from the delay's station.
type Guess = nobody | held(numbers_on: Int, stations_on: Int)

fn right_guesses(incident: Incident) -> List<Guess> {
  firsts = incident.first_conflicts()
  if firsts.is_empty() { return [:nobody] }
  firsts.map(
    first => Guess.held(
      incident.timetable.number(first.train) - incident.timetable.number(incident.late),
      (Int(first.station) - Int(incident.booked_stop().station)).abs(),
    )
  )
}

test "no one guess is right on more than 65% of any skill's charts, at any level" {
  set_time_limit(120s)
  skill = Misreading.all[each(0..4)]
  for crowding in Crowding.all {
    var wins = Map<Guess, Int>()
    for guess in dealt(skill, crowding).flat_map(right_guesses) {
      wins.get_or_insert(guess, 0) += 1
    }

    expect wins.all((_, count) => 100 * count <= 65 * 400)
  }
}
