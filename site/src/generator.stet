// Makes up a chart that tempts its reader into one misreading.
//
// A link or a save holds only a chart's recipe, so the order of the random draws here is what keeps
// it alive. Adding, dropping or moving a draw changes old charts, and so does changing which tries
// are accepted. To deal other charts, add a series, as series.stet says.
import json { Json }
import random { Rng }
import ./booking { Booking }
import ./four_tracks
import ./incident { Conflict, Incident }
import ./railway { Service, Station, Direction, Train }
import ./running
import ./series { Series }
import ./timetable { Timetable }
import ./verdict { Answer, Misreading }

// Every chart fits in one hour of the clock, with room for the last train to run off the strip.
pub const last_minute = 54

// From the thinnest chart to the most crowded. Links' codes count on these four, in this order.
pub table Crowding | title: Str   | trains: Int | hour: Int {
  dawn             | "Dawn"       | 3           | 5
  midday           | "Midday"     | 5           | 12
  evening          | "Evening"    | 8           | 16
  crush            | "Crush hour" | 11          | 18
}

// The same recipe always gives the same chart, so this is all that has to be saved. `trap` and
// `is_mixed` are how its series is stored, so go by `Recipe.of` and `Recipe.series`.
pub data Recipe { trap: Misreading, crowding: Crowding, seed: Int, is_mixed: Bool = false }
  where trap == :flat or not is_mixed

pub Recipe is Json
pub Crowding is Json

pub fn Recipe.of(series: Series, crowding: Crowding, seed: Int) -> Recipe {
  Recipe { trap: series.trap, crowding, seed, is_mixed: series.is_mixed }
}

pub fn Recipe.series(self) -> Series { series.stored_as(@trap, @is_mixed) }

// The chart that the drill deals for this seed.
pub fn Recipe.dealt(trap: Misreading, crowding: Crowding, seed: Int) -> Recipe {
  Recipe.of(series.dealt_for(trap), crowding, seed)
}

// How many of the trains go the late train's way. The rest come the other way.
table trains_going_the_late_way(trap: Misreading, crowding: Crowding) -> Int {
  :opposite | :dawn or :midday => 2
  :opposite | :evening         => 3
  :opposite | :crush           => 5
  :parallel | :midday          => 4
  :parallel | :evening         => 6
  :parallel | :crush           => 7
  _         | :dawn            => 3
  :flat     | :midday          => 3
  :spacing  | :midday          => 4
  _         | :evening         => 5
  _         | :crush           => 6
}

// What the answer is like. Without this, nearly every answer would be the station of the delay.
// On four tracks, it says who is held first, and whether that has to turn on the crossing train.
type Twist =
  | plain
  | nobody_held
  | on_the_flat
  | farther_on
  | tie
  | among_four(Held, by_crossing: Bool)

type Held = nobody | next_train | another_train

// Some twists are rare, so the search drops its twist after this many timetables.
const tries_with_twist = 400

// Makes timetables and delays at random, until one of them suits.
pub fn generate(recipe: Recipe) -> Incident {
  claim result.timetable.trains.size == recipe.crowding.trains
  claim if recipe.trap == :parallel { four_tracks.has_decoy(result) }

  var rng = random.new(recipe.seed)
  twist = pick_twist(edit rng, recipe)
  direction = if rng.chance(0.5) { Direction.down } else { Direction.up }
  var tries = 0
  loop {
    tries += 1
    timetable = book_timetable(edit rng, recipe, direction)
    if not is_presentable(timetable.trains) { continue }
    for incident in some_delays(edit rng, timetable, direction) {
      if tries < tries_with_twist and not has_twist(incident, twist) { continue }
      if sets_trap(incident, recipe) and is_fair(incident) { return incident }
    }
  }
}

fn pick_twist(edit rng: Rng, recipe: Recipe) -> Twist {
  match recipe.series() {
    :plain_flat => :plain
    :mixed_flat if rng.chance(0.55) => :on_the_flat
    :mixed_flat => if rng.chance(0.5) { :nobody_held } else { :farther_on }
    :opposite if has_siding_trains(recipe.crowding) and rng.chance(0.4) => :tie
    :opposite => if rng.chance(0.35) { :nobody_held } else { :farther_on }
    :spacing => if rng.chance(0.75) { :farther_on } else { :plain }
    :parallel => {
      held: Held = if rng.chance(0.25) {
        :nobody
      } else if rng.chance(0.42) {
        :next_train
      } else {
        :another_train
      }

      :among_four(held, by_crossing: rng.chance(0.4))
    }
  }
}

// A tie needs two trains to come up behind the late one at once, so it needs the siding.
fn has_siding_trains(crowding: Crowding) -> Bool { crowding is :evening | :crush }

fn book_timetable(edit rng: Rng, recipe: Recipe, late_direction: Direction) -> Timetable {
  claim result.trains.size == recipe.crowding.trains

  var timetable = Timetable(if rng.chance(0.6) { 3 } else { 4 })
  sharing = trains_going_the_late_way(recipe.trap, recipe.crowding)
  opposing = recipe.crowding.trains - sharing
  if recipe.trap == :parallel {
    four_tracks.book(edit rng, edit timetable, late_direction, sharing, opposing)
    return timetable
  }

  siding_chance = if has_siding_trains(recipe.crowding) { 0.2 } else { 0.0 }
  for _ in 0..sharing {
    book_on_two_tracks(edit rng, edit timetable, late_direction, 3, siding_chance)
  }

  // The fewer trains come the other way, the more they're spread out.
  for _ in 0..opposing {
    book_on_two_tracks(edit rng, edit timetable, late_direction.opposite(), 15 / opposing, 0.0)
  }

  timetable
}

// Books a train as early as the gap allows, and then up to `most_slack` minutes later.
fn book_on_two_tracks(
  edit rng: Rng,
  edit timetable: Timetable,
  direction: Direction,
  most_slack: Int,
  siding_chance: F64,
) {
  claim timetable.trains.size == old timetable.trains.size + 1

  // The siding holds one train, which leaves behind some other.
  has_siding = timetable.trains.any(train => train.direction == direction)
    and not timetable.trains.any(train => train.starts_from_siding())
  origin: Station? = if has_siding and rng.chance(siding_chance) { :bandra } else { none }
  service = if rng.chance(0.45) { Service.fast } else { Service.stopping }
  booking = Booking { direction, service, origin }
  start = booking.earliest_start(timetable) + rng.between(0, most_slack)
  booking.add_to(edit timetable, start)
}

fn is_presentable(trains: [Train]) -> Bool {
  fits_the_hour(trains)
    and Service.all.all(service => trains.any(train => train.service == service))
}

fn fits_the_hour(trains: [Train]) -> Bool {
  trains.all(train => train.last_call().arrive <= last_minute)
}

// Delays on the way, never at either end, to trains that have another behind them. This direction's
// trains were booked first, so they have the lowest indexes.
fn some_delays(edit rng: Rng, timetable: Timetable, direction: Direction) -> List<Incident> {
  claim every incident in result { incident.timetable == timetable }

  leaders = timetable.trains.count(train => train.direction == direction) - 1
  List.filled_by(16, _ => {
    late = rng.below(leaders)
    stop = rng.between(1, timetable.trains[late].calls.size - 2)
    Incident { timetable, late, stop, minutes: rng.between(2, 9) }
  })
}

fn has_twist(incident: Incident, twist: Twist) -> Bool {
  firsts = incident.first_conflicts()
  match twist {
    :plain => true
    :nobody_held => firsts.is_empty()
    :on_the_flat => holds_on_the_flat(incident, firsts)
    :farther_on => firsts.any(first => first.station != incident.booked_stop().station)
    :tie => firsts.size > 1
    :among_four(held, by_crossing) => held == who_is_held(incident, firsts)
      and (not by_crossing or four_tracks.turns_on_the_crossing(incident))
  }
}

fn who_is_held(incident: Incident, firsts: [Conflict]) -> Held {
  if firsts.is_empty() { return :nobody }
  if four_tracks.holds_the_next_train(incident) { :next_train } else { :another_train }
}

fn holds_on_the_flat(incident: Incident, firsts: [Conflict]) -> Bool {
  firsts.any(first => verdict.is_on_the_flat(incident, first))
}

// Whether the chart gives its reader the chance to make its misreading. A mixed one needn't, since
// that would give its answer away.
fn sets_trap(incident: Incident, recipe: Recipe) -> Bool {
  firsts = incident.first_conflicts()
  match recipe.series() {
    :plain_flat => has_far_to_go(incident) and holds_on_the_flat(incident, firsts)
    :mixed_flat => has_far_to_go(incident)
    :opposite => passes_another_before(incident, firsts.first()?.minute else last_minute)
    :spacing =>
      firsts.all(first => verdict.has_daylight(incident, first)) and can_show_spacing(incident)
    :parallel => four_tracks.is_followed(incident)
      and not four_tracks.hides_a_line(incident)
      and not four_tracks.decoys(incident).is_empty()
  }
}

// Whether some answer would be recognized as having left out the gap.
fn can_show_spacing(incident: Incident) -> Bool {
  answers = incident.conflicts().map(conflict => Answer.held(conflict.train, conflict.station))
    + [Answer.nobody]
  answers.any(answer => verdict.judge(incident, answer) == :misread(:spacing))
}

// A train that's taken to be moving needs a couple of stations to move through.
fn has_far_to_go(incident: Incident) -> Bool {
  incident.stop + 2 < incident.booked_train().calls.size
}

// Whether the late train, once it's delayed, shares a station with a train going the other way.
fn passes_another_before(incident: Incident, deadline: Int) -> Bool {
  late = incident.late_train()
  incident.timetable.trains.any(
    other => other.direction != late.direction and late.calls.any(call => {
      passing = other.call_at(call.station) else return false
      minute = max(call.arrive, passing.arrive)
      incident.booked_stop().leave < minute < deadline and minute <= min(call.leave, passing.leave)
    })
  )
}

fn is_fair(incident: Incident) -> Bool {
  incident.first_conflicts()
      .all(first => comes_from_behind(incident, first) and can_be_pointed_at(incident, first))
    and fits_the_hour(running.actual_trains(incident))
}

// A real controller might let a train out of the siding, or over the crossover, ahead of the late
// one, so no first conflict depends on keeping it back. A later knock-on may.
fn comes_from_behind(incident: Incident, conflict: Conflict) -> Bool {
  incident.late_train().call_at(conflict.station) is some(call) and call.arrive <= conflict.minute
}

// If a train on another track shared the right answer's point, a click there might name that.
fn can_be_pointed_at(incident: Incident, conflict: Conflict) -> Bool {
  not incident.timetable.trains.any(other => {
    call = other.call_at(conflict.station) else return false
    not other.shares_track(incident.booked_train(), conflict.station)
      and call.arrive <= conflict.minute <= call.leave
  })
}
