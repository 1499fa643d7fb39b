// An answer that's still being put together.
import ./incident { Incident }
import ./railway { Station }
import ./verdict { Answer }

pub type Draft {
  pub readonly train: Size? = none,
  pub readonly station: Station? = none,
  pub readonly is_nobody: Bool = false,
  pub readonly others: List<Size> = [],
}
  // An arrow key chooses each entry that it passes in a list, so no choice may undo another. Only
  // saying that nobody is held clears them.
  claim every method except [choose_train, toggle_nobody] { @train == old @train }
  claim every method except [choose_station, toggle_nobody] { @station == old @station }
  claim every method except [toggle_other, toggle_nobody] { @others == old @others }

pub fn Draft.new() -> Draft { Draft {} }

// The answer, once there's enough of one to mark.
pub fn Draft.answer(self, incident: Incident) -> Answer? {
  claim if result is some(answer) { verdict.can_answer(incident, answer) }

  // It's the answer that was chosen, and none that can be given is held back.
  claim (result == Answer.nobody) == @is_nobody
  claim every train: Size {
    every station: Station {
      chosen = Answer.held(train, station)
      (result == chosen)
        == (not @is_nobody
          and @train == train
          and @station == station
          and verdict.can_answer(incident, chosen))
    }
  }

  if @is_nobody { return :nobody }
  answer = Answer.held(try @train, try @station)
  if verdict.can_answer(incident, answer) { answer } else { none }
}

// The others that are expected to be touched. The train that's held first doesn't count as one.
pub fn Draft.touched_later(self) -> List<Size> {
  claim every train: Size {
    result.has(train) == (@others.has(train) and @train != train)
  }

  @others.filter(other => other != @train)
}

pub fn Draft.choose_train(edit self, train: Size?) {
  @train = train
  @is_nobody = false
}

pub fn Draft.choose_station(edit self, station: Station?) {
  @station = station
  @is_nobody = false
}

pub fn Draft.toggle_nobody(edit self) { self = Draft { is_nobody: not @is_nobody } }

// Adds or removes a train that's expected to be touched after the first.
pub fn Draft.toggle_other(edit self, train: Size) {
  if @others.has(train) { @others.retain(other => other != train) } else { @others.push(train) }
  @is_nobody = false
}

// The stations that can be named along with the chosen train.
pub fn Draft.stations(self, incident: Incident) -> List<Station> {
  train = @train else return Station.all
  Station.all.filter(station => verdict.can_answer(incident, :held(train, station)))
}
