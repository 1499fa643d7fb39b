// How far the trainee has got with each misreading, and which chart they should see next.
import json { Json }
import ./generator { Crowding }
import ./verdict { Misreading, Verdict }

// Each right answer climbs a rung. The first four are the levels of crowding, and reading the most
// crowded chart reaches the fifth.
pub const top_rung = 4
pub type Rung = Int where 0 <= it <= top_rung

// A newcomer starts one rung up, so that there's a thinner chart to fall back to.
pub data Progress { flat: Rung = 1, opposite: Rung = 1, spacing: Rung = 1, parallel: Rung = 1 }
pub Progress is Json

pub fn Progress.rung(self, skill: Misreading) -> Rung {
  match skill {
    :flat => @flat
    :opposite => @opposite
    :spacing => @spacing
    :parallel => @parallel
  }
}

fn Progress.set_rung(edit self, skill: Misreading, rung: Rung) {
  match skill {
    :flat => @flat = rung
    :opposite => @opposite = rung
    :spacing => @spacing = rung
    :parallel => @parallel = rung
  }
}

pub fn Progress.crowding(self, skill: Misreading) -> Crowding {
  match @rung(skill) {
    0 => :dawn
    1 => :midday
    2 => :evening
    else => :crush
  }
}

pub fn Progress.has_mastered(self, skill: Misreading) -> Bool { @rung(skill) == top_rung }

pub fn Progress.is_complete(self) -> Bool { Misreading.all.all(skill => @has_mastered(skill)) }

// Takes in the verdict on the chart that was set for `trap`.
pub fn Progress.learn(edit self, trap: Misreading, verdict: Verdict) {
  // A misreading's next chart has fewer trains than the one that was misread, if any has.
  claim if verdict is :misread(skill) {
    @crowding(skill) == :dawn or @crowding(skill).trains < (old self).crowding(trap).trains
  }

  // A right answer skips no level, since it moves its skill up exactly one step.
  claim if verdict == :right and not (old self).has_mastered(trap) {
    @rung(trap) == old @rung(trap) + 1
  }

  // A wrong answer never moves anyone up, and a right one never moves them down.
  claim every skill: Misreading {
    if verdict == :right {
      @rung(skill) >= old @rung(skill)
    } else {
      @rung(skill) <= old @rung(skill)
    }
  }

  // Only a right answer on its own most crowded chart masters a skill.
  claim every skill: Misreading {
    if @has_mastered(skill) and not (old self).has_mastered(skill) {
      verdict == :right and skill == trap and (old self).crowding(trap) == :crush
    }
  }

  // Reading that chart is enough, and making the misreading again takes its mastery away.
  claim if verdict == :right and (old self).crowding(trap) == :crush { @has_mastered(trap) }
  claim if verdict is :misread(skill) { not @has_mastered(skill) }

  // Only the skill that was read or misread moves, so a slip leaves every level alone.
  claim every skill: Misreading {
    @rung(skill) == old @rung(skill)
      or verdict == :misread(skill)
      or (verdict == :right and skill == trap)
  }

  match verdict {
    :right => @set_rung(trap, min(@rung(trap) + 1, top_rung))
    :misread(skill) => {
      thinner = min(min(@rung(skill), @rung(trap)), top_rung - 1) - 1
      @set_rung(skill, max(thinner, 0))
    }
    :slip(_) => return
  }
}

// A misreading's skill comes next, and a slip gets another chart of the same kind. Otherwise it's
// the weakest skill's turn, and `roll` picks among equals.
pub fn Progress.next_trap(self, trap: Misreading, verdict: Verdict, roll: Size) -> Misreading {
  claim if verdict is :misread(skill) { result == skill }
  claim if verdict is :slip(_) { result == trap }
  claim if verdict == :right {
    every skill: Misreading { @rung(result) <= @rung(skill) }
  }

  match verdict {
    :misread(skill) => skill
    :slip(_) => trap
    :right => {
      lowest = min(min(@flat, @opposite), min(@spacing, @parallel))
      weakest = Misreading.all.filter(skill => @rung(skill) == lowest)
      weakest[roll % weakest.size]
    }
  }
}
