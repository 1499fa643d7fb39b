// A session as it's stored. older_saves.stet has the allowances that are made in reading one.
import json { Json }
import ./attempt { Attempt }
import ./generator { Recipe }
import ./progress { Progress }

// The first chart is always this one, which has a clear example of a fast train catching up.
pub const first_recipe = Recipe { trap: :spacing, crowding: :midday, seed: 20 }

// It has no claims, since another version of the page may have written it, and the trainee
// shouldn't lose their progress over one answer that no longer fits.
pub data Saved {
  progress: Progress = Progress {},
  recipe: Recipe = first_recipe,
  is_trap_named: Bool = false,
  attempt: Attempt? = none,
  answer_count: Size = 0,
  right_count: Size = 0,
  logbook: List<Attempt> = [],
  answered_charts: Set<Recipe> = Set(),
}

pub Saved is Json {
  answer_count as "answered"
  right_count as "right"
  answered_charts as "seen"
}
