// The code that names a chart in a link, such as "20-34204". People keep links, so a chart's code
// must never change.
import ./generator { Crowding, Recipe }
import ./verdict { Misreading }

// A code is the seed and a tag of five digits. The tag stirs the skill and the level in with the
// seed, so that it gives no hint, and so that a mistyped code doesn't name some other chart.
pub fn code_of(recipe: Recipe) -> Text { "{recipe.seed}-{tag_of(recipe)}" }

// Each series at each level is one kind of chart. There's a series for each skill, and then the
// mixed one of Flat lines.
const levels = Crowding.all.size
const mixed_series = Misreading.all.size
const kinds = (mixed_series + 1) * levels

fn kind_of(recipe: Recipe) -> Int {
  series = if recipe.is_mixed { mixed_series } else { Int(recipe.trap) }
  series * levels + Int(recipe.crowding)
}

// The largest prime that leaves every tag with five digits.
const tags = 89_989

fn tag_of(recipe: Recipe) -> Int {
  claim 10_000 <= result <= 99_999

  10_000 + (recipe.seed.floor_mod(tags) * 48_271 + kind_of(recipe) * 5_407).floor_mod(tags)
}

pub fn read(code: Str) -> Recipe? {
  // Whoever opens a link gets the chart that was sent, and nothing but that code opens it.
  claim every sent: Recipe { (result == sent) == (code == code_of(sent)) }

  (before, after) = code.cut_last('-')
  (seed, tag) = (try before.to_int(), try after?.to_int())
  prove every sent: Recipe {
    if code == code_of(sent) { seed == sent.seed and tag == tag_of(sent) }
  }

  for kind in 0..kinds {
    invariant every sent: Recipe {
      if code == code_of(sent) { kind_of(sent) >= kind }
    }

    is_mixed = kind / levels == mixed_series
    recipe = Recipe {
      trap: if is_mixed { :flat } else { Misreading.all[kind / levels] },
      crowding: Crowding.all[kind % levels],
      seed,
      is_mixed,
    }

    if tag_of(recipe) == tag and code_of(recipe) == code { return recipe }
  }

  none
}

// A code that's cut short names no chart at all.
pub proof fn refuses_what_was_cut_short(recipe: Recipe, size: Size) {
  claim if size < code_of(recipe).size { read(code_of(recipe)[..size]) is none }
}
