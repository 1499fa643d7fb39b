// The code that names a chart in a link, such as "20-34204". People keep links, so a chart's code
// must never change.
import ./generator { Crowding, Recipe }
import ./series { Series }

// A code is the seed and a tag of five digits. The tag stirs the series and the level in with the
// seed, so that it gives no hint, and so that a mistyped code doesn't name some other chart.
pub fn code_of(recipe: Recipe) -> Text { "{recipe.seed}-{tag_of(recipe)}" }

// Each series at each level is one kind of chart.
fn kind_of(recipe: Recipe) -> Int {
  recipe.series().number * Crowding.all.size + Int(recipe.crowding)
}

// The largest prime that leaves every tag with five digits.
const tags = 89_989

fn tag_of(recipe: Recipe) -> Int {
  claim 10_000 <= result <= 99_999

  10_000 + (recipe.seed.floor_mod(tags) * 48_271 + kind_of(recipe) * 5_407).floor_mod(tags)
}

pub fn read(code: Str) -> Recipe? {
  // Whoever opens a link gets the chart that was sent, and nothing but that code opens it.
  claim every sent: Recipe { (result == sent) == (code == code_of(sent)) }

  (before, after) = code.cut_last('-')
  (seed, tag) = (try before.to_int(), try after?.to_int())
  prove every sent: Recipe {
    if code == code_of(sent) { seed == sent.seed and tag == tag_of(sent) }
  }

  for row, series in Series.all {
    invariant every sent: Recipe {
      if code == code_of(sent) { Int(sent.series()) >= row }
    }

    for level, crowding in Crowding.all {
      invariant every sent: Recipe {
        if code == code_of(sent) and sent.series() == series { Int(sent.crowding) >= level }
      }

      recipe = Recipe.of(series, crowding, seed)
      if tag_of(recipe) == tag and code_of(recipe) == code { return recipe }
    }
  }

  none
}

// A code that's cut short names no chart at all.
pub proof fn refuses_what_was_cut_short(recipe: Recipe, size: Size) {
  claim if size < code_of(recipe).size { read(code_of(recipe)[..size]) is none }
}
