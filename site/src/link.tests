test "a code is read back as its chart, and no part of it is read as any" (recipe: Recipe) {
  code = code_of(recipe)
  expect read(code) == recipe
  for size in 0..code.size { expect read(code[..size]) is none }
}

test "that holds for the largest and the smallest seeds" {
  seed = each(0, -1, 999_999_999, Int.max_value(), Int.min_value())
  recipe = Recipe { trap: :parallel, crowding: :crush, seed }
  expect read(code_of(recipe)) == recipe
}

test "a code has no letters to spell a skill with" (recipe: Recipe) {
  expect code_of(recipe).bytes.all(it => it.is_digit() or it == '-')
}

test "a code with one wrong digit names no chart" (recipe: Recipe) {
  code = code_of(recipe)

  // A minus sign isn't a digit, and the drill deals no seed that has one.
  for at in (if recipe.seed < 0 { 1 } else { 0 })..code.size {
    for digit in 0..=9 {
      mistyped = "{code[..at]}{digit}{code[at + 1..]}"
      expect mistyped == code or read(mistyped) is none
    }
  }
}

test "nor does anything else that's near a code" {
  code = code_of(Recipe { trap: :spacing, crowding: :midday, seed: 20 })
  too_large = "9".repeat(30)
  for text in ["no!such", "-", "0{code}", "+{code}", " {code}", "{code}0", "{too_large}-10000"] {
    expect read(text) is none
  }
}

// Links that have been sent have to go on opening the same charts.
test code_of {
  Recipe { trap: :flat, crowding: :dawn, seed: 0 }                  => "0-10000"
  Recipe { trap: :opposite, crowding: :evening, seed: 999_999_999 } => "999999999-54226"
  Recipe { trap: :spacing, crowding: :midday, seed: 20 }            => "20-34204"
  Recipe { trap: :parallel, crowding: :midday, seed: 15 }           => "15-84444"
  Recipe { trap: :parallel, crowding: :crush, seed: 18 }            => "18-60093"
  Recipe { trap: :flat, crowding: :midday, seed: 7 }                => "7-83337"
  Recipe.dealt(:flat, :midday, 7)                                   => "7-79860"
}
