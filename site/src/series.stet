// The series of charts. Each is set for one skill, and has a chart for every level and seed.
//
// Links and saved progress hold only a chart's recipe, so a series never changes once it's out. To
// deal other charts, or to add a skill:
//
// 1. Add a row to `Series`, with the next number.
// 2. Say in `stored_as` which fields of a recipe name it. If its skill has a series already, that
//    may take a new field like `is_mixed`, with a default that keeps the old recipes as they are.
// 3. Have `dealt_for` deal it.
// 4. Give it a case in `pick_twist` and `sets_trap`, in generator.stet.
// 5. Pin its charts in unchanging_charts.tests, and one of its codes in link.tests.
import ./verdict { Misreading }

// The numbers go into links' codes, so they're fixed for good. On `plain_flat` nearly every answer
// is the next train, and on `mixed_flat` they vary.
pub table Series | number: Int | trap: Misreading | is_mixed: Bool {
  plain_flat     | 0           | :flat            | false
  opposite       | 1           | :opposite        | false
  spacing        | 2           | :spacing         | false
  parallel       | 3           | :parallel        | false
  mixed_flat     | 4           | :flat            | true
}

pub table stored_as(trap: Misreading, is_mixed: Bool) -> Series {
  :flat     | false => :plain_flat
  :flat     | true  => :mixed_flat
  :opposite | _     => :opposite
  :spacing  | _     => :spacing
  :parallel | _     => :parallel
}

// A series is stored as fields that are read back as that series.
claim every series: Series { stored_as(series.trap, series.is_mixed) == series }

// Any other series is met only in older links and logbooks.
pub table dealt_for(skill: Misreading) -> Series {
  :flat     => :mixed_flat
  :opposite => :opposite
  :spacing  => :spacing
  :parallel => :parallel
}

claim every skill: Misreading { dealt_for(skill).trap == skill }
