test "twelve right answers in a row master everything" (rolls: [u8; 12]) {
  var progress = Progress {}, trap = Misreading.spacing
  for roll in rolls {
    expect not progress.is_complete()
    progress.learn(trap, :right)
    trap = progress.next_trap(trap, :right, roll)
  }

  expect progress.is_complete()
}

test "a misreading thins its own charts, whichever trap was set" {
  var progress = Progress { flat: 2, opposite: 4, spacing: 3 }
  progress.learn(:flat, :misread(:opposite))
  expect progress == Progress { flat: 2, opposite: 1, spacing: 3 }
  expect progress.next_trap(:flat, :misread(:opposite), 0) == :opposite
}

test "a slip changes nothing, and gets another chart of the same kind" {
  var progress = Progress { flat: 3 }
  progress.learn(:flat, :slip(:had_room))
  expect progress == Progress { flat: 3 }
  expect progress.next_trap(:flat, :slip(:had_room), 1) == :flat
}

test "after a right answer, the weakest skills take turns" {
  progress = Progress { flat: 1, opposite: 3, spacing: 1, parallel: 1 }
  expect [0, 1, 2].map(roll => progress.next_trap(:opposite, :right, roll))
    == [:flat, :spacing, :parallel]
}
