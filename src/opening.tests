import ./samples { midnight, morning, sample_opening }

test "a full crew is ready only if its witness works at another site" {
  full = sample_opening(Crew { cutter: "ann", recorder: "bo", witness: "cy" })
  expect full.status("river", morning) is :ready
  expect full.status("north", morning) is :needs_crew
  expect full.status(none, morning) is :needs_crew
  short = sample_opening(full.crew.without(each("ann", "bo", "cy")))
  expect short.status("river", morning) is :needs_crew
}

test "a place can be taken until midnight, and not at it" {
  var late = sample_opening(Crew {})
  expect late.sign_up(:cutter, "ann", "north", midnight) is some(:past)
  expect late.sign_up(:cutter, "ann", "north", midnight - 1ms) is none
  expect late.status(none, midnight) is :missed
}

test "one that was posted before openings were recorded ends as past" {
  var untracked = sample_opening(Crew {})
  untracked.posting.is_tracked = false
  expect untracked.status(none, midnight) is :past
}

test "taking a second place gives up the first" {
  var moved = sample_opening(Crew { cutter: "cy", recorder: "bo" })
  expect moved.sign_up(:witness, "cy", "river", morning) is none
  expect moved.crew == Crew { recorder: "bo", witness: "cy" }
}
