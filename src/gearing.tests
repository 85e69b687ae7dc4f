import ./fixtures { head_with }

test "the gear worth getting may be a second of a size that's owned" {
  // 39 divisions take one turn each, if the plate turns once with the crank.
  gear = each(20, 127)
  head = head_with([[1]]).with_gear(gear)
  expect best_gearing(head, Job.divisions(39)) is none
  expect gear_worth_getting(head, Job.divisions(39)) == gear
}

test "no gear under 20 or over 127 teeth is suggested" {
  expect gear_worth_getting(head_with([[1]]).with_gear(each(19, 128)), Job.divisions(39)) is none
}

test "a gear is still suggested when no more can be listed" {
  head = Head { ..head_with([[1]]), gears: List.filled(30, 24) }
  expect gear_worth_getting(head, Job.divisions(38)) == 48
}

test "an exact train isn't used if it turns the plate over half the ratio" {
  // Against the crank, 72 driving 24 makes 8 turns on a 5:1 head, and 9 on a 6:1.
  head = Head { ..head_with([[1]], ratio: 5), gears: [24, 72] }
  expect best_gearing(head, Job.divisions(8)) is none
  expect best_gearing(Head { ..head, ratio: 6 }, Job.divisions(9))?.train
    == Train { spindle: 72, shaft: 24, direction: :against_crank }
}
