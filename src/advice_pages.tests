// What the command says of a ring worth making, and of a gear worth getting.
import server/scenarios { CommandResult, run_command }
import ./main { page_for, three_plates, twelve_gears, with_tool }

// A ring that's exact, or gets closer.

test "advice when an exact ring is too large to make" with scenarios {
  with_tool(() => {
    expect run_command("-r 47,49 251").stdout.lines()[4..6] == [
      "Ring worth making: 200 holes, on the same plate as your 49-hole ring, if you have a back pin.",
      `It would bring the worst error down to 1.6". An exact ring would need 251 holes.`,
    ]
    expect run_command("-r 47,49 --largest-ring 40 251").stdout.lines()[4..6]
      == ["No new ring of up to 40 holes gets closer.", "An exact ring would need 251 holes."]
  })
}

test "a ring of over 999 holes is named as it has to be listed" with scenarios {
  with_tool(() => {
    expect page_for("-r 49 --largest-ring 2000 2x1009")[3]
      == "Ring worth making: 1009 holes. It would be exact."
    expect page_for("-r 49,1009 2x1009")[1] == "Exact, with the crank pin in the 1009-hole ring."
  })
}

test "a ring that's no use without a back pin says so" with scenarios {
  with_tool(() => {
    page = page_for("-r 47 -r 49 251")
    expect page[1] == "Approximate, with the crank pin in the 49-hole ring."
    expect page[4].starts_with("Ring worth making: 200") and page[4].contains("back pin")
  })
}

test "with no back pin, the ring worth making works alone" with scenarios {
  expected = """
    3 cuts 1°26'03.3" apart on a 40:1 head
    Approximate, with the crank pin in the 49-hole ring.
    The worst cut is 4'12.9" from its true place.
    Ring worth making: 182 holes.
    It would bring the worst error down to 1.4". An exact ring would need 251 holes.

        [ ] Lock the plate.
        [ ] Crank forward until the work turns, to take up the slack.
        [ ] Go on to a hole of the 49-hole ring, and seat the crank pin. Mark that hole 0.
    [ ] Cut 1 at 0°00'00.0"
        [ ] Crank forward 8 holes, to hole 8
    [ ] Cut 2 at 1°26'03.3" (2'06.4" past)
        [ ] Crank forward 8 holes, to hole 16
    [ ] Cut 3 at 2°52'06.7" (4'12.9" past)

    """
  with_tool(() => {
    expect run_command("-r 47,49 --no-back-pin 3x251") == CommandResult { stdout: expected }
  })
}

test "with no back pin, the page says so if no new ring gets closer" with scenarios {
  expected = """
    3 cuts 1°26'03.3" apart on a 40:1 head
    Approximate, with the crank pin in the 49-hole ring.
    The worst cut is 4'12.9" from its true place.
    No new ring of up to 5 holes gets closer.
    An exact ring would need 251 holes.

        [ ] Lock the plate.
        [ ] Crank forward until the work turns, to take up the slack.
        [ ] Go on to a hole of the 49-hole ring, and seat the crank pin. Mark that hole 0.
    [ ] Cut 1 at 0°00'00.0"
        [ ] Crank forward 8 holes, to hole 8
    [ ] Cut 2 at 1°26'03.3" (2'06.4" past)
        [ ] Crank forward 8 holes, to hole 16
    [ ] Cut 3 at 2°52'06.7" (4'12.9" past)

    """
  with_tool(() => {
    expect run_command("-r 47,49 --no-back-pin --largest-ring 5 3x251")
      == CommandResult { stdout: expected }
  })
}

// A gain that may be too small to print.

test "a ring whose gain is too small to print isn't suggested" with scenarios {
  expected = """
    2 cuts 10°00'02.0" apart on a 40:1 head
    Approximate, with the crank pin in the 43-hole ring and the back pin in the 41-hole ring.
    The worst cut is under 0.1" from its true place.
    No new ring of up to 200 holes gets noticeably closer.
    An exact ring would need 16200 holes.
    To move the plate, pull the back pin and leave the crank pin seated.
    Number the 43-hole ring the way that the crank goes forward, and the 41-hole ring the opposite way.

        [ ] Unlock the plate, and seat the back pin in the 41-hole ring. Mark that hole 0.
        [ ] Crank forward until the work turns, to take up the slack.
        [ ] Go on to a hole of the 43-hole ring, and seat the crank pin. Mark that hole 0.
    [ ] Cut 1 at 0°00'00.0"
        [ ] Crank forward 31 holes, to hole 31
        [ ] Plate forward 16 holes, to hole 16
    [ ] Cut 2 at 10°00'02.0" (under 0.1" past)

    """
  with_tool(() => {
    expect run_command("{three_plates} 10d0m2s") == CommandResult { stdout: expected }
  })
}

test "with no back pin, a ring isn't suggested if its error would print the same" with scenarios {
  expected = """
    2 cuts 10°22'58.0" apart on a 40:1 head
    Approximate, with the crank pin in the 39-hole ring.
    The worst cut is 6.6" from its true place.
    No new ring of up to 200 holes gets noticeably closer.
    An exact ring would need 16200 holes.

        [ ] Lock the plate.
        [ ] Crank forward until the work turns, to take up the slack.
        [ ] Go on to a hole of the 39-hole ring, and seat the crank pin. Mark that hole 0.
    [ ] Cut 1 at 0°00'00.0"
        [ ] Crank forward 1 turn + 6 holes, to hole 6
    [ ] Cut 2 at 10°22'58.0" (6.6" past)

    """
  with_tool(() => {
    expect run_command("-r 37,39,41,43,47,49 --no-back-pin 10d22m58s")
      == CommandResult { stdout: expected }
  })
}

test "a ring that takes the error from a tenth of a second to under that is suggested"
    with scenarios {
  expected = """
    2 cuts 10°00'06.0" apart on a 40:1 head
    Approximate, with the crank pin in the 47-hole ring and the back pin in the 39-hole ring.
    The worst cut is 0.1" from its true place.
    Ring worth making: 14 holes, on the same plate as your 43-hole ring, if you have a back pin.
    It would bring the worst error down to under 0.1". An exact ring would need 5400 holes.
    To move the plate, pull the back pin and leave the crank pin seated.
    Number the 47-hole ring the way that the crank goes forward, and the 39-hole ring the opposite way.

        [ ] Unlock the plate, and seat the back pin in the 39-hole ring. Mark that hole 0.
        [ ] Crank forward until the work turns, to take up the slack.
        [ ] Go on to a hole of the 47-hole ring, and seat the crank pin. Mark that hole 0.
    [ ] Cut 1 at 0°00'00.0"
        [ ] Crank forward 45 holes, to hole 45
        [ ] Plate forward 6 holes, to hole 6
    [ ] Cut 2 at 10°00'06.0" (0.1" short)

    """
  with_tool(() => {
    expect run_command("-r 37,39,41,43,47,49 --largest-ring 50 10d0m6s")
      == CommandResult { stdout: expected }
  })
}

test "an exact ring is suggested, however small the gain" with scenarios {
  expected = """
    2 cuts 0°54'57.7" apart on a 40:1 head
    Approximate, with the crank pin in the 37-hole ring and the back pin in the 47-hole ring.
    The worst cut is under 0.1" from its true place.
    Ring worth making: 131 holes, on the same plate as your 39-hole ring, if you have a back pin. It would be exact.
    To move the plate, pull the back pin and leave the crank pin seated.
    Number the 37-hole ring the way that the crank goes forward, and the 47-hole ring the opposite way.

        [ ] Unlock the plate, and seat the back pin in the 47-hole ring. Mark that hole 0.
        [ ] Crank forward until the work turns, to take up the slack.
        [ ] Go on to a hole of the 37-hole ring, and seat the crank pin. Mark that hole 0.
    [ ] Cut 1 at 0°00'00.0"
        [ ] Crank forward 14 holes, to hole 14
        [ ] Plate back 25 holes, to hole 22
        [ ] Plate forward 12 holes, to hole 34, to take up the slack
    [ ] Cut 2 at 0°54'57.7" (under 0.1" past)

    """
  with_tool(() => {
    expect run_command("-r 37,39,41,43,47,49 2x393") == CommandResult { stdout: expected }
  })
}

test "a new ring's gain counts by how the errors print, and not by its size" with scenarios {
  // The owned ring stops at 0", and the best new one at 162".
  shop = "-r 1 --no-back-pin"
  with_tool(() => {
    // 81.049" and 80.951" print alike.
    expect page_for("{shop} 1m21.049s")[4]
      == "No new ring of up to 200 holes gets noticeably closer."

    // 81.05" rounds up, and so does 80.95".
    page = page_for("{shop} 1m21.05s")
    expect page[2] == `The worst cut is 1'21.1" from its true place.`
    expect page[5].starts_with(`It would bring the worst error down to 1'21.0".`)

    // A tie is no gain at all.
    expect page_for("{shop} 1m21s")[4] == "No new ring of up to 200 holes gets closer."

    // Here the new ring stops at 202.5", so it only takes 101.251" to 101.249", but that shows.
    expect page_for("{shop} --ratio 200 --largest-ring 32 1m41.251s")[5]
      .starts_with(`It would bring the worst error down to 1'41.2".`)
  })
}

// The ring advice when gears are listed.

test "the ring worth making may need the gears" with scenarios {
  expected = """
    3 cuts 1°35'09.3" apart on a 40:1 head
    Approximate, with the crank pin in the 19-hole ring and the back pin in the 20-hole ring.
    The worst cut is 6.8" from its true place.
    Ring worth making: 11 holes, with your gears. It would be exact.
    Gear worth getting: 20 teeth. It would be exact.
    To move the plate, pull the back pin and leave the crank pin seated.
    Number the 19-hole ring the way that the crank goes forward, and the 20-hole ring the opposite way.

        [ ] Take off any change gears.
        [ ] Unlock the plate, and seat the back pin in the 20-hole ring. Mark that hole 0.
        [ ] Crank forward until the work turns, to take up the slack.
        [ ] Go on to a hole of the 19-hole ring, and seat the crank pin. Mark that hole 0.
    [ ] Cut 1 at 0°00'00.0"
        [ ] Crank forward 10 holes, to hole 10
        [ ] Plate back 12 holes, to hole 8
        [ ] Plate forward 5 holes, to hole 13, to take up the slack
    [ ] Cut 2 at 1°35'09.3" (3.4" past)
        [ ] Crank forward 10 holes, to hole 1
        [ ] Plate back 12 holes, to hole 1
        [ ] Plate forward 5 holes, to hole 6, to take up the slack
    [ ] Cut 3 at 3°10'18.5" (6.8" past)

    """
  with_tool(() => {
    expect run_command("-r 15,16,17,18,19,20 {twelve_gears} 3x227")
      == CommandResult { stdout: expected }
  })
}

test "with no back pin, a ring that's exact with gears is suggested though none alone is closer"
    with scenarios {
  expected = """
    3 cuts 2°21'10.6" apart on a 40:1 head
    Approximate, with the crank pin in the 49-hole ring.
    The worst cut is 4'10.7" from its true place.
    Ring worth making: 4 holes, with your gears. It would be exact.
    Gear worth getting: 26 teeth. It would be exact.

        [ ] Take off any change gears.
        [ ] Lock the plate.
        [ ] Crank forward until the work turns, to take up the slack.
        [ ] Go on to a hole of the 49-hole ring, and seat the crank pin. Mark that hole 0.
    [ ] Cut 1 at 0°00'00.0"
        [ ] Crank forward 13 holes, to hole 13
    [ ] Cut 2 at 2°21'10.6" (2'05.3" past)
        [ ] Crank forward 13 holes, to hole 26
    [ ] Cut 3 at 4°42'21.2" (4'10.7" past)

    """
  with_tool(() => {
    expect run_command("-r 37,39,41,43,47,49 {twelve_gears} --no-back-pin --largest-ring 49 3x153")
      == CommandResult { stdout: expected }
  })
}

test "a ring that's exact with the gears isn't suggested if it's too large" with scenarios {
  expected = """
    3 cuts 1°35'09.3" apart on a 40:1 head
    Approximate, with the crank pin in the 17-hole ring.
    The worst cut is 16.8" from its true place.
    No new ring of up to 10 holes gets closer.
    An exact ring would need 227 holes without gears.
    Gear worth getting: 20 teeth. It would be exact.

        [ ] Take off any change gears.
        [ ] Lock the plate.
        [ ] Crank forward until the work turns, to take up the slack.
        [ ] Go on to a hole of the 17-hole ring, and seat the crank pin. Mark that hole 0.
    [ ] Cut 1 at 0°00'00.0"
        [ ] Crank forward 3 holes, to hole 3
    [ ] Cut 2 at 1°35'09.3" (8.4" past)
        [ ] Crank forward 3 holes, to hole 6
    [ ] Cut 3 at 3°10'18.5" (16.8" past)

    """
  with_tool(() => {
    expect run_command("-r 15,16,17,18,19,20 {twelve_gears} --no-back-pin --largest-ring 10 3x227")
      == CommandResult { stdout: expected }
  })
}

test "with gears listed, the ring worth making may still need a partner" with scenarios {
  expected = """
    2 cuts 1°43'50.8" apart on a 40:1 head
    Approximate, with the crank pin in the 39-hole ring.
    The worst cut is 6'55.4" from its true place.
    Ring worth making: 2 holes, on the same plate as your 39-hole ring, if you have a back pin. It would be exact.
    Gear worth getting: 64 teeth. It would be exact.

        [ ] Take off any change gears.
        [ ] Lock the plate.
        [ ] Crank forward until the work turns, to take up the slack.
        [ ] Go on to a hole of the 39-hole ring, and seat the crank pin. Mark that hole 0.
    [ ] Cut 1 at 0°00'00.0"
        [ ] Crank forward 8 holes, to hole 8
    [ ] Cut 2 at 1°43'50.8" (6'55.4" past)

    """
  with_tool(() => {
    expect run_command("-r 39 --gears 24,24 --largest-ring 15 2x208")
      == CommandResult { stdout: expected }
  })
}

// The gear worth getting.

test "a job that's still approximate gets a gear worth getting" with scenarios {
  expected = """
    3 cuts 0°56'23.8" apart on a 40:1 head
    Approximate, with the crank pin in the 41-hole ring and the back pin in the 39-hole ring.
    The worst cut is 0.1" from its true place.
    Ring worth making: 75 holes, with your gears. It would be exact.
    Gear worth getting: 20 teeth. It would be exact.
    To move the plate, pull the back pin and leave the crank pin seated.
    Number the 41-hole ring the way that the crank goes forward, and the 39-hole ring the opposite way.

        [ ] Take off any change gears.
        [ ] Unlock the plate, and seat the back pin in the 39-hole ring. Mark that hole 0.
        [ ] Crank forward until the work turns, to take up the slack.
        [ ] Go on to a hole of the 41-hole ring, and seat the crank pin. Mark that hole 0.
    [ ] Cut 1 at 0°00'00.0"
        [ ] Crank forward 19 holes, to hole 19
        [ ] Plate back 24 holes, to hole 15
        [ ] Plate forward 10 holes, to hole 25, to take up the slack
    [ ] Cut 2 at 0°56'23.8" (0.1" past)
        [ ] Crank forward 19 holes, to hole 38
        [ ] Plate back 24 holes, to hole 1
        [ ] Plate forward 10 holes, to hole 11, to take up the slack
    [ ] Cut 3 at 1°52'47.6" (0.1" past)

    """
  with_tool(() => {
    expect run_command("{three_plates} {twelve_gears} 3x383") == CommandResult { stdout: expected }
  })
}

test "once the gear worth getting is listed, the job is exact" with scenarios {
  with_tool(() => {
    page = page_for("{three_plates} {twelve_gears} --gears 20 383")
    expect page[1].starts_with("Exact") and page[2].contains(" 20 on the ")
  })
}

test "the page says so if no new gear would be exact" with scenarios {
  expected = """
    2 cuts 10°00'07.0" apart on a 40:1 head
    Approximate, with the crank pin in the 37-hole ring.
    The worst cut is 1'44.3" from its true place.
    Ring worth making: 9 holes.
    It would bring the worst error down to 7.0". An exact ring would need 32400 holes without gears.
    No new gear of 20 to 127 teeth would be exact.

        [ ] Take off any change gears.
        [ ] Lock the plate.
        [ ] Crank forward until the work turns, to take up the slack.
        [ ] Go on to a hole of the 37-hole ring, and seat the crank pin. Mark that hole 0.
    [ ] Cut 1 at 0°00'00.0"
        [ ] Crank forward 1 turn + 4 holes, to hole 4
    [ ] Cut 2 at 10°00'07.0" (1'44.3" short)

    """
  with_tool(() => {
    expect run_command("-r 37,39,41,43,47,49 --gears 24,56 --no-back-pin 10d0m7s")
      == CommandResult { stdout: expected }
  })
}
