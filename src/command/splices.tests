// Faults at and behind splices, and branches that have come off.
import server/scenarios { CommandResult }
import /src/main { bus, car }

test "a cut behind a splice is one full break" with scenarios {
  stdout = """
    Fault 1: full break
      Distance      5.62 to 6.39 m, most likely 6.00 m
      Access point  C-stolpe, at 6.00 m
      Echo          upright, 44.4% of the pulse, at sample 65

    Connectors:
       0.50 m  healthy         Sikringsboks
       2.00 m  healthy         A-stolpe
       3.00 m  healthy         Skjøt
       6.00 m  suspect         C-stolpe
       8.00 m  not tested      Bakluke
      10.50 m  not tested      Tilhenger

    Nothing beyond the full break was tested. Repair it, and test again.

    """
  expect bus.run([(30, -333), (60, 444), (90, -148)], [(30, -333)])
    == CommandResult { exit_code: 1, stdout }
}

test "a dead short behind a splice is one full short" with scenarios {
  stdout = """
    Fault 1: full short
      Distance      5.62 to 6.39 m, most likely 6.00 m
      Access point  C-stolpe, at 6.00 m
      Echo          inverted, 44.4% of the pulse, at sample 65

    Connectors:
       0.50 m  healthy         Sikringsboks
       2.00 m  healthy         A-stolpe
       3.00 m  healthy         Skjøt
       6.00 m  suspect         C-stolpe
       8.00 m  not tested      Bakluke
      10.50 m  not tested      Tilhenger

    Nothing beyond the full short was tested. Repair it, and test again.

    """
  expect bus.run([(30, -333), (60, -444), (90, -148)], [(30, -333)])
    == CommandResult { exit_code: 1, stdout }
}

test "a poor connector behind a splice is still a poor connector" with scenarios {
  stdout = """
    Fault 1: poor connector
      Distance      5.62 to 6.39 m, most likely 6.00 m
      Access point  C-stolpe, at 6.00 m
      Echo          upright, 13.0% of the pulse, at sample 65

    Connectors:
       0.50 m  healthy         Sikringsboks
       2.00 m  healthy         A-stolpe
       3.00 m  healthy         Skjøt
       6.00 m  suspect         C-stolpe
       8.00 m  behind a fault  Bakluke
      10.50 m  behind a fault  Tilhenger

    A fault can hide others behind it, so test again after the repair.
    The test reaches 11.54 m, where the capture ends.

    """
  expect bus.run([(30, -333), (60, 130)], [(30, -333)]) == CommandResult { exit_code: 1, stdout }
}

test "a fault at a splice isn't dimmed by it" with scenarios {
  stdout = """
    Fault 1: poor connector
      Distance      2.71 to 3.30 m, most likely 3.00 m
      Access point  Skjøt, at 3.00 m
      Echo          upright, 40.0% of the pulse, at sample 35

    Caution: fault 1 is at a splice, so its kind is unsure, and any fault behind it may be false.

    Connectors:
       0.50 m  healthy         Sikringsboks
       2.00 m  healthy         A-stolpe
       3.00 m  suspect         Skjøt
       6.00 m  behind a fault  C-stolpe
       8.00 m  behind a fault  Bakluke
      10.50 m  behind a fault  Tilhenger

    A fault can hide others behind it, so test again after the repair.
    The test reaches 11.54 m, where the capture ends.

    """
  expect bus.run([(30, 67)], [(30, -333)]) == CommandResult { exit_code: 1, stdout }
}

// The cut leaves the branch to carry the pulse on, so it just cancels the splice's echo.
test "a cut at a splice is listed behind a slightly poor connector" with scenarios {
  stdout = """
    Fault 1: poor connector
      Distance      1.74 to 2.27 m, most likely 2.00 m
      Access point  A-stolpe, at 2.00 m
      Echo          upright, 6.0% of the pulse, at sample 25

    Fault 2: poor connector
      Distance      5.62 to 6.39 m, most likely 6.00 m
      Access point  C-stolpe, at 6.00 m
      Echo          upright, 33.3% of the pulse, at sample 65

    Caution: fault 2 is at a splice, so its kind is unsure, and any fault behind it may be false.

    Connectors:
       0.50 m  healthy         Sikringsboks
       2.00 m  suspect         A-stolpe
       3.00 m  behind a fault  Skjøt
       6.00 m  suspect         C-stolpe
       8.00 m  behind a fault  Bakluke
      10.50 m  behind a fault  Tilhenger

    A fault can hide others behind it, so test again after the repair.
    The test reaches 11.54 m, where the capture ends.

    """
  expect bus.run([(20, 60)], [(60, -333)]) == CommandResult { exit_code: 1, stdout }
}

test "a branch that has come off doesn't make the next splice a short" with scenarios {
  stdout = """
    Fault 1: poor connector
      Distance      2.71 to 3.30 m, most likely 3.00 m
      Access point  Skjøt, at 3.00 m
      Echo          upright, 33.3% of the pulse, at sample 35

    Caution: fault 1 is at a splice, so its kind is unsure, and any fault behind it may be false.

    Connectors:
       0.50 m  healthy         Sikringsboks
       2.00 m  healthy         A-stolpe
       3.00 m  suspect         Skjøt
       6.00 m  behind a fault  C-stolpe
       8.00 m  behind a fault  Bakluke
      10.50 m  behind a fault  Tilhenger

    A fault can hide others behind it, so test again after the repair.
    The test reaches 11.54 m, where the capture ends.

    """
  expect bus.run([(60, -333)], [(30, -333), (60, -148)]) == CommandResult { exit_code: 1, stdout }
}

test "a second branch that has come off stays unlisted" with scenarios {
  stdout = """
    Fault 1: damaged wire
      Distance      0.77 to 1.24 m, most likely 1.00 m
      Access point  Plug, at 0.00 m
      Echo          upright, 33.2% of the pulse, at sample 15

    Caution: fault 1 is at a splice, so its kind is unsure, and any fault behind it may be false.

    Connectors:
       0.00 m  healthy         Plug
       2.00 m  behind a fault  Dash
       4.00 m  behind a fault  Seat
       6.00 m  behind a fault  Pillar
       8.00 m  behind a fault  Boot

    A fault can hide others behind it, so test again after the repair.
    The test reaches 5.62 m, where the pulse gets too faint.

    """
  expect car.run([(60, -333)], [(10, -333), (30, -148), (60, -66)])
    == CommandResult { exit_code: 1, stdout }
}

test "a fault behind a branch that has come off is listed" with scenarios {
  stdout = """
    Fault 1: poor connector
      Distance      2.71 to 3.30 m, most likely 3.00 m
      Access point  Skjøt, at 3.00 m
      Echo          upright, 33.3% of the pulse, at sample 35

    Fault 2: poor connector
      Distance      7.56 to 8.45 m, most likely 8.00 m
      Access point  Bakluke, at 8.00 m
      Echo          upright, 13.3% of the pulse, at sample 85

    Caution: fault 1 is at a splice, so its kind is unsure, and any fault behind it may be false.

    Connectors:
       0.50 m  healthy         Sikringsboks
       2.00 m  healthy         A-stolpe
       3.00 m  suspect         Skjøt
       6.00 m  behind a fault  C-stolpe
       8.00 m  suspect         Bakluke
      10.50 m  behind a fault  Tilhenger

    A fault can hide others behind it, so test again after the repair.
    The test reaches 11.54 m, where the capture ends.

    """
  expect bus.run([(60, -333), (80, 133)], [(30, -333), (60, -148)])
    == CommandResult { exit_code: 1, stdout }
}

test "behind a branch that has come off, a real short at the next splice is listed" with scenarios {
  stdout = """
    Fault 1: poor connector
      Distance      2.71 to 3.30 m, most likely 3.00 m
      Access point  Skjøt, at 3.00 m
      Echo          upright, 33.3% of the pulse, at sample 35

    Fault 2: full short
      Distance      5.62 to 6.39 m, most likely 6.00 m
      Access point  C-stolpe, at 6.00 m
      Echo          inverted, 85.2% of the pulse, at sample 65

    Caution: fault 1 is at a splice, so its kind is unsure, and any fault behind it may be false.

    Connectors:
       0.50 m  healthy         Sikringsboks
       2.00 m  healthy         A-stolpe
       3.00 m  suspect         Skjøt
       6.00 m  suspect         C-stolpe
       8.00 m  not tested      Bakluke
      10.50 m  not tested      Tilhenger

    Nothing beyond the full short was tested. Repair it, and test again.

    """
  expect bus.run([(60, -1000)], [(30, -333), (60, -148)]) == CommandResult { exit_code: 1, stdout }
}
