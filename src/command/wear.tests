// Which faults in the test lead are left out as wear, and what else that wear explains.
import server/scenarios { CommandResult }
import /src/main { bus_with_plug, car, refusal }

test "a sound car on a worn lead is healthy" with scenarios {
  stdout = """
    No faults found.

    Connectors:
       0.00 m  healthy         OBD-kontakt
       0.10 m  healthy         Gateway
       0.50 m  healthy         Sikringsboks
       2.00 m  healthy         A-stolpe
       3.00 m  healthy         Skjøt
       6.00 m  healthy         C-stolpe
       8.00 m  healthy         Bakluke
      10.50 m  out of reach    Tilhenger

    The test reaches 10.04 m, where the capture ends.

    """
  expect bus_with_plug.run([(6, 80)], [], "--lead 1.5") == CommandResult { stdout }
}

test "the car's faults are numbered without the lead's" with scenarios {
  stdout = """
    Fault 1: poor connector
      Distance      1.70 to 2.32 m, most likely 2.00 m
      Access point  A-stolpe, at 2.00 m
      Echo          upright, 20.0% of the pulse, at sample 40

    Connectors:
       0.00 m  healthy         OBD-kontakt
       0.10 m  healthy         Gateway
       0.50 m  healthy         Sikringsboks
       2.00 m  suspect         A-stolpe
       3.00 m  behind a fault  Skjøt
       6.00 m  behind a fault  C-stolpe
       8.00 m  behind a fault  Bakluke
      10.50 m  behind a fault  Tilhenger

    A fault can hide others behind it, so test again after the repair.
    The test reaches 10.04 m, where the capture ends.

    """
  expect bus_with_plug.run([(4, -70), (35, 200)], [], "--lead 1.5")
    == CommandResult { exit_code: 1, stdout }
}

test "a fault whose range ends just before the plug is left out" with scenarios {
  stdout = """
    No faults found.

    Connectors:
       0.00 m  healthy         OBD-kontakt
       0.10 m  healthy         Gateway
       0.50 m  healthy         Sikringsboks
       2.00 m  healthy         A-stolpe
       3.00 m  healthy         Skjøt
       6.00 m  healthy         C-stolpe
       8.00 m  healthy         Bakluke
      10.50 m  out of reach    Tilhenger

    The test reaches 9.98 m, where the capture ends.

    """
  expect bus_with_plug.run([(13, 120)], [], "--lead 1.56") == CommandResult { stdout }
}

test "a fault whose range just reaches the plug is listed" with scenarios {
  stdout = """
    Fault 1: poor connector
      Distance      0.00 to 0.00 m, most likely 0.00 m
      Access point  OBD-kontakt, at 0.00 m
      Echo          upright, 12.0% of the pulse, at sample 18

    Connectors:
       0.00 m  suspect         OBD-kontakt
       0.10 m  behind a fault  Gateway
       0.50 m  behind a fault  Sikringsboks
       2.00 m  behind a fault  A-stolpe
       3.00 m  behind a fault  Skjøt
       6.00 m  behind a fault  C-stolpe
       8.00 m  behind a fault  Bakluke
      10.50 m  behind a fault  Tilhenger

    A fault can hide others behind it, so test again after the repair.
    The test reaches 9.99 m, where the capture ends.

    """
  expect bus_with_plug.run([(13, 120)], [], "--lead 1.55") == CommandResult { exit_code: 1, stdout }
}

test "a full break in the lead is listed, and nothing in the car is healthy" with scenarios {
  stdout = """
    Fault 1: full break
      Distance      0.00 to 0.00 m, most likely 0.00 m
      Access point  OBD-kontakt, at 0.00 m
      Echo          upright, 90.0% of the pulse, at sample 13

    Caution: fault 1 is in the test lead, and not in the car. Replace the lead.

    Connectors:
       0.00 m  not tested      OBD-kontakt
       0.10 m  not tested      Gateway
       0.50 m  not tested      Sikringsboks
       2.00 m  not tested      A-stolpe
       3.00 m  not tested      Skjøt
       6.00 m  not tested      C-stolpe
       8.00 m  not tested      Bakluke
      10.50 m  not tested      Tilhenger

    Nothing beyond the full break was tested. Repair it, and test again.

    """
  expect bus_with_plug.run([(8, 900)], [], "--lead 1.5") == CommandResult { exit_code: 1, stdout }
}

test "a short in the lead that returns a third isn't taken for wear" with scenarios {
  stdout = """
    Fault 1: partial short
      Distance      0.00 to 0.00 m, most likely 0.00 m
      Access point  Plug, at 0.00 m
      Echo          inverted, 33.0% of the pulse, at sample 15

    Caution: fault 1 is in the test lead, and not in the car. Replace the lead.

    Connectors:
       0.00 m  behind a fault  Plug
       2.00 m  behind a fault  Dash
       4.00 m  behind a fault  Seat
       6.00 m  behind a fault  Pillar
       8.00 m  behind a fault  Boot

    A fault can hide others behind it, so test again after the repair.
    The test reaches 15.32 m, where the capture ends.

    """
  expect car.run([(10, -330)], [], "--lead 3") == CommandResult { exit_code: 1, stdout }
}

test "two close echoes in the lead that add up to a quarter are both listed" with scenarios {
  stdout = """
    Fault 1: damaged wire
      Distance      0.00 to 0.00 m, most likely 0.00 m
      Access point  Plug, at 0.00 m
      Echo          upright, 14.0% of the pulse, at sample 15

    Fault 2: partial short
      Distance      0.00 to 0.00 m, most likely 0.00 m
      Access point  Plug, at 0.00 m
      Echo          inverted, 11.0% of the pulse, at sample 18

    Caution: fault 1 is in the test lead, and not in the car. Replace the lead.

    Caution: fault 2 is in the test lead, and not in the car. Replace the lead.

    Connectors:
       0.00 m  behind a fault  Plug
       2.00 m  behind a fault  Dash
       4.00 m  behind a fault  Seat
       6.00 m  behind a fault  Pillar
       8.00 m  behind a fault  Boot

    A fault can hide others behind it, so test again after the repair.
    The test reaches 15.32 m, where the capture ends.

    """
  expect car.run([(10, 140), (13, -110)], [], "--lead 3") == CommandResult { exit_code: 1, stdout }
}

test "an open end's bounce off the lead's wear isn't a fault" with scenarios {
  stdout = """
    No faults found.

    Connectors:
       0.00 m  healthy         Plug
       2.00 m  healthy         Dash
       4.00 m  out of reach    Seat
       6.00 m  out of reach    Pillar
       8.00 m  out of reach    Boot

    The test reaches 3.59 m, where the reference has an open or shorted end.

    """
  expect car.run([(10, 240), (70, 578), (130, 138)], [(70, 1000)], "--lead 3")
    == CommandResult { stdout }
}

test "light wear doesn't hide a cut behind a junction that returns half" with scenarios {
  stdout = """
    Fault 1: damaged wire
      Distance      4.56 to 5.45 m, most likely 5.00 m
      Access point  Seat, at 4.00 m
      Echo          upright, 22.0% of the pulse, at sample 85

    Caution: a fault's echo overlaps the far end's, so its kind is unsure. Terminate that end.

    Connectors:
       0.00 m  healthy         Plug
       2.00 m  out of reach    Dash
       4.00 m  out of reach    Seat
       6.00 m  behind a fault  Pillar
       8.00 m  behind a fault  Boot

    A fault can hide others behind it, so test again after the repair.
    The test reaches 1.65 m, where the reference has an open or shorted end.

    """
  expect car.run([(10, 60), (50, -442), (80, 221)], [(50, -500)], "--lead 3")
    == CommandResult { exit_code: 1, stdout }
}

test "light wear doesn't hide a leak that dims an open end" with scenarios {
  reference = [(120, 1000)]
  found = car.run([(10, 60), (120, 600)], reference, "--lead 3")
  expect found.exit_code == 2 and found.stderr.contains("fainter")
  expect found == car.run([(120, 600)], reference, "--lead 3")
}

test "behind wear, a far end that's gone is refused" with scenarios {
  expect car.run([(10, 100)], [(120, 1000)], "--lead 3") == refusal(
    "the echo of the reference's far end is gone, so check for a terminator or a leak that absorbs the pulse"
  )
}

test "behind wear, an echo that's too near the capture's end is refused" with scenarios {
  expect car.run([(10, 80), (191, 800)], [], "--lead 3")
    == refusal("there's an echo too near the end of the capture to read, so capture for longer")
}
