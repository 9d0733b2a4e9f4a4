// When a report comes with a caution.
import server/scenarios { CommandResult }
import /src/captures
import /src/main { Bench, Files, bus, bus_with_plug, car, small_car }
import /src/scopes { bump, spike }

test "a doubtful result comes with a caution" with scenarios {
  hissing = "40\n-40\n".repeat(5) + captures.text(bump.samples()[10..])
  files: Files = [("trace", hissing), ("reference", bump.text())]
  expect small_car.run_files(files).stdout
    .contains("Caution: noise could pass for an echo of 11.1%.")
  expect not small_car.run_files(files, "--threshold 12").stdout.contains("Caution")

  open_end = [(90, 950)]
  expect small_car.run([(89, 950)], open_end).stdout.contains("its kind is unsure")
  expect not small_car.run([(20, 200), (50, 600)], open_end).stdout.contains("Caution")
}

// The cable is healthy, and the gain has dropped by a tenth.
test "a fault at the tester comes with a caution" with scenarios {
  stdout = """
    Fault 1: partial short
      Distance      0.00 to 0.21 m, most likely 0.00 m
      Access point  Sikringsboks, at 0.50 m
      Echo          inverted, 10.0% of the pulse, at sample 5

    Caution: a changed trigger or gain can pass for a fault at the tester. Check the settings.

    Connectors:
       0.50 m  behind a fault  Sikringsboks
       2.00 m  behind a fault  A-stolpe
       3.00 m  behind a fault  Skjøt
       6.00 m  behind a fault  C-stolpe
       8.00 m  behind a fault  Bakluke
      10.50 m  behind a fault  Tilhenger

    A fault can hide others behind it, so test again after the repair.
    The test reaches 11.54 m, where the capture ends.

    """
  expect bus.run([(0, -100)], []) == CommandResult { exit_code: 1, stdout }
}

test "on a lead, the caution about the settings goes by the distance from the tester"
    with scenarios {
  delay = each(2, 3)
  stdout = bus_with_plug.run([(delay, 200)], [], "--lead 0.3").stdout
  expect stdout.contains("Distance      0.00 to")
  expect stdout.contains("Check the settings.") == (delay == 2)
}

test "a fault at the tester only has its caution if it's listed" with scenarios {
  strength = each(-100, -900)
  stdout = bus_with_plug.run([(0, strength)], [], "--lead 1.5").stdout
  expect stdout.starts_with("Fault 1: full short") == (strength == -900)
  expect stdout.contains("Check the settings.") == (strength == -900)
}

test "a cut just behind a splice comes with a caution" with scenarios {
  stdout = """
    Fault 1: poor connector
      Distance      2.90 to 3.51 m, most likely 3.20 m
      Access point  Skjøt, at 3.00 m
      Echo          upright, 44.4% of the pulse, at sample 37

    Caution: fault 1 is at a splice, so its kind is unsure, and any fault behind it may be false.

    Connectors:
       0.50 m  healthy         Sikringsboks
       2.00 m  healthy         A-stolpe
       3.00 m  suspect         Skjøt
       6.00 m  behind a fault  C-stolpe
       8.00 m  behind a fault  Bakluke
      10.50 m  behind a fault  Tilhenger

    A fault can hide others behind it, so test again after the repair.
    The test reaches 11.54 m, where the capture ends.

    """
  expect bus.run([(30, -333), (32, 444)], [(30, -333)]) == CommandResult { exit_code: 1, stdout }
}

test "an echo of under a tenth isn't a splice, and gets no caution" with scenarios {
  stdout = """
    Fault 1: poor connector
      Distance      1.74 to 2.27 m, most likely 2.00 m
      Access point  A-stolpe, at 2.00 m
      Echo          upright, 11.0% of the pulse, at sample 25

    Fault 2: poor connector
      Distance      5.62 to 6.39 m, most likely 6.00 m
      Access point  C-stolpe, at 6.00 m
      Echo          upright, 30.0% of the pulse, at sample 65

    Caution: fault 2 is at a splice, so its kind is unsure, and any fault behind it may be false.

    Connectors:
       0.50 m  healthy         Sikringsboks
       2.00 m  suspect         A-stolpe
       3.00 m  behind a fault  Skjøt
       6.00 m  suspect         C-stolpe
       8.00 m  behind a fault  Bakluke
      10.50 m  behind a fault  Tilhenger

    A fault can hide others behind it, so test again after the repair.
    The test reaches 11.54 m, where the capture ends.

    """
  expect bus.run([(20, 30), (60, 18)], [(20, -80), (60, -282)])
    == CommandResult { exit_code: 1, stdout }
}

test "a splice that wear under the threshold has dimmed is listed with a caution" with scenarios {
  stdout = """
    Fault 1: poor connector
      Distance      1.65 to 2.36 m, most likely 2.00 m
      Access point  Dash, at 2.00 m
      Echo          upright, 5.6% of the pulse, at sample 55

    Caution: fault 1 is at a splice, so its kind is unsure, and any fault behind it may be false.

    Caution: a worn lead can pass for fault 1. Test again on a good lead.

    Connectors:
       0.00 m  healthy         Plug
       2.00 m  suspect         Dash
       4.00 m  behind a fault  Seat
       6.00 m  behind a fault  Pillar
       8.00 m  behind a fault  Boot

    A fault can hide others behind it, so test again after the repair.
    The test reaches 15.32 m, where the capture ends.

    """
  expect car.run([(10, 45), (20, 41), (50, -277)], [(50, -333)], "--lead 3")
    == CommandResult { exit_code: 1, stdout }
}

test "cautions go from noise to the far end, the tester and then the splices" with scenarios {
  faulty = spike.samples([(0, 60), (20, -200), (40, -360), (90, 500)])
  files: Files = [
    ("trace", "200\n-200\n200\n0\n0\n" + captures.text(faulty[5..])),
    ("reference", spike.text([(20, -120), (40, -300), (90, 300)])),
  ]
  stdout = Bench { ..small_car, connectors: "1" }.run_files(files).stdout
  paragraphs = stdout.split_text("\n\n").list()
  expect paragraphs.filter_map(one => one.strip_prefix("Caution: ")?.first_bytes(17)) == [
    "noise could pass ",
    "a fault's echo ov",
    "a changed trigger",
    "fault 2 is at a s",
    "fault 3 is at a s",
  ]
}
