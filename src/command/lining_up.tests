// Lining up two files, and averaging folders.
import server/scenarios { CommandResult }
import /src/captures
import /src/lines { Sample }
import /src/main { Files, bus_with_adapter, car, refusal }
import /src/scopes { Scope, spike }

const mismatch = "its pulse doesn't match the reference's, so check the gain and the tester's plug"
const too_wide = "once it's lined up, it spans more than a file's samples may, so lower the gain"

pub const comes_and_goes =
  "it differs from the mean, so a fault may come and go. Test each capture alone"

test "a late trigger and a lower gain are undone" with scenarios {
  stdout = """
    Lined up 2 captures: delays 0.00 to 3.00 samples, gains 90 to 100%.

    No faults found.

    Connectors:
       0.40 m  too near        Adapter
       0.50 m  healthy         Sikringsboks
       2.00 m  healthy         A-stolpe
       3.00 m  healthy         Skjøt
       6.00 m  healthy         C-stolpe
       8.00 m  healthy         Bakluke
      10.50 m  healthy         Tilhenger

    The test reaches 11.24 m, where the capture ends.

    """
  drifted = spike.drifted(late: 3, gain: 90, baseline: 500).text([(30, -200)])
  files: Files = [("trace", drifted), ("reference", spike.text([(30, -200)]))]
  expect bus_with_adapter.run_files(files, "--align") == CommandResult { stdout }
}

test "a delay may fall between samples, and the captures may differ in length" with scenarios {
  stdout = """
    Lined up 2 captures: delays -1.40 to 0.00 samples, gains 100 to 108%.

    Fault 1: full break
      Distance      5.52 to 6.49 m, most likely 6.00 m
      Access point  C-stolpe, at 6.00 m
      Echo          upright, 89.9% of the pulse, at sample 68

    Connectors:
       0.40 m  too near        Adapter
       0.50 m  too near        Sikringsboks
       2.00 m  healthy         A-stolpe
       3.00 m  healthy         Skjøt
       6.00 m  suspect         C-stolpe
       8.00 m  not tested      Bakluke
      10.50 m  not tested      Tilhenger

    Nothing beyond the full break was tested. Repair it, and test again.

    """
  sent: List<Sample> = [2, 9, 43, 153, 427, 928, 1568, 2065, 2117, 1691, 1051, 509, 192, 56, 13, 2]
  echo: List<Sample> = [1, 8, 39, 138, 385, 835, 1412, 1858, 1906, 1522, 946, 458, 173, 51, 12, 2]
  bell: List<Sample> = [
    1, 4, 22, 88, 271, 649, 1213, 1765, 2000, 1765, 1213, 649, 271, 88, 22, 4, 1,
  ]
  faulty = "0\n".repeat(3)
    + captures.text(sent)
    + "0\n".repeat(44)
    + captures.text(echo)
    + "0\n".repeat(41)
  reference = "0\n".repeat(4) + captures.text(bell) + "0\n".repeat(109)
  files: Files = [("trace", faulty), ("reference", reference)]
  expect bus_with_adapter.run_files(files, "--align") == CommandResult { exit_code: 1, stdout }
}

test "a fault in an early, weak capture has the reference's sample and scale" with scenarios {
  stdout = """
    Lined up 2 captures: delays -2.00 to 0.00 samples, gains 80 to 100%.

    Fault 1: poor connector
      Distance      1.74 to 2.27 m, most likely 2.00 m
      Access point  A-stolpe, at 2.00 m
      Echo          upright, 20.0% of the pulse, at sample 25

    Connectors:
       0.40 m  too near        Adapter
       0.50 m  healthy         Sikringsboks
       2.00 m  suspect         A-stolpe
       3.00 m  behind a fault  Skjøt
       6.00 m  behind a fault  C-stolpe
       8.00 m  behind a fault  Bakluke
      10.50 m  behind a fault  Tilhenger

    A fault can hide others behind it, so test again after the repair.
    The test reaches 11.54 m, where the capture ends.

    """
  drifted = spike.drifted(late: -2, gain: 80).text([(20, 200)])
  files: Files = [("trace", drifted), ("reference", spike.text())]
  expect bus_with_adapter.run_files(files, "--align") == CommandResult { exit_code: 1, stdout }
}

test "a capture with too much gain, too little or no rise is refused" with scenarios {
  drifted = spike.drifted(gain: each(121, 79, 49, 0, -100)).text()
  files: Files = [("trace", drifted), ("reference", spike.text())]
  expect bus_with_adapter.run_files(files, "--align") == refusal("trace: {mismatch}")
}

test "wear and gain that could add up to a break are refused" with scenarios {
  files: Files = [
    ("trace", car.scope.drifted(gain: 108).text([(3, 80)])),
    ("reference", car.scope.text()),
  ]
  expect car.run_files(files, "--lead 3 --align") == refusal("trace: {mismatch}")
}

// The trace's gain is 80%, so its heights run from 50,000 down to -48,304.
test "lined-up heights may span no more than a file's samples" with scenarios {
  (start, end) = ("10000\n".repeat(5), "10000\n".repeat(60))
  files: Files = [
    ("trace", "{start}50000\n{end}-28643\n{end}"),
    ("reference", "{start}60000\n{end}10000\n{end}"),
  ]
  expect bus_with_adapter.run_files(files, "--align") == refusal("trace: {too_wide}")
}

test "a folder of traces is averaged" with scenarios {
  stdout = """
    Lined up 4 captures: delays -1.00 to 2.00 samples, gains 90 to 120%.

    Fault 1: poor connector
      Distance      5.62 to 6.39 m, most likely 6.00 m
      Access point  C-stolpe, at 6.00 m
      Echo          upright, 20.0% of the pulse, at sample 65

    Connectors:
       0.40 m  too near        Adapter
       0.50 m  healthy         Sikringsboks
       2.00 m  healthy         A-stolpe
       3.00 m  healthy         Skjøt
       6.00 m  suspect         C-stolpe
       8.00 m  behind a fault  Bakluke
      10.50 m  behind a fault  Tilhenger

    A fault can hide others behind it, so test again after the repair.
    The test reaches 11.34 m, where the capture ends.

    """
  files: Files = [
    ("trace/a.txt", spike.drifted(late: 2, gain: 120).text([(60, 180)])),
    ("trace/b.txt", spike.drifted(late: -1, gain: 90, baseline: 100).text([(60, 200)])),
    ("trace/c.txt", Scope { ..spike, size: 140 }.text([(60, 220)])),
    ("trace/.notes", "not a capture\n"),
    ("reference", spike.text()),
  ]
  expect bus_with_adapter.run_files(files) == CommandResult { exit_code: 1, stdout }
  expect bus_with_adapter.run_files(files + [("trace/old/d.txt", "not directly in it")], "--align")
    == CommandResult { exit_code: 1, stdout }
}

// In byte order, a capital comes first, and 10 is before 9.
test "a folder of references is averaged, and the first of them sets the samples" with scenarios {
  stdout = """
    Lined up 3 captures: delays 0.00 to 4.00 samples, gains 100 to 110%.

    Fault 1: full break
      Distance      7.56 to 8.45 m, most likely 8.00 m
      Access point  Bakluke, at 8.00 m
      Echo          upright, 64.0% of the pulse, at sample 85

    Connectors:
       0.40 m  too near        Adapter
       0.50 m  healthy         Sikringsboks
       2.00 m  healthy         A-stolpe
       3.00 m  healthy         Skjøt
       6.00 m  healthy         C-stolpe
       8.00 m  suspect         Bakluke
      10.50 m  not tested      Tilhenger

    Nothing beyond the full break was tested. Repair it, and test again.

    """
  (first, second) = each(("1.txt", "2.txt"), ("Z", "a"), ("10", "9"), ("z", "ø"))
  files: Files = [
    ("trace", spike.drifted(late: 1).text([(30, -200), (80, 640)])),
    ("reference/{second}", spike.drifted(late: 4, gain: 110).text([(30, -180)])),
    ("reference/{first}", spike.text([(30, -220)])),
  ]
  expect bus_with_adapter.run_files(files) == CommandResult { exit_code: 1, stdout }
}

test "a folder with no captures is refused" with scenarios {
  (empty, other) = each(("trace", "reference"), ("reference", "trace"))
  inside = each(".notes", "old/a.txt")
  files: Files = [("{empty}/{inside}", spike.text()), (other, spike.text())]
  expect bus_with_adapter.run_files(files) == refusal("{empty}: no captures")
}

test "a complaint about a capture in a folder gives its path" with scenarios {
  (name, text, problem) = each(
    ("trace/b", "1\nx\n", "line 2: expected a whole number from -32768 to 65535"),
    ("trace/b", spike.drifted(gain: 121).text(), mismatch),
    ("reference/b", spike.drifted(gain: 79).text(), mismatch),
    ("reference/A", "0\n0\n", "there's no pulse, just a flat line"),
  )
  files: Files = [("trace/a", spike.text()), ("reference/a", spike.text()), (name, text)]
  expect bus_with_adapter.run_files(files) == refusal("{name}: {problem}")
}

// Each spans 98,303. Their means are 49,152.5 and -49,150.5, which are rounded apart.
test "a mean may span no more than a file's samples" with scenarios {
  quiet = "16383\n".repeat(30)
  files: Files = [
    ("trace/a", "{quiet}65535\n{quiet}-32768\n{quiet}"),
    ("trace/b", "{quiet}65535\n{quiet}-32768\n{quiet}".replace("16383", "16382")),
    ("reference", "{quiet}65535\n{quiet}16383\n{quiet}"),
  ]
  expect bus_with_adapter.run_files(files) == refusal("trace: {too_wide}")
}

test "a fault in one capture of four isn't averaged away" with scenarios {
  (folder, other) = each(("trace", "reference"), ("reference", "trace"))
  files: Files = [
    ("{folder}/a.txt", spike.text()),
    ("{folder}/b.txt", spike.drifted(late: 1).text()),
    ("{folder}/c.txt", spike.drifted(late: 2).text([(60, 120)])),
    ("{folder}/d.txt", spike.drifted(gain: 95).text()),
    (other, spike.text()),
  ]
  expect bus_with_adapter.run_files(files) == refusal("{folder}/c.txt: {comes_and_goes}")
}

test "a fault in the lead that returns a quarter, in one capture of two, is refused"
    with scenarios {
  files: Files = [
    ("trace/a.txt", car.scope.text([(10, 200)])),
    ("trace/b.txt", car.scope.text([(10, 280)])),
    ("reference", car.scope.text()),
  ]
  expect car.run_files(files, "--lead 3") == refusal("trace/b.txt: {comes_and_goes}")
}
