// What the command prints, and how it exits.
import server/scenarios { CommandResult, start_command }
import /src/captures
import /src/main { Bench, Files, car, small_car, with_files }
import /src/scopes { bump }

test "a sound cable's report has no faults, and every connector is healthy" with scenarios {
  stdout = """
    No faults found.

    Connectors:
       0.50 m  healthy         Sikringsboks
       2.00 m  healthy         Venstre dør
       4.00 m  healthy         Sete
       8.00 m  healthy         Bakluke

    The test reaches 12.47 m, where the capture ends.

    """
  expect small_car.run([], []) == CommandResult { stdout }
}

test "a report lists a poor connector and the break behind it" with scenarios {
  stdout = """
    Fault 1: poor connector
      Distance      1.72 to 2.25 m, most likely 1.98 m
      Access point  Venstre dør, at 2.00 m
      Echo          upright, 20.0% of the pulse, at sample 30

    Fault 2: full break
      Distance      4.60 to 5.30 m, most likely 4.95 m
      Access point  Sete, at 4.00 m
      Echo          upright, 60.0% of the pulse, at sample 60

    Connectors:
       0.50 m  healthy         Sikringsboks
       2.00 m  suspect         Venstre dør
       4.00 m  behind a fault  Sete
       8.00 m  not tested      Bakluke

    Nothing beyond the full break was tested. Repair it, and test again.

    """
  expect small_car.run([(20, 200), (50, 600)], []) == CommandResult { exit_code: 1, stdout }
}

test "a report warns of noise, numbers unnamed connectors and settles a tie between them"
    with scenarios {
  stdout = """
    Fault 1: damaged wire
      Distance      2.71 to 3.30 m, most likely 3.00 m
      Access point  connector 2, at 2.00 m
      Echo          upright, 20.0% of the pulse, at sample 35

    Caution: noise could pass for an echo of 11.6%. Average more captures.

    Connectors:
       0.50 m  healthy         Fuse box
       2.00 m  healthy         connector 2
       4.00 m  behind a fault  connector 1

    A fault can hide others behind it, so test again after the repair.
    The test reaches 18.32 m, where the capture ends.

    """
  hissing = "40\n-40\n".repeat(2) + captures.text(car.scope.samples([(30, 200)])[4..])
  files: Files = [("trace", hissing), ("reference", car.scope.text())]
  expect Bench { ..car, connectors: "4\n2\n0,5 Fuse box\n" }.run_files(files)
    == CommandResult { exit_code: 1, stdout }
}

test "a connector's name can't control the terminal" with scenarios {
  result = Bench { ..small_car, connectors: "1 a\u{1b}[2Jb\n" }.run([(35, -120)], [])
  expect result.exit_code == 1 and not result.stdout.contains("\u{1b}")
}

test "lost output isn't taken for a verdict" with scenarios {
  with_files([("good", bump.text()), ("list", small_car.connectors)], () => {
    process = start_command("good good list --rate 1000")
    process.close_output()
    expect process.wait_for_exit(1m) == 3
  })
}
