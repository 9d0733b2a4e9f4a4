// What the command prints, and how it exits.
import server/scenarios { CommandResult, start_command }
import /src/main { Bench, small_car, with_files }
import /src/scopes { bump }

test "a healthy cable" with scenarios {
  stdout = """
    No faults found.

    Connectors:
       0.50 m  healthy         Sikringsboks
       2.00 m  healthy         Venstre dør
       4.00 m  healthy         Sete
       8.00 m  healthy         Bakluke

    The test reaches 12.47 m, where the capture ends.

    """
  expect small_car.run([], []) == CommandResult { stdout }
}

test "a poor connector, and a break behind it" with scenarios {
  stdout = """
    Fault 1: poor connector
      Distance      1.72 to 2.25 m, most likely 1.98 m
      Access point  Venstre dør, at 2.00 m
      Echo          upright, 20.0% of the pulse, at sample 30

    Fault 2: full break
      Distance      4.60 to 5.30 m, most likely 4.95 m
      Access point  Sete, at 4.00 m
      Echo          upright, 60.0% of the pulse, at sample 60

    Connectors:
       0.50 m  healthy         Sikringsboks
       2.00 m  suspect         Venstre dør
       4.00 m  behind a fault  Sete
       8.00 m  not tested      Bakluke

    Nothing beyond the full break was tested. Repair it, and test again.

    """
  expect small_car.run([(20, 200), (50, 600)], []) == CommandResult { exit_code: 1, stdout }
}

test "a connector's name can't control the terminal" with scenarios {
  result = Bench { ..small_car, connectors: "1 a\u{1b}[2Jb\n" }.run([(35, -120)], [])
  expect result.exit_code == 1 and not result.stdout.contains("\u{1b}")
}

test "lost output isn't taken for a verdict" with scenarios {
  with_files([("good", bump.text()), ("list", small_car.connectors)], () => {
    process = start_command("good good list --rate 1000")
    process.close_output()
    expect process.wait_for_exit(1m) == 3
  })
}
