// How a test lead changes the distances.
import server/scenarios { CommandResult }
import /src/main { Files, bus_with_plug }
import /src/scopes { spike }

test "a lead is from 0 to 100 m, with at most two decimals" with scenarios {
  result = bus_with_plug.run([], [], "--lead {each("100.01", "-0.01", "1.555", "long")}")
  expect result.exit_code == 2 and result.stdout == "" and result.stderr.contains("--lead")
}

test "a fault's distances count from the plug" with scenarios {
  stdout = """
    Fault 1: full break
      Distance      5.57 to 6.43 m, most likely 6.00 m
      Access point  C-stolpe, at 6.00 m
      Echo          upright, 90.0% of the pulse, at sample 80

    Connectors:
       0.00 m  healthy         OBD-kontakt
       0.10 m  healthy         Gateway
       0.50 m  healthy         Sikringsboks
       2.00 m  healthy         A-stolpe
       3.00 m  healthy         Skjøt
       6.00 m  suspect         C-stolpe
       8.00 m  not tested      Bakluke
      10.50 m  not tested      Tilhenger

    Nothing beyond the full break was tested. Repair it, and test again.

    """
  expect bus_with_plug.run([(75, 900)], [], "--lead 1.5") == CommandResult { exit_code: 1, stdout }
}

test "the lead's loss counts, and the reach is from the plug" with scenarios {
  stdout = """
    No faults found.

    Connectors:
       0.00 m  healthy         OBD-kontakt
       0.10 m  healthy         Gateway
       0.50 m  healthy         Sikringsboks
       2.00 m  healthy         A-stolpe
       3.00 m  healthy         Skjøt
       6.00 m  healthy         C-stolpe
       8.00 m  out of reach    Bakluke
      10.50 m  out of reach    Tilhenger

    The test reaches 6.83 m, where the pulse gets too faint.

    """
  expect bus_with_plug.run([], [], "--lead 1.5 --loss 1.2") == CommandResult { stdout }
}

test "a reach that ends in the lead is given as zero" with scenarios {
  stdout = bus_with_plug.run([], [], "--lead 100").stdout
  expect stdout.count("out of reach") == 8
  expect stdout.ends_with("The test reaches 0.00 m, where the capture ends.\n")
}

test "too near goes by the distance from the tester" with scenarios {
  stdout = """
    Lined up 2 captures: delays 0.00 to 2.00 samples, gains 100 to 100%.

    No faults found.

    Connectors:
       0.00 m  too near        OBD-kontakt
       0.10 m  too near        Gateway
       0.50 m  healthy         Sikringsboks
       2.00 m  healthy         A-stolpe
       3.00 m  healthy         Skjøt
       6.00 m  healthy         C-stolpe
       8.00 m  healthy         Bakluke
      10.50 m  healthy         Tilhenger

    The test reaches 11.04 m, where the capture ends.

    """
  files: Files = [("trace", spike.drifted(late: 2).text()), ("reference", spike.text())]
  expect bus_with_plug.run_files(files, "--lead 0.3 --align") == CommandResult { stdout }
}
