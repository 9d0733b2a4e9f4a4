// Changes in the echo of the reference's open or shorted end.
import server/scenarios { CommandResult }
import /src/main { bus, small_car }

test "an open end that has grown fainter is refused" with scenarios {
  stderr = """
    echofind: the echo of the reference's far end has grown fainter, so terminate that end and capture both again

    """
  expect bus.run([(20, 40), (90, 922)], [(90, 1000)]) == CommandResult { exit_code: 2, stderr }
}

test "a dead short at an open end is still a fault" with scenarios {
  stdout = """
    Fault 1: full short
      Distance      8.53 to 9.48 m, most likely 9.00 m
      Access point  Bakluke, at 8.00 m
      Echo          inverted, 200.0% of the pulse, at sample 95

    Caution: a fault's echo overlaps the far end's, so its kind is unsure. Terminate that end.

    Connectors:
       0.50 m  healthy         Sikringsboks
       2.00 m  healthy         A-stolpe
       3.00 m  healthy         Skjøt
       6.00 m  healthy         C-stolpe
       8.00 m  healthy         Bakluke
      10.50 m  not tested      Tilhenger

    Nothing beyond the full short was tested. Repair it, and test again.

    """
  expect bus.run([(90, -1000)], [(90, 1000)]) == CommandResult { exit_code: 1, stdout }
}

test "a fault at the far end has its caution wherever the reach ends" with scenarios {
  options = each("", "--threshold 35", "--threshold 30 --loss 0.1")
  expect small_car.run([(30, -200), (90, -600)], [(30, -200), (90, 600)], options).stdout
    .contains("its kind is unsure")
}
