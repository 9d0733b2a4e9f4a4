// Where the test's reach ends.
import server/scenarios { CommandResult }
import /src/main { Files, bus, car }

// Two captures with 3% noise, of a cable of 5 m with an open end. The pulse is 20 samples wide.
const noisy_trace = """
  -3 -16 -23 -4 42 -63 -22 -23 -5 -16 19 -3 1 -38 28 60 -30 15 -10 27 10 27 19 -5 24 -25 4 -27 14 35
  9 18 23 5 13 -63 -11 -9 16 42 -43 47 12 51 -42 44 37 -49 34 34 37 41 -17 33 -9 -17 28 33 54 -9 -72
  -21 -22 -21 50 -39 -35 15 66 41 20 19 43 -2 15 9 75 1 23 46 2 -6 9 13 -6 -13 11 -28 -3 -15 35 -52
  -1 1 -40 20 15 -8 7 -35 964 1050 1040 984 1019 1039 989 986 1016 953 965 1011 996 1033 1006 980
  1012 1022 1004 976 19 -1 -21 -17 44 -37 -9 77 -37 21 2 7 -18 4 -26 -27 -52 -12 -49 -3 2 1 9 -14 23
  -14 15 -5 -48 14 1014 1020 994 1003 971 995 1010 1012 1017 1026 1011 971 954 1006 955 1008 1030
  995 1030 1006 -19 -17 -7 38 7 32 -28 -13 20 -22 -49 59 36 4 0 4 -14 3 46 -46 16 8 -11 -25 0 17 -1
  10 40 51 -32 28 56 -1 -8 -6 0 -44 -16 43 49 7 -6 -9 12 9 -3 -22 10 -17 30 77 -12 31 13 15 9 -28 -2
  46 -20 -4 -22 36 27 9 -13 -13 12 3 16 33 44 -33 17 10 -26 41 47 27 -38 -20 4 -16 74 1 85 -13 55
  -10 6 69 13 33 -53 -7 5 21 -32 30 -26 4 0 -63 -19 -24 -18 18 -2 12 34 12 -36 18 19 -48 4 -30 2 -12
  -37 -7 14 -9 -65 -1 24 -5 -23 0 2 29 -35 -18 -5 4 14 -25 -51 8 -23 -16 12 -13 23 -26 65 -2 7 -27
  -5 -9 -14 34 6 26 20 34 -4 2 67 19 39 20 -6 -12 -4 40 -52 65 3 9 13 1 15 2 45 -59 20 32 -2 -15 27
  48 43 -8 60 -17 -23 -22 19 0 13 -29 -19 -41 6 -22 -24 -30 -35 9 -56 -57 -22 -24 -41 16 29 -24 -21
  -7 -24 -63 -5 -3 64 88 16 -48 37 -15 19 17 55 9 10 -13 -2 -49
  """

const noisy_reference = """
  -34 -63 -63 8 -33 -74 6 8 -15 32 26 -35 -39 14 -13 -9 2 -18 13 -46 -17 25 -4 31 51 -20 13 -31 12
  -23 7 50 -3 40 -9 18 -8 -21 7 59 29 -42 -25 9 4 -6 22 -31 1 -55 19 -24 28 32 -65 35 -26 49 13 -31
  -38 41 20 2 31 12 -1 30 27 17 0 -35 42 5 -15 45 10 -39 59 22 22 21 -65 25 23 54 20 -17 3 -37 0 27
  30 -49 11 -7 -14 -9 25 4 976 970 1051 1017 1019 1040 1016 983 999 1004 950 1012 963 1025 1021 1009
  953 992 1002 992 -52 57 -5 -40 -57 4 39 30 -12 25 26 -30 66 -18 23 17 57 7 17 -29 -8 -48 -3 -18 24
  33 -60 1 -7 -40 1034 990 980 950 1009 1051 1004 1083 1042 967 1032 1069 972 1003 1022 978 1018 989
  999 978 53 -12 -6 35 -62 -9 32 30 22 30 -47 2 -30 -26 -4 12 -6 -15 57 15 -23 -19 22 15 -30 4 15
  -27 -6 14 0 -26 -3 66 15 -13 -60 -46 16 -4 13 -19 21 -8 -37 1 2 -15 -13 -14 -59 -1 -31 3 -51 4 -52
  2 11 2 -20 -5 -12 -35 40 -31 18 25 12 -15 13 -24 8 22 -57 -12 -1 46 7 2 -24 47 -23 3 30 -4 -90 4
  -20 10 17 -41 -22 -40 10 -25 -4 29 114 14 -52 6 35 10 -7 -14 31 38 -39 1 -24 4 36 9 10 35 -48 -3
  43 4 44 -51 16 6 57 -46 -26 12 -23 14 6 39 -12 25 -37 86 -4 53 -16 11 42 10 16 -94 12 15 -11 5 5
  -40 -4 38 -1 -10 48 9 -27 -2 -23 -43 -34 -9 56 69 30 50 25 -38 -15 14 24 23 8 23 7 -32 42 0 -25 -6
  11 0 27 -28 -52 30 33 29 -70 35 24 62 10 -26 -10 -23 10 -16 -22 24 -8 9 -24 1 1 -57 -34 30 -15 40
  -49 3 17 45 -14 -14 -9 10 -42 3 42 3 -15 -8 -5 33 -71 -35 57 34
  """

test "an open end behind a splice ends the reach" with scenarios {
  stdout = """
    No faults found.

    Connectors:
       0.50 m  healthy         Sikringsboks
       2.00 m  healthy         A-stolpe
       3.00 m  healthy         Skjøt
       6.00 m  healthy         C-stolpe
       8.00 m  healthy         Bakluke
      10.50 m  out of reach    Tilhenger

    The test reaches 8.53 m, where the reference has an open or shorted end.

    """
  expect bus.run([(30, -333), (90, 444)], [(30, -333), (90, 444)]) == CommandResult { stdout }
}

test "noise doesn't make the connectors beyond an open end healthy" with scenarios {
  stdout = """
    No faults found.

    Connectors:
       0.00 m  healthy         Plug
       2.00 m  healthy         Dash
       4.00 m  out of reach    Seat
       6.00 m  out of reach    Pillar
       8.00 m  out of reach    Boot

    The test reaches 3.78 m, where the reference has an open or shorted end.

    """
  files: Files = [
    ("trace", noisy_trace.replace(" ", "\n")),
    ("reference", noisy_reference.replace(" ", "\n")),
  ]
  expect car.run_files(files) == CommandResult { stdout }
}

test "a break that four splices hide leaves what's beyond it out of reach" with scenarios {
  stdout = """
    No faults found.

    Connectors:
       0.50 m  healthy         Sikringsboks
       2.00 m  healthy         A-stolpe
       3.00 m  healthy         Skjøt
       6.00 m  out of reach    C-stolpe
       8.00 m  out of reach    Bakluke
      10.50 m  out of reach    Tilhenger

    The test reaches 3.39 m, where the pulse gets too faint.

    """
  expect bus.run(
    [(10, -333), (22, -148), (37, -66), (50, -29), (70, 39)],
    [(10, -333), (22, -148), (37, -66), (50, -29)],
  ) == CommandResult { stdout }
}

test "splices and the cable's loss end the reach together" with scenarios {
  stdout = """
    No faults found.

    Connectors:
       0.50 m  healthy         Sikringsboks
       2.00 m  healthy         A-stolpe
       3.00 m  healthy         Skjøt
       6.00 m  healthy         C-stolpe
       8.00 m  out of reach    Bakluke
      10.50 m  out of reach    Tilhenger

    The test reaches 7.38 m, where the pulse gets too faint.

    """
  expect bus.run([(10, -304), (22, -121)], [(10, -304), (22, -121)], "--loss 0.4")
    == CommandResult { stdout }
}

test "at a high threshold, one splice ends the reach" with scenarios {
  stdout = """
    No faults found.

    Connectors:
       0.50 m  healthy         Sikringsboks
       2.00 m  healthy         A-stolpe
       3.00 m  out of reach    Skjøt
       6.00 m  out of reach    C-stolpe
       8.00 m  out of reach    Bakluke
      10.50 m  out of reach    Tilhenger

    The test reaches 2.71 m, where the pulse gets too faint.

    """
  expect bus.run([(30, -333), (60, 444)], [(30, -333)], "--threshold 45")
    == CommandResult { stdout }
}

test "nothing is healthy beyond a weak break at one of the reference's upright echoes"
    with scenarios {
  stdout = """
    No faults found.

    Connectors:
       0.00 m  healthy         Plug
       2.00 m  healthy         Dash
       4.00 m  healthy         Seat
       6.00 m  out of reach    Pillar
       8.00 m  out of reach    Boot

    The test reaches 5.62 m, where the pulse gets too faint.

    """
  splices = [(20, -333), (40, -148)]
  expect car.run(splices + [(60, 103)], splices + [(60, 55)]) == CommandResult { stdout }
}

test "an upright echo at the plug can put the whole car out of reach" with scenarios {
  stdout = """
    No faults found.

    Connectors:
       0.00 m  out of reach    Plug
       2.00 m  out of reach    Dash
       4.00 m  out of reach    Seat
       6.00 m  out of reach    Pillar
       8.00 m  out of reach    Boot

    The test reaches 0.00 m, where the pulse gets too faint.

    """
  expect car.run([(30, 410)], [(30, 410)], "--lead 3 --threshold 9") == CommandResult { stdout }
}

test "wear shortens the reach" with scenarios {
  stdout = """
    No faults found.

    Connectors:
       0.00 m  healthy         Plug
       2.00 m  healthy         Dash
       4.00 m  out of reach    Seat
       6.00 m  out of reach    Pillar
       8.00 m  out of reach    Boot

    The test reaches 2.62 m, where the pulse gets too faint.

    """
  expect car.run([(10, 200), (60, -212)], [(60, -330)], "--lead 3 --threshold 14.4")
    == CommandResult { stdout }
}
