// The command's options, and files that it can't use.
import server/scenarios { CommandResult, run_command }
import /src/main { Bench, Files, small_car, with_files }
import /src/scopes { bump }

table Unusable | files: Str        | message: Str {
  missing      | "none good list"  | "none: no such file or folder"
  not_trace    | "good list list"  | "list: line 1: expected a whole number from -32768 to 65535"
  not_list     | "good good words" | "words: line 1: expected metres, such as 2.35 or 2,35, and then a name"
  no_pulse     | "good flat list"  | "flat: there's no pulse, just a flat line"
  sizes        | "short good list" | "the trace and the reference have different numbers of samples"
}

test "input that can't be used is explained" with scenarios {
  case = each(Unusable.all)
  files: Files = [
    ("good", bump.text()),
    ("list", small_car.connectors),
    ("flat", "0\n".repeat(150)),
    ("short", "0\n"),
    ("words", "door 2\n"),
  ]
  with_files(files, () => {
    expect run_command("{case.files} --rate 1000")
      == CommandResult { exit_code: 2, stderr: "echofind: {case.message}\n" }
  })
}

test "options are checked" with scenarios {
  options =
    each("", "--rate 0", "--rate 1 --velocity 66", "--rate 1 --loss -1", "--rate 1 --threshold 0.9")
  result = Bench { ..small_car, settings: options }.run([], [])
  expect result.exit_code == 2 and result.stdout == ""
}

test "each option changes the result" with scenarios {
  chafed = [(35, -120)]
  usual = small_car.run(chafed, []).stdout
  expect usual.starts_with("Fault 1: partial short\n")
  expect usual.contains("test again after the repair")
  expect usual.contains("most likely 3.46 m")

  slower = Bench { ..small_car, settings: "--rate 500" }
  expect slower.run(chafed, []).stdout.contains("most likely 6.93 m")
  expect small_car.run(chafed, [], "--velocity 0.8").stdout.contains("most likely 4.20 m")
  expect small_car.run(chafed, [], "--loss 2").stdout.starts_with("Fault 1: full short\n")
  expect small_car.run(chafed, [], "--threshold 12").exit_code == 1
  expect small_car.run(chafed, [], "--threshold 12.1").exit_code == 0
}
