// These tests run the real main on a simulated machine.
import sim
import tasks
import server/scenarios { CommandResult, run_command, start_command, write_file }
import ./captures
import ./lines { Sample }
import ./noisy
import ./scopes { Scope, bump, spike }

// Each has a name and a text.
pub type Files = List<(Text, Text)>

// A scope, and the car that it's connected to.
pub data Bench {
  scope: Scope,
  connectors: Text,
  settings: Text = "--rate 1000 --velocity 0.667",  // These make each sample 10 cm.
}

pub const small_car = Bench {
  scope: bump,
  connectors: "0,5 Sikringsboks\n2 Venstre dør\n4 Sete\n8 Bakluke\n",
  settings: "--rate 1000",
}

pub const car = Bench {
  scope: Scope { shape: [500, 1000, 500], start: 5, size: 200 },
  connectors: "0 Plug\n2 Dash\n4 Seat\n6 Pillar\n8 Boot\n",
}

pub const bus = Bench {
  scope: spike,
  connectors: "0,5 Sikringsboks\n2 A-stolpe\n3 Skjøt\n6 C-stolpe\n8 Bakluke\n10,5 Tilhenger\n",
}

pub const bus_with_adapter = Bench { ..bus, connectors: "0,4 Adapter\n{bus.connectors}" }

pub const bus_with_plug = Bench {
  ..bus,
  connectors: "0 OBD-kontakt\n0,1 Gateway\n{bus.connectors}",
}

// Examines a trace and a reference with these echoes, which are given as in scopes.tests.
pub fn Bench.run(
  self,
  trace: [(Int, Int)],
  reference: [(Int, Int)],
  options: Str = "",
) -> CommandResult {
  @run_files([("trace", @scope.text(trace)), ("reference", @scope.text(reference))], options)
}

// Examines "trace" and "reference" among these files. Either may be a folder.
pub fn Bench.run_files(self, files: Files, options: Str = "") -> CommandResult {
  var answer = CommandResult {}
  with_files(files + [("list", @connectors)], () => {
    answer = run_command("trace reference list {@settings} {options}")
  })

  answer
}

// Plays a scene on a machine that has the command and these files.
pub fn with_files(files: Files, scene: fn()) {
  scenarios.run(main, autostart: false, files: files.map(file => (file.0[..], file.1.bytes)), scene)
}

pub fn refusal(message: Str) -> CommandResult {
  CommandResult { exit_code: 2, stderr: "echofind: {message}\n" }
}

test "a healthy cable" with scenarios {
  stdout = """
    No faults found.

    Connectors:
       0.50 m  healthy         Sikringsboks
       2.00 m  healthy         Venstre dør
       4.00 m  healthy         Sete
       8.00 m  healthy         Bakluke

    The test reaches 12.47 m, where the capture ends.

    """
  expect small_car.run([], []) == CommandResult { stdout }
}

test "a poor connector, and a break behind it" with scenarios {
  stdout = """
    Fault 1: poor connector
      Distance      1.72 to 2.25 m, most likely 1.98 m
      Access point  Venstre dør, at 2.00 m
      Echo          upright, 20.0% of the pulse, at sample 30

    Fault 2: full break
      Distance      4.60 to 5.30 m, most likely 4.95 m
      Access point  Sete, at 4.00 m
      Echo          upright, 60.0% of the pulse, at sample 60

    Connectors:
       0.50 m  healthy         Sikringsboks
       2.00 m  suspect         Venstre dør
       4.00 m  behind a fault  Sete
       8.00 m  not tested      Bakluke

    Nothing beyond the full break was tested. Repair it, and test again.

    """
  expect small_car.run([(20, 200), (50, 600)], []) == CommandResult { exit_code: 1, stdout }
}

test "each option changes the result" with scenarios {
  chafed = [(35, -120)]
  usual = small_car.run(chafed, []).stdout
  expect usual.starts_with("Fault 1: partial short\n")
  expect usual.contains("test again after the repair")
  expect usual.contains("most likely 3.46 m")

  slower = Bench { ..small_car, settings: "--rate 500" }
  expect slower.run(chafed, []).stdout.contains("most likely 6.93 m")
  expect small_car.run(chafed, [], "--velocity 0.8").stdout.contains("most likely 4.20 m")
  expect small_car.run(chafed, [], "--loss 2").stdout.starts_with("Fault 1: full short\n")
  expect small_car.run(chafed, [], "--threshold 12").exit_code == 1
  expect small_car.run(chafed, [], "--threshold 12.1").exit_code == 0
}

test "a doubtful result comes with a caution" with scenarios {
  hissing = "40\n-40\n".repeat(5) + captures.text(bump.samples()[10..])
  files: Files = [("trace", hissing), ("reference", bump.text())]
  expect small_car.run_files(files).stdout
    .contains("Caution: noise could pass for an echo of 11.1%.")
  expect not small_car.run_files(files, "--threshold 12").stdout.contains("Caution")

  open_end = [(90, 950)]
  expect small_car.run([(89, 950)], open_end).stdout.contains("its kind is unsure")
  expect not small_car.run([(20, 200), (50, 600)], open_end).stdout.contains("Caution")
}

test "a fault at the far end has its caution wherever the reach ends" with scenarios {
  options = each("", "--threshold 35", "--threshold 30 --loss 0.1")
  expect small_car.run([(30, -200), (90, -600)], [(30, -200), (90, 600)], options).stdout
    .contains("its kind is unsure")
}

table Unusable | files: Str        | message: Str {
  missing      | "none good list"  | "none: no such file or folder"
  not_trace    | "good list list"  | "list: line 1: expected a whole number from -32768 to 65535"
  not_list     | "good good words" | "words: line 1: expected metres, such as 2.35 or 2,35, and then a name"
  no_pulse     | "good flat list"  | "flat: there's no pulse, just a flat line"
  sizes        | "short good list" | "the trace and the reference have different numbers of samples"
}

test "input that can't be used is explained" with scenarios {
  case = each(Unusable.all)
  files: Files = [
    ("good", bump.text()),
    ("list", small_car.connectors),
    ("flat", "0\n".repeat(150)),
    ("short", "0\n"),
    ("words", "door 2\n"),
  ]
  with_files(files, () => {
    expect run_command("{case.files} --rate 1000")
      == CommandResult { exit_code: 2, stderr: "echofind: {case.message}\n" }
  })
}

test "options are checked" with scenarios {
  options =
    each("", "--rate 0", "--rate 1 --velocity 66", "--rate 1 --loss -1", "--rate 1 --threshold 0.9")
  result = Bench { ..small_car, settings: options }.run([], [])
  expect result.exit_code == 2 and result.stdout == ""
}

test "a connector's name can't control the terminal" with scenarios {
  result = Bench { ..small_car, connectors: "1 a\u{1b}[2Jb\n" }.run([(35, -120)], [])
  expect result.exit_code == 1 and not result.stdout.contains("\u{1b}")
}

test "lost output isn't taken for a verdict" with scenarios {
  with_files([("good", bump.text()), ("list", small_car.connectors)], () => {
    process = start_command("good good list --rate 1000")
    process.close_output()
    expect process.wait_for_exit(1m) == 3
  })
}

// Its captures are large enough to stay on the disk. Each sample has five digits, so any two of
// them have the same size, and the same lines' edges.
const deep = Scope { shape: [20_000], start: 10, size: 22_000, baseline: 10_000 }

// Pauses a run before each of its file operations in turn, and rewrites one file meanwhile.
fn answers_while_rewriting(file: Str, before: Str, after: Str) -> List<CommandResult> {
  var answers = List<CommandResult>()
  loop {
    write_file(file, before)
    (answer, rewrite) = sim.pause_at_file_operation(
      answers.size + 1,
      1m,
      () => run_command("trace reference list --rate 1000"),
      _ => {
        _ = tasks.sleep(1s)  // A change that keeps the size is told by its time.
        write_file(file, after)
      },
    )

    if rewrite is none { return answers }
    answers.push(answer)
  }
}

// If the echo moves to a stretch that was quiet, a run that mixed the two versions would find no
// fault, which is true of neither. If the file is emptied, reading it again fails.
test "it starts over if a trace is rewritten at any point" with scenarios {
  set_time_limit(120s)
  (changing, steady) = each(("trace", "reference"), ("reference", "trace"))
  (after, expected) = each((deep.text([(18_990, 200)]), "at sample 19000"), ("", "no samples"))
  with_files([(steady, deep.text()), (changing, after), ("list", "1")], () => {
    fresh = run_command("trace reference list --rate 1000")
    expect (fresh.stdout + fresh.stderr).contains(expected)

    var answers = answers_while_rewriting(changing, deep.text([(8990, 200)]), after)

    // The last operation looks at the reference, and the trace was still the old one just before.
    if changing == "trace" {
      expect answers.pop()?.stdout.contains("at sample 9000") == true
    }

    expect answers.size > 50 and answers.all(answer => answer == fresh)
  })
}

test "a cut behind a splice is one full break" with scenarios {
  stdout = """
    Fault 1: full break
      Distance      5.62 to 6.39 m, most likely 6.00 m
      Access point  C-stolpe, at 6.00 m
      Echo          upright, 44.4% of the pulse, at sample 65

    Connectors:
       0.50 m  healthy         Sikringsboks
       2.00 m  healthy         A-stolpe
       3.00 m  healthy         Skjøt
       6.00 m  suspect         C-stolpe
       8.00 m  not tested      Bakluke
      10.50 m  not tested      Tilhenger

    Nothing beyond the full break was tested. Repair it, and test again.

    """
  expect bus.run([(30, -333), (60, 444), (90, -148)], [(30, -333)])
    == CommandResult { exit_code: 1, stdout }
}

test "an open end behind a splice ends the reach" with scenarios {
  stdout = """
    No faults found.

    Connectors:
       0.50 m  healthy         Sikringsboks
       2.00 m  healthy         A-stolpe
       3.00 m  healthy         Skjøt
       6.00 m  healthy         C-stolpe
       8.00 m  healthy         Bakluke
      10.50 m  out of reach    Tilhenger

    The test reaches 8.53 m, where the reference has an open or shorted end.

    """
  expect bus.run([(30, -333), (90, 444)], [(30, -333), (90, 444)]) == CommandResult { stdout }
}

test "a dead short behind a splice is one full short" with scenarios {
  stdout = """
    Fault 1: full short
      Distance      5.62 to 6.39 m, most likely 6.00 m
      Access point  C-stolpe, at 6.00 m
      Echo          inverted, 44.4% of the pulse, at sample 65

    Connectors:
       0.50 m  healthy         Sikringsboks
       2.00 m  healthy         A-stolpe
       3.00 m  healthy         Skjøt
       6.00 m  suspect         C-stolpe
       8.00 m  not tested      Bakluke
      10.50 m  not tested      Tilhenger

    Nothing beyond the full short was tested. Repair it, and test again.

    """
  expect bus.run([(30, -333), (60, -444), (90, -148)], [(30, -333)])
    == CommandResult { exit_code: 1, stdout }
}

test "a poor connector behind a splice is still a poor connector" with scenarios {
  stdout = """
    Fault 1: poor connector
      Distance      5.62 to 6.39 m, most likely 6.00 m
      Access point  C-stolpe, at 6.00 m
      Echo          upright, 13.0% of the pulse, at sample 65

    Connectors:
       0.50 m  healthy         Sikringsboks
       2.00 m  healthy         A-stolpe
       3.00 m  healthy         Skjøt
       6.00 m  suspect         C-stolpe
       8.00 m  behind a fault  Bakluke
      10.50 m  behind a fault  Tilhenger

    A fault can hide others behind it, so test again after the repair.
    The test reaches 11.54 m, where the capture ends.

    """
  expect bus.run([(30, -333), (60, 130)], [(30, -333)]) == CommandResult { exit_code: 1, stdout }
}

test "a fault at a splice isn't dimmed by it" with scenarios {
  stdout = """
    Fault 1: poor connector
      Distance      2.71 to 3.30 m, most likely 3.00 m
      Access point  Skjøt, at 3.00 m
      Echo          upright, 40.0% of the pulse, at sample 35

    Caution: fault 1 is at a splice, so its kind is unsure, and any fault behind it may be false.

    Connectors:
       0.50 m  healthy         Sikringsboks
       2.00 m  healthy         A-stolpe
       3.00 m  suspect         Skjøt
       6.00 m  behind a fault  C-stolpe
       8.00 m  behind a fault  Bakluke
      10.50 m  behind a fault  Tilhenger

    A fault can hide others behind it, so test again after the repair.
    The test reaches 11.54 m, where the capture ends.

    """
  expect bus.run([(30, 67)], [(30, -333)]) == CommandResult { exit_code: 1, stdout }
}

test "a break that four splices hide leaves what's beyond it out of reach" with scenarios {
  stdout = """
    No faults found.

    Connectors:
       0.50 m  healthy         Sikringsboks
       2.00 m  healthy         A-stolpe
       3.00 m  healthy         Skjøt
       6.00 m  out of reach    C-stolpe
       8.00 m  out of reach    Bakluke
      10.50 m  out of reach    Tilhenger

    The test reaches 3.39 m, where the pulse gets too faint.

    """
  expect bus.run(
    [(10, -333), (22, -148), (37, -66), (50, -29), (70, 39)],
    [(10, -333), (22, -148), (37, -66), (50, -29)],
  ) == CommandResult { stdout }
}

test "splices and the cable's loss end the reach together" with scenarios {
  stdout = """
    No faults found.

    Connectors:
       0.50 m  healthy         Sikringsboks
       2.00 m  healthy         A-stolpe
       3.00 m  healthy         Skjøt
       6.00 m  healthy         C-stolpe
       8.00 m  out of reach    Bakluke
      10.50 m  out of reach    Tilhenger

    The test reaches 7.38 m, where the pulse gets too faint.

    """
  expect bus.run([(10, -304), (22, -121)], [(10, -304), (22, -121)], "--loss 0.4")
    == CommandResult { stdout }
}

test "at a high threshold, one splice ends the reach" with scenarios {
  stdout = """
    No faults found.

    Connectors:
       0.50 m  healthy         Sikringsboks
       2.00 m  healthy         A-stolpe
       3.00 m  out of reach    Skjøt
       6.00 m  out of reach    C-stolpe
       8.00 m  out of reach    Bakluke
      10.50 m  out of reach    Tilhenger

    The test reaches 2.71 m, where the pulse gets too faint.

    """
  expect bus.run([(30, -333), (60, 444)], [(30, -333)], "--threshold 45")
    == CommandResult { stdout }
}

// The cut leaves the branch to carry the pulse on, so it just cancels the splice's echo.
test "a cut at a splice is listed behind a slightly poor connector" with scenarios {
  stdout = """
    Fault 1: poor connector
      Distance      1.74 to 2.27 m, most likely 2.00 m
      Access point  A-stolpe, at 2.00 m
      Echo          upright, 6.0% of the pulse, at sample 25

    Fault 2: poor connector
      Distance      5.62 to 6.39 m, most likely 6.00 m
      Access point  C-stolpe, at 6.00 m
      Echo          upright, 33.3% of the pulse, at sample 65

    Caution: fault 2 is at a splice, so its kind is unsure, and any fault behind it may be false.

    Connectors:
       0.50 m  healthy         Sikringsboks
       2.00 m  suspect         A-stolpe
       3.00 m  behind a fault  Skjøt
       6.00 m  suspect         C-stolpe
       8.00 m  behind a fault  Bakluke
      10.50 m  behind a fault  Tilhenger

    A fault can hide others behind it, so test again after the repair.
    The test reaches 11.54 m, where the capture ends.

    """
  expect bus.run([(20, 60)], [(60, -333)]) == CommandResult { exit_code: 1, stdout }
}

test "a cut just behind a splice comes with a caution" with scenarios {
  stdout = """
    Fault 1: poor connector
      Distance      2.90 to 3.51 m, most likely 3.20 m
      Access point  Skjøt, at 3.00 m
      Echo          upright, 44.4% of the pulse, at sample 37

    Caution: fault 1 is at a splice, so its kind is unsure, and any fault behind it may be false.

    Connectors:
       0.50 m  healthy         Sikringsboks
       2.00 m  healthy         A-stolpe
       3.00 m  suspect         Skjøt
       6.00 m  behind a fault  C-stolpe
       8.00 m  behind a fault  Bakluke
      10.50 m  behind a fault  Tilhenger

    A fault can hide others behind it, so test again after the repair.
    The test reaches 11.54 m, where the capture ends.

    """
  expect bus.run([(30, -333), (32, 444)], [(30, -333)]) == CommandResult { exit_code: 1, stdout }
}

test "an echo of under a tenth isn't a splice, and gets no caution" with scenarios {
  stdout = """
    Fault 1: poor connector
      Distance      1.74 to 2.27 m, most likely 2.00 m
      Access point  A-stolpe, at 2.00 m
      Echo          upright, 11.0% of the pulse, at sample 25

    Fault 2: poor connector
      Distance      5.62 to 6.39 m, most likely 6.00 m
      Access point  C-stolpe, at 6.00 m
      Echo          upright, 30.0% of the pulse, at sample 65

    Caution: fault 2 is at a splice, so its kind is unsure, and any fault behind it may be false.

    Connectors:
       0.50 m  healthy         Sikringsboks
       2.00 m  suspect         A-stolpe
       3.00 m  behind a fault  Skjøt
       6.00 m  suspect         C-stolpe
       8.00 m  behind a fault  Bakluke
      10.50 m  behind a fault  Tilhenger

    A fault can hide others behind it, so test again after the repair.
    The test reaches 11.54 m, where the capture ends.

    """
  expect bus.run([(20, 30), (60, 18)], [(20, -80), (60, -282)])
    == CommandResult { exit_code: 1, stdout }
}

test "a branch that has come off doesn't make the next splice a short" with scenarios {
  stdout = """
    Fault 1: poor connector
      Distance      2.71 to 3.30 m, most likely 3.00 m
      Access point  Skjøt, at 3.00 m
      Echo          upright, 33.3% of the pulse, at sample 35

    Caution: fault 1 is at a splice, so its kind is unsure, and any fault behind it may be false.

    Connectors:
       0.50 m  healthy         Sikringsboks
       2.00 m  healthy         A-stolpe
       3.00 m  suspect         Skjøt
       6.00 m  behind a fault  C-stolpe
       8.00 m  behind a fault  Bakluke
      10.50 m  behind a fault  Tilhenger

    A fault can hide others behind it, so test again after the repair.
    The test reaches 11.54 m, where the capture ends.

    """
  expect bus.run([(60, -333)], [(30, -333), (60, -148)]) == CommandResult { exit_code: 1, stdout }
}

test "a fault behind a branch that has come off is listed" with scenarios {
  stdout = """
    Fault 1: poor connector
      Distance      2.71 to 3.30 m, most likely 3.00 m
      Access point  Skjøt, at 3.00 m
      Echo          upright, 33.3% of the pulse, at sample 35

    Fault 2: poor connector
      Distance      7.56 to 8.45 m, most likely 8.00 m
      Access point  Bakluke, at 8.00 m
      Echo          upright, 13.3% of the pulse, at sample 85

    Caution: fault 1 is at a splice, so its kind is unsure, and any fault behind it may be false.

    Connectors:
       0.50 m  healthy         Sikringsboks
       2.00 m  healthy         A-stolpe
       3.00 m  suspect         Skjøt
       6.00 m  behind a fault  C-stolpe
       8.00 m  suspect         Bakluke
      10.50 m  behind a fault  Tilhenger

    A fault can hide others behind it, so test again after the repair.
    The test reaches 11.54 m, where the capture ends.

    """
  expect bus.run([(60, -333), (80, 133)], [(30, -333), (60, -148)])
    == CommandResult { exit_code: 1, stdout }
}

test "a real short at the next splice is still listed" with scenarios {
  stdout = """
    Fault 1: poor connector
      Distance      2.71 to 3.30 m, most likely 3.00 m
      Access point  Skjøt, at 3.00 m
      Echo          upright, 33.3% of the pulse, at sample 35

    Fault 2: full short
      Distance      5.62 to 6.39 m, most likely 6.00 m
      Access point  C-stolpe, at 6.00 m
      Echo          inverted, 85.2% of the pulse, at sample 65

    Caution: fault 1 is at a splice, so its kind is unsure, and any fault behind it may be false.

    Connectors:
       0.50 m  healthy         Sikringsboks
       2.00 m  healthy         A-stolpe
       3.00 m  suspect         Skjøt
       6.00 m  suspect         C-stolpe
       8.00 m  not tested      Bakluke
      10.50 m  not tested      Tilhenger

    Nothing beyond the full short was tested. Repair it, and test again.

    """
  expect bus.run([(60, -1000)], [(30, -333), (60, -148)]) == CommandResult { exit_code: 1, stdout }
}

test "an open end that has grown fainter is refused" with scenarios {
  stderr = """
    echofind: the echo of the reference's far end has grown fainter, so terminate that end and capture both again

    """
  expect bus.run([(20, 40), (90, 922)], [(90, 1000)]) == CommandResult { exit_code: 2, stderr }
}

test "a dead short at an open end is still a fault" with scenarios {
  stdout = """
    Fault 1: full short
      Distance      8.53 to 9.48 m, most likely 9.00 m
      Access point  Bakluke, at 8.00 m
      Echo          inverted, 200.0% of the pulse, at sample 95

    Caution: a fault's echo overlaps the far end's, so its kind is unsure. Terminate that end.

    Connectors:
       0.50 m  healthy         Sikringsboks
       2.00 m  healthy         A-stolpe
       3.00 m  healthy         Skjøt
       6.00 m  healthy         C-stolpe
       8.00 m  healthy         Bakluke
      10.50 m  not tested      Tilhenger

    Nothing beyond the full short was tested. Repair it, and test again.

    """
  expect bus.run([(90, -1000)], [(90, 1000)]) == CommandResult { exit_code: 1, stdout }
}

// The cable is healthy, and the gain has dropped by a tenth.
test "a fault at the tester comes with a caution" with scenarios {
  stdout = """
    Fault 1: partial short
      Distance      0.00 to 0.21 m, most likely 0.00 m
      Access point  Sikringsboks, at 0.50 m
      Echo          inverted, 10.0% of the pulse, at sample 5

    Caution: a changed trigger or gain can pass for a fault at the tester. Check the settings.

    Connectors:
       0.50 m  behind a fault  Sikringsboks
       2.00 m  behind a fault  A-stolpe
       3.00 m  behind a fault  Skjøt
       6.00 m  behind a fault  C-stolpe
       8.00 m  behind a fault  Bakluke
      10.50 m  behind a fault  Tilhenger

    A fault can hide others behind it, so test again after the repair.
    The test reaches 11.54 m, where the capture ends.

    """
  expect bus.run([(0, -100)], []) == CommandResult { exit_code: 1, stdout }
}

test "cautions go from noise to the far end, the tester and then the splices" with scenarios {
  faulty = spike.samples([(0, 60), (20, -200), (40, -360), (90, 500)])
  files: Files = [
    ("trace", "200\n-200\n200\n0\n0\n" + captures.text(faulty[5..])),
    ("reference", spike.text([(20, -120), (40, -300), (90, 300)])),
  ]
  stdout = Bench { ..small_car, connectors: "1" }.run_files(files).stdout
  paragraphs = stdout.split_text("\n\n").list()
  expect paragraphs.filter_map(one => one.strip_prefix("Caution: ")?.first_bytes(17)) == [
    "noise could pass ",
    "a fault's echo ov",
    "a changed trigger",
    "fault 2 is at a s",
    "fault 3 is at a s",
  ]
}

const mismatch = "its pulse doesn't match the reference's, so check the gain and the tester's plug"

test "a late trigger and a lower gain are undone" with scenarios {
  stdout = """
    Lined up 2 captures: delays 0.00 to 3.00 samples, gains 90 to 100%.

    No faults found.

    Connectors:
       0.40 m  too near        Adapter
       0.50 m  healthy         Sikringsboks
       2.00 m  healthy         A-stolpe
       3.00 m  healthy         Skjøt
       6.00 m  healthy         C-stolpe
       8.00 m  healthy         Bakluke
      10.50 m  healthy         Tilhenger

    The test reaches 11.24 m, where the capture ends.

    """
  drifted = spike.drifted(late: 3, gain: 90, baseline: 500).text([(30, -200)])
  files: Files = [("trace", drifted), ("reference", spike.text([(30, -200)]))]
  expect bus_with_adapter.run_files(files, "--align") == CommandResult { stdout }
}

test "a delay may fall between samples, and the captures may differ in length" with scenarios {
  stdout = """
    Lined up 2 captures: delays -1.40 to 0.00 samples, gains 100 to 108%.

    Fault 1: full break
      Distance      5.52 to 6.49 m, most likely 6.00 m
      Access point  C-stolpe, at 6.00 m
      Echo          upright, 89.9% of the pulse, at sample 68

    Connectors:
       0.40 m  too near        Adapter
       0.50 m  too near        Sikringsboks
       2.00 m  healthy         A-stolpe
       3.00 m  healthy         Skjøt
       6.00 m  suspect         C-stolpe
       8.00 m  not tested      Bakluke
      10.50 m  not tested      Tilhenger

    Nothing beyond the full break was tested. Repair it, and test again.

    """
  sent: List<Sample> = [2, 9, 43, 153, 427, 928, 1568, 2065, 2117, 1691, 1051, 509, 192, 56, 13, 2]
  echo: List<Sample> = [1, 8, 39, 138, 385, 835, 1412, 1858, 1906, 1522, 946, 458, 173, 51, 12, 2]
  bell: List<Sample> = [
    1, 4, 22, 88, 271, 649, 1213, 1765, 2000, 1765, 1213, 649, 271, 88, 22, 4, 1,
  ]
  faulty = "0\n".repeat(3)
    + captures.text(sent)
    + "0\n".repeat(44)
    + captures.text(echo)
    + "0\n".repeat(41)
  healthy = "0\n".repeat(4) + captures.text(bell) + "0\n".repeat(109)
  files: Files = [("trace", faulty), ("reference", healthy)]
  expect bus_with_adapter.run_files(files, "--align") == CommandResult { exit_code: 1, stdout }
}

test "a fault in an early, weak capture has the reference's sample and scale" with scenarios {
  stdout = """
    Lined up 2 captures: delays -2.00 to 0.00 samples, gains 80 to 100%.

    Fault 1: poor connector
      Distance      1.74 to 2.27 m, most likely 2.00 m
      Access point  A-stolpe, at 2.00 m
      Echo          upright, 20.0% of the pulse, at sample 25

    Connectors:
       0.40 m  too near        Adapter
       0.50 m  healthy         Sikringsboks
       2.00 m  suspect         A-stolpe
       3.00 m  behind a fault  Skjøt
       6.00 m  behind a fault  C-stolpe
       8.00 m  behind a fault  Bakluke
      10.50 m  behind a fault  Tilhenger

    A fault can hide others behind it, so test again after the repair.
    The test reaches 11.54 m, where the capture ends.

    """
  drifted = spike.drifted(late: -2, gain: 80).text([(20, 200)])
  files: Files = [("trace", drifted), ("reference", spike.text())]
  expect bus_with_adapter.run_files(files, "--align") == CommandResult { exit_code: 1, stdout }
}

test "a capture with too much gain, too little or no rise is refused" with scenarios {
  drifted = spike.drifted(gain: each(121, 79, 49, 0, -100)).text()
  files: Files = [("trace", drifted), ("reference", spike.text())]
  expect bus_with_adapter.run_files(files, "--align") == refusal("trace: {mismatch}")
}

const too_wide = "once it's lined up, it spans more than a file's samples may, so lower the gain"

// The trace's gain is 80%, so its heights run from 50,000 down to -48,304.
test "lined-up heights may span no more than a file's samples" with scenarios {
  (start, end) = ("10000\n".repeat(5), "10000\n".repeat(60))
  files: Files = [
    ("trace", "{start}50000\n{end}-28643\n{end}"),
    ("reference", "{start}60000\n{end}10000\n{end}"),
  ]
  expect bus_with_adapter.run_files(files, "--align") == refusal("trace: {too_wide}")
}

test "a folder of traces is averaged" with scenarios {
  stdout = """
    Lined up 4 captures: delays -1.00 to 2.00 samples, gains 90 to 120%.

    Fault 1: poor connector
      Distance      5.62 to 6.39 m, most likely 6.00 m
      Access point  C-stolpe, at 6.00 m
      Echo          upright, 20.0% of the pulse, at sample 65

    Connectors:
       0.40 m  too near        Adapter
       0.50 m  healthy         Sikringsboks
       2.00 m  healthy         A-stolpe
       3.00 m  healthy         Skjøt
       6.00 m  suspect         C-stolpe
       8.00 m  behind a fault  Bakluke
      10.50 m  behind a fault  Tilhenger

    A fault can hide others behind it, so test again after the repair.
    The test reaches 11.34 m, where the capture ends.

    """
  files: Files = [
    ("trace/a.txt", spike.drifted(late: 2, gain: 120).text([(60, 180)])),
    ("trace/b.txt", spike.drifted(late: -1, gain: 90, baseline: 100).text([(60, 200)])),
    ("trace/c.txt", Scope { ..spike, size: 140 }.text([(60, 220)])),
    ("trace/.notes", "not a capture\n"),
    ("reference", spike.text()),
  ]
  expect bus_with_adapter.run_files(files) == CommandResult { exit_code: 1, stdout }
  expect bus_with_adapter.run_files(files + [("trace/old/d.txt", "not directly in it")], "--align")
    == CommandResult { exit_code: 1, stdout }
}

// In byte order, a capital comes first, and 10 is before 9.
test "a folder of references is averaged, and the first of them sets the samples" with scenarios {
  stdout = """
    Lined up 3 captures: delays 0.00 to 4.00 samples, gains 100 to 110%.

    Fault 1: full break
      Distance      7.56 to 8.45 m, most likely 8.00 m
      Access point  Bakluke, at 8.00 m
      Echo          upright, 64.0% of the pulse, at sample 85

    Connectors:
       0.40 m  too near        Adapter
       0.50 m  healthy         Sikringsboks
       2.00 m  healthy         A-stolpe
       3.00 m  healthy         Skjøt
       6.00 m  healthy         C-stolpe
       8.00 m  suspect         Bakluke
      10.50 m  not tested      Tilhenger

    Nothing beyond the full break was tested. Repair it, and test again.

    """
  (first, second) = each(("1.txt", "2.txt"), ("Z", "a"), ("10", "9"), ("z", "ø"))
  files: Files = [
    ("trace", spike.drifted(late: 1).text([(30, -200), (80, 640)])),
    ("reference/{second}", spike.drifted(late: 4, gain: 110).text([(30, -180)])),
    ("reference/{first}", spike.text([(30, -220)])),
  ]
  expect bus_with_adapter.run_files(files) == CommandResult { exit_code: 1, stdout }
}

test "a folder with no captures is refused" with scenarios {
  (empty, other) = each(("trace", "reference"), ("reference", "trace"))
  inside = each(".notes", "old/a.txt")
  files: Files = [("{empty}/{inside}", spike.text()), (other, spike.text())]
  expect bus_with_adapter.run_files(files) == refusal("{empty}: no captures")
}

test "a complaint about a capture in a folder gives its path" with scenarios {
  (name, text, problem) = each(
    ("trace/b", "1\nx\n", "line 2: expected a whole number from -32768 to 65535"),
    ("trace/b", spike.drifted(gain: 121).text(), mismatch),
    ("reference/b", spike.drifted(gain: 79).text(), mismatch),
    ("reference/A", "0\n0\n", "there's no pulse, just a flat line"),
  )
  files: Files = [("trace/a", spike.text()), ("reference/a", spike.text()), (name, text)]
  expect bus_with_adapter.run_files(files) == refusal("{name}: {problem}")
}

// Each spans 98,303. Their means are 49,152.5 and -49,150.5, which are rounded apart.
test "a mean may span no more than a file's samples" with scenarios {
  quiet = "16383\n".repeat(30)
  files: Files = [
    ("trace/a", "{quiet}65535\n{quiet}-32768\n{quiet}"),
    ("trace/b", "{quiet}65535\n{quiet}-32768\n{quiet}".replace("16383", "16382")),
    ("reference", "{quiet}65535\n{quiet}16383\n{quiet}"),
  ]
  expect bus_with_adapter.run_files(files) == refusal("trace: {too_wide}")
}

const comes_and_goes =
  "it differs from the mean, so a fault may come and go. Test each capture alone"

test "a fault in one capture of four isn't averaged away" with scenarios {
  (folder, other) = each(("trace", "reference"), ("reference", "trace"))
  files: Files = [
    ("{folder}/a.txt", spike.text()),
    ("{folder}/b.txt", spike.drifted(late: 1).text()),
    ("{folder}/c.txt", spike.drifted(late: 2).text([(60, 120)])),
    ("{folder}/d.txt", spike.drifted(gain: 95).text()),
    (other, spike.text()),
  ]
  expect bus_with_adapter.run_files(files) == refusal("{folder}/c.txt: {comes_and_goes}")
}

// A comment makes one capture large enough to stay on the disk. Its echo then moves.
test "it starts over if a capture in a folder is rewritten at any point" with scenarios {
  set_time_limit(120s)
  short = Scope { ..deep, size: 100 }
  padding = "#".repeat(131_072)
  (before, after) = (short.text([(40, 200)]), short.text([(60, 200)]))
  (stale, fresh) = (before + padding, after + padding)
  files: Files = [
    ("trace/a", before),
    ("trace/b", before),
    ("trace/c", stale),
    ("reference", short.text()),
    ("list", "1"),
  ]
  with_files(files, () => {
    answers = answers_while_rewriting("trace/c", stale, fresh)
    expect answers.size > 20
    expect answers.all(answer => answer == refusal("trace/c: {comes_and_goes}"))
  })
}

test "the lead's loss counts, and the reach is from the plug" with scenarios {
  stdout = """
    No faults found.

    Connectors:
       0.00 m  healthy         OBD-kontakt
       0.10 m  healthy         Gateway
       0.50 m  healthy         Sikringsboks
       2.00 m  healthy         A-stolpe
       3.00 m  healthy         Skjøt
       6.00 m  healthy         C-stolpe
       8.00 m  out of reach    Bakluke
      10.50 m  out of reach    Tilhenger

    The test reaches 6.83 m, where the pulse gets too faint.

    """
  expect bus_with_plug.run([], [], "--lead 1.5 --loss 1.2") == CommandResult { stdout }
}

test "a fault's distances count from the plug" with scenarios {
  stdout = """
    Fault 1: full break
      Distance      5.57 to 6.43 m, most likely 6.00 m
      Access point  C-stolpe, at 6.00 m
      Echo          upright, 90.0% of the pulse, at sample 80

    Connectors:
       0.00 m  healthy         OBD-kontakt
       0.10 m  healthy         Gateway
       0.50 m  healthy         Sikringsboks
       2.00 m  healthy         A-stolpe
       3.00 m  healthy         Skjøt
       6.00 m  suspect         C-stolpe
       8.00 m  not tested      Bakluke
      10.50 m  not tested      Tilhenger

    Nothing beyond the full break was tested. Repair it, and test again.

    """
  expect bus_with_plug.run([(75, 900)], [], "--lead 1.5") == CommandResult { exit_code: 1, stdout }
}

test "a fault whose range just reaches the plug is listed" with scenarios {
  stdout = """
    Fault 1: poor connector
      Distance      0.00 to 0.00 m, most likely 0.00 m
      Access point  OBD-kontakt, at 0.00 m
      Echo          upright, 12.0% of the pulse, at sample 18

    Connectors:
       0.00 m  suspect         OBD-kontakt
       0.10 m  behind a fault  Gateway
       0.50 m  behind a fault  Sikringsboks
       2.00 m  behind a fault  A-stolpe
       3.00 m  behind a fault  Skjøt
       6.00 m  behind a fault  C-stolpe
       8.00 m  behind a fault  Bakluke
      10.50 m  behind a fault  Tilhenger

    A fault can hide others behind it, so test again after the repair.
    The test reaches 9.99 m, where the capture ends.

    """
  expect bus_with_plug.run([(13, 120)], [], "--lead 1.55") == CommandResult { exit_code: 1, stdout }
}

test "too near goes by the distance from the tester" with scenarios {
  stdout = """
    Lined up 2 captures: delays 0.00 to 2.00 samples, gains 100 to 100%.

    No faults found.

    Connectors:
       0.00 m  too near        OBD-kontakt
       0.10 m  too near        Gateway
       0.50 m  healthy         Sikringsboks
       2.00 m  healthy         A-stolpe
       3.00 m  healthy         Skjøt
       6.00 m  healthy         C-stolpe
       8.00 m  healthy         Bakluke
      10.50 m  healthy         Tilhenger

    The test reaches 11.04 m, where the capture ends.

    """
  files: Files = [("trace", spike.drifted(late: 2).text()), ("reference", spike.text())]
  expect bus_with_plug.run_files(files, "--lead 0.3 --align") == CommandResult { stdout }
}

test "so does the caution about a fault at the tester" with scenarios {
  delay = each(2, 3)
  stdout = bus_with_plug.run([(delay, 200)], [], "--lead 0.3").stdout
  expect stdout.contains("Distance      0.00 to")
  expect stdout.contains("Check the settings.") == (delay == 2)
}

test "a reach that ends in the lead is given as zero" with scenarios {
  stdout = bus_with_plug.run([], [], "--lead 100").stdout
  expect stdout.count("out of reach") == 8
  expect stdout.ends_with("The test reaches 0.00 m, where the capture ends.\n")
}

test "a lead is from 0 to 100 m, with at most two decimals" with scenarios {
  result = bus_with_plug.run([], [], "--lead {each("100.01", "-0.01", "1.555", "long")}")
  expect result.exit_code == 2 and result.stdout == "" and result.stderr.contains("--lead")
}

test "a sound car on a worn lead is healthy" with scenarios {
  stdout = """
    No faults found.

    Connectors:
       0.00 m  healthy         OBD-kontakt
       0.10 m  healthy         Gateway
       0.50 m  healthy         Sikringsboks
       2.00 m  healthy         A-stolpe
       3.00 m  healthy         Skjøt
       6.00 m  healthy         C-stolpe
       8.00 m  healthy         Bakluke
      10.50 m  out of reach    Tilhenger

    The test reaches 10.04 m, where the capture ends.

    """
  expect bus_with_plug.run([(6, 80)], [], "--lead 1.5") == CommandResult { stdout }
}

test "the car's faults are numbered without the lead's" with scenarios {
  stdout = """
    Fault 1: poor connector
      Distance      1.70 to 2.32 m, most likely 2.00 m
      Access point  A-stolpe, at 2.00 m
      Echo          upright, 20.0% of the pulse, at sample 40

    Connectors:
       0.00 m  healthy         OBD-kontakt
       0.10 m  healthy         Gateway
       0.50 m  healthy         Sikringsboks
       2.00 m  suspect         A-stolpe
       3.00 m  behind a fault  Skjøt
       6.00 m  behind a fault  C-stolpe
       8.00 m  behind a fault  Bakluke
      10.50 m  behind a fault  Tilhenger

    A fault can hide others behind it, so test again after the repair.
    The test reaches 10.04 m, where the capture ends.

    """
  expect bus_with_plug.run([(4, -70), (35, 200)], [], "--lead 1.5")
    == CommandResult { exit_code: 1, stdout }
}

test "a fault whose range ends just before the plug is left out" with scenarios {
  stdout = """
    No faults found.

    Connectors:
       0.00 m  healthy         OBD-kontakt
       0.10 m  healthy         Gateway
       0.50 m  healthy         Sikringsboks
       2.00 m  healthy         A-stolpe
       3.00 m  healthy         Skjøt
       6.00 m  healthy         C-stolpe
       8.00 m  healthy         Bakluke
      10.50 m  out of reach    Tilhenger

    The test reaches 9.98 m, where the capture ends.

    """
  expect bus_with_plug.run([(13, 120)], [], "--lead 1.56") == CommandResult { stdout }
}

test "a full break in the lead is listed, and nothing in the car is healthy" with scenarios {
  stdout = """
    Fault 1: full break
      Distance      0.00 to 0.00 m, most likely 0.00 m
      Access point  OBD-kontakt, at 0.00 m
      Echo          upright, 90.0% of the pulse, at sample 13

    Caution: fault 1 is in the test lead, and not in the car. Replace the lead.

    Connectors:
       0.00 m  not tested      OBD-kontakt
       0.10 m  not tested      Gateway
       0.50 m  not tested      Sikringsboks
       2.00 m  not tested      A-stolpe
       3.00 m  not tested      Skjøt
       6.00 m  not tested      C-stolpe
       8.00 m  not tested      Bakluke
      10.50 m  not tested      Tilhenger

    Nothing beyond the full break was tested. Repair it, and test again.

    """
  expect bus_with_plug.run([(8, 900)], [], "--lead 1.5") == CommandResult { exit_code: 1, stdout }
}

test "a fault at the tester only has its caution if it's listed" with scenarios {
  strength = each(-100, -900)
  stdout = bus_with_plug.run([(0, strength)], [], "--lead 1.5").stdout
  expect stdout.starts_with("Fault 1: full short") == (strength == -900)
  expect stdout.contains("Check the settings.") == (strength == -900)
}

test "light wear doesn't hide a cut behind a junction that returns half" with scenarios {
  stdout = """
    Fault 1: damaged wire
      Distance      4.56 to 5.45 m, most likely 5.00 m
      Access point  Seat, at 4.00 m
      Echo          upright, 22.0% of the pulse, at sample 85

    Caution: a fault's echo overlaps the far end's, so its kind is unsure. Terminate that end.

    Connectors:
       0.00 m  healthy         Plug
       2.00 m  out of reach    Dash
       4.00 m  out of reach    Seat
       6.00 m  behind a fault  Pillar
       8.00 m  behind a fault  Boot

    A fault can hide others behind it, so test again after the repair.
    The test reaches 1.65 m, where the reference has an open or shorted end.

    """
  expect car.run([(10, 60), (50, -442), (80, 221)], [(50, -500)], "--lead 3")
    == CommandResult { exit_code: 1, stdout }
}

test "light wear doesn't hide a leak that dims an open end" with scenarios {
  healthy = [(120, 1000)]
  found = car.run([(10, 60), (120, 600)], healthy, "--lead 3")
  expect found.exit_code == 2 and found.stderr.contains("fainter")
  expect found == car.run([(120, 600)], healthy, "--lead 3")
}

test "an open end's bounce off the lead's wear isn't a fault" with scenarios {
  stdout = """
    No faults found.

    Connectors:
       0.00 m  healthy         Plug
       2.00 m  healthy         Dash
       4.00 m  out of reach    Seat
       6.00 m  out of reach    Pillar
       8.00 m  out of reach    Boot

    The test reaches 3.59 m, where the reference has an open or shorted end.

    """
  expect car.run([(10, 240), (70, 578), (130, 138)], [(70, 1000)], "--lead 3")
    == CommandResult { stdout }
}

test "noise doesn't make the connectors beyond an open end healthy" with scenarios {
  stdout = """
    No faults found.

    Connectors:
       0.00 m  healthy         Plug
       2.00 m  healthy         Dash
       4.00 m  out of reach    Seat
       6.00 m  out of reach    Pillar
       8.00 m  out of reach    Boot

    The test reaches 3.78 m, where the reference has an open or shorted end.

    """
  files: Files = [
    ("trace", noisy.trace.replace(" ", "\n")),
    ("reference", noisy.reference.replace(" ", "\n")),
  ]
  expect car.run_files(files) == CommandResult { stdout }
}

test "a short in the lead that returns a third isn't taken for wear" with scenarios {
  stdout = """
    Fault 1: partial short
      Distance      0.00 to 0.00 m, most likely 0.00 m
      Access point  Plug, at 0.00 m
      Echo          inverted, 33.0% of the pulse, at sample 15

    Caution: fault 1 is in the test lead, and not in the car. Replace the lead.

    Connectors:
       0.00 m  behind a fault  Plug
       2.00 m  behind a fault  Dash
       4.00 m  behind a fault  Seat
       6.00 m  behind a fault  Pillar
       8.00 m  behind a fault  Boot

    A fault can hide others behind it, so test again after the repair.
    The test reaches 15.32 m, where the capture ends.

    """
  expect car.run([(10, -330)], [], "--lead 3") == CommandResult { exit_code: 1, stdout }
}

test "two close echoes in the lead that add up to a quarter are both listed" with scenarios {
  stdout = """
    Fault 1: damaged wire
      Distance      0.00 to 0.00 m, most likely 0.00 m
      Access point  Plug, at 0.00 m
      Echo          upright, 14.0% of the pulse, at sample 15

    Fault 2: partial short
      Distance      0.00 to 0.00 m, most likely 0.00 m
      Access point  Plug, at 0.00 m
      Echo          inverted, 11.0% of the pulse, at sample 18

    Caution: fault 1 is in the test lead, and not in the car. Replace the lead.

    Caution: fault 2 is in the test lead, and not in the car. Replace the lead.

    Connectors:
       0.00 m  behind a fault  Plug
       2.00 m  behind a fault  Dash
       4.00 m  behind a fault  Seat
       6.00 m  behind a fault  Pillar
       8.00 m  behind a fault  Boot

    A fault can hide others behind it, so test again after the repair.
    The test reaches 15.32 m, where the capture ends.

    """
  expect car.run([(10, 140), (13, -110)], [], "--lead 3") == CommandResult { exit_code: 1, stdout }
}

test "nothing is healthy beyond a weak break at one of the reference's upright echoes"
    with scenarios {
  stdout = """
    No faults found.

    Connectors:
       0.00 m  healthy         Plug
       2.00 m  healthy         Dash
       4.00 m  healthy         Seat
       6.00 m  out of reach    Pillar
       8.00 m  out of reach    Boot

    The test reaches 5.62 m, where the pulse gets too faint.

    """
  splices = [(20, -333), (40, -148)]
  expect car.run(splices + [(60, 103)], splices + [(60, 55)]) == CommandResult { stdout }
}

test "a splice that wear under the threshold has dimmed is listed with a caution" with scenarios {
  stdout = """
    Fault 1: poor connector
      Distance      1.65 to 2.36 m, most likely 2.00 m
      Access point  Dash, at 2.00 m
      Echo          upright, 5.6% of the pulse, at sample 55

    Caution: fault 1 is at a splice, so its kind is unsure, and any fault behind it may be false.

    Caution: a worn lead can pass for fault 1. Test again on a good lead.

    Connectors:
       0.00 m  healthy         Plug
       2.00 m  suspect         Dash
       4.00 m  behind a fault  Seat
       6.00 m  behind a fault  Pillar
       8.00 m  behind a fault  Boot

    A fault can hide others behind it, so test again after the repair.
    The test reaches 15.32 m, where the capture ends.

    """
  expect car.run([(10, 45), (20, 41), (50, -277)], [(50, -333)], "--lead 3")
    == CommandResult { exit_code: 1, stdout }
}
