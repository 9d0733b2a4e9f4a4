// Runs the real main on a simulated machine, for the tests in command/, which are sorted by rule.
import server/scenarios { CommandResult, run_command }
import ./scopes { Scope, bump, spike }

// Each has a name and a text.
pub type Files = List<(Text, Text)>

// A scope, and the car that it's connected to.
pub data Bench {
  scope: Scope,
  connectors: Text,
  settings: Text = "--rate 1000 --velocity 0.667",  // These make each sample 10 cm.
}

pub const small_car = Bench {
  scope: bump,
  connectors: "0,5 Sikringsboks\n2 Venstre dør\n4 Sete\n8 Bakluke\n",
  settings: "--rate 1000",
}

pub const car = Bench {
  scope: Scope { shape: [500, 1000, 500], start: 5, size: 200 },
  connectors: "0 Plug\n2 Dash\n4 Seat\n6 Pillar\n8 Boot\n",
}

pub const bus = Bench {
  scope: spike,
  connectors: "0,5 Sikringsboks\n2 A-stolpe\n3 Skjøt\n6 C-stolpe\n8 Bakluke\n10,5 Tilhenger\n",
}

pub const bus_with_adapter = Bench { ..bus, connectors: "0,4 Adapter\n{bus.connectors}" }

pub const bus_with_plug = Bench {
  ..bus,
  connectors: "0 OBD-kontakt\n0,1 Gateway\n{bus.connectors}",
}

// Examines a trace and a reference with these echoes, which are given as in scopes.tests.
pub fn Bench.run(
  self,
  trace: [(Int, Int)],
  reference: [(Int, Int)],
  options: Str = "",
) -> CommandResult {
  @run_files([("trace", @scope.text(trace)), ("reference", @scope.text(reference))], options)
}

// Examines "trace" and "reference" among these files. Either may be a folder.
pub fn Bench.run_files(self, files: Files, options: Str = "") -> CommandResult {
  var answer = CommandResult {}
  with_files(files + [("list", @connectors)], () => {
    answer = run_command("trace reference list {@settings} {options}")
  })

  answer
}

// Plays a scene on a machine that has the command and these files.
pub fn with_files(files: Files, scene: fn()) {
  scenarios.run(main, autostart: false, files: files.map(file => (file.0[..], file.1.bytes)), scene)
}

pub fn refusal(message: Str) -> CommandResult {
  CommandResult { exit_code: 2, stderr: "echofind: {message}\n" }
}
