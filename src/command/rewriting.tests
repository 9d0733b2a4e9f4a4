// Files that change while the command is reading them.
import sim
import tasks
import server/scenarios { CommandResult, run_command, write_file }
import ./lining_up { comes_and_goes }
import /src/main { Files, refusal, with_files }
import /src/scopes { Scope }

// Its captures are large enough to stay on the disk. Each sample has five digits, so any two of
// them have the same size, and the same lines' edges.
const deep = Scope { shape: [20_000], start: 10, size: 22_000, baseline: 10_000 }

// Pauses a run before each of its file operations in turn, and rewrites one file meanwhile.
fn answers_while_rewriting(file: Str, before: Str, after: Str) -> List<CommandResult> {
  var answers = List<CommandResult>()
  loop {
    write_file(file, before)
    (answer, rewrite) = sim.pause_at_file_operation(
      answers.size + 1,
      1m,
      () => run_command("trace reference list --rate 1000"),
      _ => {
        _ = tasks.sleep(1s)  // A change that keeps the size is told by its time.
        write_file(file, after)
      },
    )

    if rewrite is none { return answers }
    answers.push(answer)
  }
}

// If the echo moves to a stretch that was quiet, a run that mixed the two versions would find no
// fault, which is true of neither. If the file is emptied, reading it again fails.
test "the command starts over if a trace is rewritten at any point" with scenarios {
  set_time_limit(120s)
  (changing, steady) = each(("trace", "reference"), ("reference", "trace"))
  (after, expected) = each((deep.text([(18_990, 200)]), "at sample 19000"), ("", "no samples"))
  with_files([(steady, deep.text()), (changing, after), ("list", "1")], () => {
    fresh = run_command("trace reference list --rate 1000")
    expect (fresh.stdout + fresh.stderr).contains(expected)

    var answers = answers_while_rewriting(changing, deep.text([(8990, 200)]), after)

    // The last operation looks at the reference, and the trace was still the old one just before.
    if changing == "trace" {
      expect answers.pop()?.stdout.contains("at sample 9000") == true
    }

    expect answers.size > 50 and answers.all(answer => answer == fresh)
  })
}

// A comment makes one capture large enough to stay on the disk. Its echo then moves.
test "the command starts over if a capture in a folder is rewritten at any point" with scenarios {
  set_time_limit(120s)
  short = Scope { ..deep, size: 100 }
  padding = "#".repeat(131_072)
  (before, after) = (short.text([(40, 200)]), short.text([(60, 200)]))
  (stale, fresh) = (before + padding, after + padding)
  files: Files = [
    ("trace/a", before),
    ("trace/b", before),
    ("trace/c", stale),
    ("reference", short.text()),
    ("list", "1"),
  ]
  with_files(files, () => {
    answers = answers_while_rewriting("trace/c", stale, fresh)
    expect answers.size > 20
    expect answers.all(answer => answer == refusal("trace/c: {comes_and_goes}"))
  })
}
