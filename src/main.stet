// stay-true [--update] FILE...
//
// Runs the examples in manuals, and reports or rewrites those whose replies have changed.
import cli
import exec
import file_changes
import io
import sockets
import ./manual
import ./picks { Line, NoExample }
import ./report { Tally }
import ./terminal { Allowance, Interrupted }
import ./verdict { Conditions, Mode }
import ./workspace { Workspace }

// Apart from its temporary folders and what the examples' programs do, it only writes by saving a
// manual whole, or in a session's workspace.
claim never uses files except [
  files.read,
  file_changes.snapshot,
  file_changes.Snapshot.replace_if_unchanged,
  io.with_temp_folder,
  exec.start,
  Workspace.open,
  Workspace.write,
]

// Only `manual.check` saves, so its claims are about every save.
claim never uses file_changes.Snapshot.replace_if_unchanged except [manual.check]

// Only `verdict.judge` starts programs, and only for `manual.check`.
claim never uses programs except [verdict.judge]
claim never uses verdict.judge except [manual.check]

// Each program is started so that stopping it stops all that it has started.
claim before exec.start(_, options) { options.group is :tree(_) }

// Runs the example sessions in manuals, and compares the real replies with the printed ones.
data Options {
  files: Files,
  update: Bool,                // rewrite the outdated examples
  accept_errors: Bool,         // let an update write the replies of commands that failed
  only: List<Line>,            // check or update just the block with this line
  timeout: Timeout = 10s,      // how long a reply may take, unless its example says
  max_output: Mebibytes = 16,  // how many MiB a reply may have
  folder: cli.File?,           // run the examples in this folder, not each in a new, empty one
}
  where update or not accept_errors, "--accept-errors needs --update",
    only.is_empty() or files.size == 1, "--only needs just one manual"

type Files = List<cli.File> where not it.is_empty()
type Timeout = Duration where it > 0s, "has to be above zero"
type Mebibytes = Int where 1 <= it <= 1 << 20

Options is cli.Cli {
  files as "FILE",
  update as "-u --update",
  only as "--only LINE",
  timeout as "--timeout TIME",
  max_output as "--max-output MIB",
  folder as "--folder DIR"
}

const exit_failed: u8 = 1
const exit_trouble: u8 = 2

fn Options.mode(self) -> Mode {
  if not @update { :check } else if @accept_errors { :update_even_errors } else { :update }
}

fn Options.conditions(self, file: cli.File, manuals: [Path]) -> Conditions {
  Conditions {
    mode: @mode(),
    only: @only,
    allowance: Allowance { time: @timeout, bytes: @max_output << 20 },
    folder: @folder?.path(),
    manual_folder: folder_of(file),
    manuals,
  }
}

fn folder_of(file: cli.File) -> Text {
  real = "{io.real_path(file.path())}"
  (folder, _) = real.cut_last('/')
  if folder.is_empty() { "/" } else { folder }
}

fn run(options: Options) -> u8 {
  claim if not options.update { file_changes.Snapshot.replace_if_unchanged never called }

  // An example finds things as it would in a check: nothing has run twice, and nothing is saved.
  claim before verdict.judge(_, _) {
    verdict.objection_to never called and file_changes.Snapshot.replace_if_unchanged never called
  }

  // Without --accept-errors, no example is updated with a failed command's new reply.
  claim every verdict.judge(_, _) returned judged {
    if judged is some(:updated(proposal)) { options.accept_errors or not proposal.has_error }
  }

  claim if result == 0 { manual.has_no_failure() }

  // The lines that pick blocks are the user's.
  claim before manual.check(_, conditions, _) { conditions.only == options.only }

  // No manual is passed over.
  claim if result == 0 {
    every file in options.files { manual.check(file, _, _) returned _ }
  }

  manuals = options.files.map(file => file.path())
  var tally = Tally {}, had_trouble = false
  for at, file in options.files {
    invariant had_trouble
      or every done in options.files[..at] { manual.check(done, _, _) returned _ }
    invariant tally.failed >= 0
    invariant had_trouble or tally.failed > 0 or manual.has_no_failure()

    manual.check(file, options.conditions(file, manuals), edit tally) catch failure {
      match failure {
        Interrupted(_) => return exit_trouble
        NoExample(wrong) => {
          io.print_error("stay-true: {file.text()}:{wrong.line}: no example at this line")
          return exit_trouble
        }
        io.Error(error) => io.print_error("stay-true: {error}")
      }

      had_trouble = true
    }
  }

  Console.print(tally.summary())
  if had_trouble { exit_trouble } else if tally.failed > 0 { exit_failed } else { 0 }
}

fn main() -> u8 {
  // The exit code is never 0 once an example has hung, crashed or failed in any other way.
  claim if result == 0 { manual.has_no_failure() }

  // The options that `run`'s claims speak of are the user's.
  claim before run(given) {
    last cli.read<Options>(_, _, _, _, _) returned asked and asked == given
  }

  options = cli.read<Options>("stay-true") catch e { return cli.report(e) }
  (exit_code, received) = sockets.until_signal([:int, :term, :hup], 5s, () => run(options))
  if received is some(signal) { Signals.exit_with_signal(signal) }
  exit_code
}
