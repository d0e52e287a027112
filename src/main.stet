// stay-true [--update] FILE...
//
// Runs the examples in manuals, and reports or rewrites those whose replies have changed.
import cli
import exec
import file_changes
import io
import sockets
import ./manual { Checked, Saved }
import ./picks { Line, NoExample }
import ./reporter { Reporter, Source }
import ./terminal { Allowance }
import ./verdict { Conditions, Mode }
import ./workspace { Workspace }

// Apart from its temporary folders and what the examples' programs do, it only writes by saving a
// manual whole, or in a session's workspace.
claim never uses files except [
  files.read,
  file_changes.snapshot,
  file_changes.Snapshot.replace_if_unchanged,
  io.with_temp_folder,
  exec.start,
  Workspace.open,
  Workspace.write,
]

// Only `Checked.update` saves, so its claims are about every save.
claim never uses file_changes.Snapshot.replace_if_unchanged except [Checked.update]

// Programs are only started for first runs by `manual.check`, and second ones by `Checked.update`.
claim never uses programs except [verdict.judge, verdict.objection_to]
claim never uses verdict.judge except [manual.check]
claim never uses verdict.objection_to except [Checked.update]

// Each program is started so that stopping it stops all that it has started.
claim before exec.start(_, options) { options.group is :tree(_) }

// Runs the example sessions in manuals, and compares the real replies with the printed ones.
data Options {
  files: Files,
  update: Bool,                // rewrite the outdated examples
  accept_errors: Bool,         // let an update write the replies of commands that failed
  only: List<Line>,            // check or update just the block with this line
  timeout: Timeout = 10s,      // how long a reply may take, unless its example says
  max_output: Mebibytes = 16,  // how many MiB a reply may have
  folder: cli.File?,           // run the examples in this folder, not each in a new, empty one
}
  where update or not accept_errors, "--accept-errors needs --update",
    only.is_empty() or files.size == 1, "--only needs just one manual"

type Files = List<cli.File> where not it.is_empty()
type Timeout = Duration where it > 0s, "has to be above zero"
type Mebibytes = Int where 1 <= it <= 1 << 20

Options is cli.Cli {
  files as "FILE",
  update as "-u --update",
  only as "--only LINE",
  timeout as "--timeout TIME",
  max_output as "--max-output MIB",
  folder as "--folder DIR"
}

const exit_failed: u8 = 1
const exit_trouble: u8 = 2

fn Options.mode(self) -> Mode {
  if not @update { :check } else if @accept_errors { :update_even_errors } else { :update }
}

fn Options.conditions(self, file: cli.File, manuals: [Path]) -> Conditions {
  Conditions {
    mode: @mode(),
    only: @only,
    allowance: Allowance { time: @timeout, bytes: @max_output << 20 },
    folder: @folder?.path(),
    manual_folder: folder_of(file),
    manuals,
  }
}

fn folder_of(file: cli.File) -> Text {
  real = "{io.real_path(file.path())}"
  (folder, _) = real.cut_last('/')
  if folder.is_empty() { "/" } else { folder }
}

fn run(options: Options) -> u8 {
  claim if not options.update { file_changes.Snapshot.replace_if_unchanged never called }

  // An example finds things as it would in a check: nothing has run twice, and nothing is saved.
  claim before verdict.judge(_, _) {
    verdict.objection_to never called and file_changes.Snapshot.replace_if_unchanged never called
  }

  // Without --accept-errors, no example is updated with a failed command's new reply.
  claim every verdict.objection_to(proposal, _, _) returned objection {
    if objection is none { options.accept_errors or not proposal.has_error }
  }

  claim if result == 0 { all_ended_true() }

  // However it ends, no report is left waiting.
  claim after Reporter.announce returned _ {
    any Reporter.print_queued(left, _) returned _ { left.queue.is_empty() }
  }

  // The lines that pick blocks are the user's.
  claim before manual.check(_, conditions, _) { conditions.only == options.only }

  // An update goes on from a check of its manual, and just as that left it.
  claim before Checked.update(found, _, _) {
    any manual.check(_, _, _) returned earlier { earlier == found }
  }

  // No manual is passed over.
  claim if result == 0 {
    every number, file in options.files { manual.check(Source { number, file }, _, _) returned _ }
  }

  var reporter = Reporter.new()
  manuals = options.files.map(file => file.path())
  update_all(check_all(options, manuals, edit reporter), edit reporter) catch failure {
    reporter.print_queued()
    if failure is NoExample(wrong) {
      io.print_error("stay-true: {options.files[0].text()}:{wrong.line}: no example at this line")
    }

    return exit_trouble
  }

  reporter.print_queued()
  Console.print(reporter.tally.summary())
  if reporter.had_trouble {
    exit_trouble
  } else if reporter.tally.failed > 0 {
    exit_failed
  } else {
    0
  }
}

// Returns the manuals that have examples to update.
fn check_all(options: Options, manuals: [Path], edit reporter: Reporter) -> List<Checked> {
  claim if succeeds {
    every found in result {
      options.update
        and found.conditions.mode == options.mode()
        and any manual.check(_, _, _) returned earlier { earlier == found }
    }
  }

  // No manual is passed over.
  claim if succeeds and not reporter.had_trouble {
    every number, file in options.files { manual.check(Source { number, file }, _, _) returned _ }
  }

  claim reporter.forgets_no_failure(old reporter)
  claim if succeeds and reporter.is_untroubled_since(old reporter) {
    manual.has_no_failure() and are_all_in(result)
  }

  var checked = List<Checked>()
  for number, file in options.files {
    invariant reporter.forgets_no_failure(old reporter)

    source = Source { number, file }
    found = manual.check(
      source,
      options.conditions(file, manuals),
      edit reporter,
    ) catch io.Error(error) {
      reporter.complain(source, error)
      continue
    }

    if not found.updates.is_empty() { checked.push(found) }
  }

  checked
}

fn update_all(checked: [Checked], edit reporter: Reporter) {
  claim before Checked.update(found, _, _) { checked.has(found) }
  claim every verdict.objection_to(proposal, _, conditions) returned objection {
    (any found in checked { found.conditions == conditions })
      and if objection is none {
        conditions.mode is :update_even_errors or not proposal.has_error
      }
  }

  claim reporter.forgets_no_failure(old reporter)
  claim if old reporter.had_trouble { reporter.had_trouble }
  claim if succeeds and reporter.is_untroubled_since(old reporter) { are_all_saved(checked) }

  var saves = List<Saved>()
  for at, found in checked {
    invariant reporter.forgets_no_failure(old reporter)
    invariant if reporter.is_untroubled_since(old reporter) { are_all_saved(checked[..at]) }

    found.update(edit saves, edit reporter) catch io.Error(error) {
      reporter.complain(found.source, error)
    }

    reporter.print_queued(found.source.number)
  }
}

// Whether all these manuals' updates held, and were saved.
spec fn are_all_saved(checked: [Checked]) -> Bool {
  manual.has_no_failure()
    and Checked.update never failed
    and every found in checked { manual.are_confirmed(found.updates) }
}

// Whether each example that was found outdated is among these manuals' updates.
spec fn are_all_in(checked: [Checked]) -> Bool {
  every verdict.judge(blocks, _) returned judged {
    if judged is some(:outdated(proposal)) {
      any found in checked { manual.has_proposal(found.updates, blocks, proposal) }
    }
  }
}

// Whether each example passed, or was outdated, found right to update and saved.
spec fn all_ended_true() -> Bool {
  manual.has_no_failure()
    and Checked.update never failed
    and after verdict.judge(blocks, _) returned some(:outdated(proposal)) {
      verdict.objection_to(proposal, blocks, _) returned none
    }
}

fn main() -> u8 {
  // The exit code is never 0 once an example has hung, crashed or failed in any other way.
  claim if result == 0 { all_ended_true() }

  // The options that `run`'s claims speak of are the user's.
  claim before run(given) {
    last cli.read<Options>(_, _, _, _, _) returned asked and asked == given
  }

  options = cli.read<Options>("stay-true") catch e { return cli.report(e) }
  (exit_code, received) = sockets.until_signal([:int, :term, :hup], 5s, () => run(options))
  if received is some(signal) { Signals.exit_with_signal(signal) }
  exit_code
}
