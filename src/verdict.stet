// Runs the example in a block, and decides what to say about it.
import io
import ./blocks { Block }
import ./example { Example, Mistake, read_example }
import ./fit
import ./response { Trouble }
import ./session { Breakdown }
import ./terminal { Allowance, Place }
import ./transcript { Transcript }

pub data Conditions {
  allowance: Allowance,  // unless the example has a time limit of its own
  folder: Path?,         // none for a new, empty one at each run
  manual_folder: Text,
}

pub type Verdict = passed | outdated | broken(Breakdown) | unreadable(Mistake)

// Returns none for a block that isn't an example.
pub fn judge(block: Block, conditions: Conditions) -> Verdict? {
  found = try (read_example(block) catch Mistake(mistake) { return :unreadable(mistake) })
  passes = run(found, conditions) catch Breakdown(breakdown) { return :broken(breakdown) }
  if passes { :passed } else { :outdated }
}

fn run(example: Example, conditions: Conditions) -> Bool {
  time = example.setup.timeout else conditions.allowance.time
  allowance = Allowance { ..conditions.allowance, time }
  transcript = in_folder(conditions.folder, folder => {
    session.record(example, Place { folder, manual_folder: conditions.manual_folder }, allowance)
  })

  session.within_time_to_align(allowance, () => {
    fit.best_fit(example.replies, transcript.outputs(example), transcript.typed).cost.is_zero()
  }) catch Trouble(trouble) {
    fail Breakdown { line_number: example.block.line_number, trouble, last_lines: [] }
  }
}

fn in_folder<E>(folder: Path?, run_in: fn(Path) -> Transcript fails E) -> Transcript {
  if folder is some(chosen) { run_in(chosen) } else { io.with_temp_folder(run_in) }
}
