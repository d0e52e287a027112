// Runs the example in a block, and decides what to say about it.
import io
import ./blocks { Block }
import ./example { Example, Mistake, read_example }
import ./fit
import ./response { Trouble }
import ./revise
import ./session { Breakdown }
import ./terminal { Allowance, Place }
import ./transcript { Transcript }

pub data Conditions {
  allowance: Allowance,  // unless the example has a time limit of its own
  folder: Path?,         // none for a new, empty one at each run
  manual_folder: Text,
}

// `outdated` has the lines that the block should have.
pub type Verdict = passed | outdated(List<List<u8>>) | broken(Breakdown) | unreadable(Mistake)

// Returns none for a block that isn't an example.
pub fn judge(block: Block, conditions: Conditions) -> Verdict? {
  found = try (read_example(block) catch Mistake(mistake) { return :unreadable(mistake) })
  run(found, conditions) catch Breakdown(breakdown) { :broken(breakdown) }
}

fn run(example: Example, conditions: Conditions) -> Verdict {
  time = example.setup.timeout else conditions.allowance.time
  allowance = Allowance { ..conditions.allowance, time }
  transcript = in_folder(conditions.folder, folder => {
    session.record(example, Place { folder, manual_folder: conditions.manual_folder }, allowance)
  })

  session.within_time_to_align(
    allowance,
    () => compare(example, transcript),
  ) catch Trouble(trouble) {
    fail Breakdown { line_number: example.block.line_number, trouble, last_lines: [] }
  }
}

fn compare(example: Example, transcript: Transcript) -> Verdict {
  outputs = transcript.outputs(example)
  best = fit.best_fit(example.replies, outputs, transcript.typed)
  if best.cost.is_zero() { return :passed }

  :outdated(revise.revise(example, outputs, best).lines(example))
}

fn in_folder<E>(folder: Path?, run_in: fn(Path) -> Transcript fails E) -> Transcript {
  if folder is some(chosen) { run_in(chosen) } else { io.with_temp_folder(run_in) }
}
