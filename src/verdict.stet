// Runs the example in some blocks, and decides what to say about it.
import io
import tasks
import ./blocks { Block }
import ./example { Example, Mistake, read_example }
import ./fit { Fit }
import ./passing
import ./pattern { includes }
import ./picks { Line, is_picked }
import ./response { Trouble }
import ./revise
import ./runs { Breakdown }
import ./terminal { Allowance, Interrupted, Place }
import ./transcript { Transcript }

pub data Conditions {
  mode: Mode,
  only: [Line],          // the lines that pick blocks, or empty to pick them all
  allowance: Allowance,  // unless a block has a time limit of its own
  folder: Path?,         // none for a new, empty one at each run
  manual_folder: Text,
  manuals: [Path],  // all that are being checked
}

pub type Mode = check | update | update_even_errors

pub type Verdict =
  | passed
  | outdated(Proposal)
  | updated(Proposal)
  | not_updated(Proposal, Objection)
  | broken(Breakdown)
  | unreadable(Mistake)

// An example's blocks with the lines that they should have, and whether a reply that has changed is
// that of an error, or has the shell's own prompt in it.
pub data Proposal { blocks: List<Block>, has_error: Bool, has_stray_prompt: Bool }

pub type Objection =
  | stray_prompt
  | error
  | not_picked
  | unreadable(Text)
  | varies
  | broke(Trouble)
  | not_saved

// In this time, a clock that shows seconds has moved on.
const time_between_runs = 1s

// Returns what a check finds, or none for a block that isn't an example.
pub fn judge(blocks: [Block], conditions: Conditions) -> Verdict? {
  claim if succeeds { result is not some(:updated(_) | :not_updated(_, _)) }

  // No example is taken for another kind of block.
  claim if succeeds and result is none {
    last read_example(given) returned none and given == blocks
  }

  // An example only passes if its own run finds nothing to change.
  claim if succeeds and result is some(:passed) {
    last run(only, _) returned none and only.blocks == blocks
  }

  // A run that hangs or crashes makes the example a failure, and the verdict says why.
  claim if succeeds { runs.has_no_breakdown() or result is some(:broken(_)) }

  // It's closed, and failed as it stood, and the new lines are those that its run proposed.
  claim if succeeds and result is some(:outdated(proposal)) {
    run never failed
      and (every block in blocks { block.has_closing_fence })
      and any run(first, _) returned some(proposed) {
        first.blocks == blocks and proposed == proposal
      }
  }

  found = try (read_example(blocks) catch Mistake(mistake) { return :unreadable(mistake) })
  proposal = (run(found, conditions) catch Breakdown(breakdown) { return :broken(breakdown) })
    else return :passed
  :outdated(proposal)
}

// A proposal is only good if it passes a run of its own. That keeps out output that differs each
// time, a program that crashes now and then, and a wrong guess about a placeholder.
pub fn objection_to(
  proposal: Proposal,
  blocks: [Block],
  conditions: Conditions,
  first_ended: MonotonicTime,
) -> Objection? {
  // A run that hangs or crashes is an objection.
  claim if succeeds { runs.has_no_breakdown() or result is some(:broke(_)) }

  // The run that passed was of the example that's read from exactly the new lines.
  claim if succeeds and result is none {
    run never failed
      and last run(second, _) returned none
      and last read_example(revised) returned some(example)
      and example == second
      and revised == proposal.blocks
  }

  // A failed command's new reply is only written on request.
  claim if succeeds and result is none {
    conditions.mode is :update_even_errors or not proposal.has_error
  }

  // One that has the shell's own prompt is never written.
  claim if succeeds and result is none { not proposal.has_stray_prompt }

  // A block that wasn't picked keeps its lines.
  claim if succeeds and result is none {
    every block_index, block in blocks {
      picks.is_asked_for(block, conditions.only) or proposal.blocks.get(block_index) == block
    }
  }

  if proposal.has_stray_prompt { return :stray_prompt }
  if proposal.has_error and conditions.mode is not :update_even_errors { return :error }

  // Writing just the picked blocks would leave half a session, which fails.
  for block_index, block in blocks {
    if proposal.blocks[block_index] != block and not is_picked(block, conditions.only) {
      return :not_picked
    }
  }

  revised = (read_example(proposal.blocks) catch Mistake(mistake) {
    return :unreadable(mistake.message)
  }) else panic("the fences are the same")

  wait = first_ended + time_between_runs - Clock.monotonic()
  if wait > 0s and tasks.sleep(wait) is not :woke { fail Interrupted {} }

  further = run(revised, conditions) catch Breakdown(breakdown) { return :broke(breakdown.trouble) }
  if (try further).has_stray_prompt { :stray_prompt } else { :varies }
}

// Returns none if the example passes.
fn run(example: Example, conditions: Conditions) -> Proposal? {
  // The answer comes from one whole run of this example.
  claim if succeeds {
    last runs.record(played, _, _, _) returned transcript
      and played == example
      and result == propose(example, transcript)
  }

  allowance = conditions.allowance
  transcript = in_folder(conditions.folder, folder => {
    place = Place { folder, manual_folder: conditions.manual_folder }
    runs.record(example, place, conditions.manuals, allowance)
  })

  runs.within_time_to_align(
    example,
    allowance,
    () => propose(example, transcript),
  ) catch Trouble(trouble) {
    fail Breakdown { line_number: example.line_number(), trouble, last_lines: [] }
  }
}

fn propose(example: Example, transcript: Transcript) -> Proposal? {
  spec real = transcript.outputs(example)
  spec found = fit.best_fit(example.replies, real, transcript.typed)

  // An example only passes if each of its lines is a real one, with one text for each placeholder,
  // and no real line is left over. That last part is checked on every call.
  claim if result is none {
    found.is_true_to(example.replies, real)
      and includes(found.values, transcript.typed)
      and leaves_nothing_over(example, real, found)
  }

  claim if result is some(proposal) {
    proposal.blocks == revise.revise(example, real, found).blocks(example)
      and (proposal.has_error or transcript.has_only_old_errors(example, found))
  }

  // A block stays as it is, unless one of its own replies differs.
  claim if result is some(proposal) {
    every block_index, block in example.blocks {
      proposal.blocks.get(block_index) == block
        or revise.has_changes_in(example, found, block_index)
    }
  }

  // A proposal is marked just when it takes new text from a reply that has the shell's own prompt.
  claim if result is some(proposal) {
    proposal.has_stray_prompt == any at, response in transcript.responses {
      response.has_stray_prompt and found.has_changes_in(at)
    }
  }

  outputs = transcript.outputs(example)
  best = fit.best_fit(example.replies, outputs, transcript.typed)
  if best.cost.is_zero() {
    if not leaves_nothing_over(example, outputs, best) {
      panic("a fit that costs nothing is complete")
    }

    return none
  }

  Proposal {
    blocks: revise.revise(example, outputs, best).blocks(example),
    has_error: transcript.has_new_error(example, best),
    has_stray_prompt: transcript.has_new_stray_prompt(best),
  }
}

fn leaves_nothing_over(example: Example, outputs: [List<Text>], best: Fit) -> Bool {
  every at, reply in example.replies {
    passing.is_complete(reply.items, outputs[at].size, best.alignments[at].pairs)
  }
}

fn in_folder<E>(folder: Path?, run_in: fn(Path) -> Transcript fails E) -> Transcript {
  if folder is some(chosen) { run_in(chosen) } else { io.with_temp_folder(run_in) }
}
