// Checks the examples of one manual, and saves those that are updated.
import cli
import file_changes
import io
import ./blocks { Block }
import ./report { Tally }
import ./splice { Splice }
import ./verdict { Conditions, Proposal, Verdict }

data Update { block: Block, proposal: Proposal }

pub fn check(file: cli.File, conditions: Conditions, edit tally: Tally) {
  // A check never saves.
  claim if conditions.mode is :check { file_changes.Snapshot.replace_if_unchanged never called }

  // What's saved is what was read, with splices.
  claim before file_changes.Snapshot.replace_if_unchanged(seen, _, saved) {
    last splice.apply(original, _) returned spliced and spliced == saved and seen.bytes == original
  }

  // Each splice covers the lines of one example that was judged to need it.
  claim before splice.apply(_, splices) {
    every change in splices {
      any verdict.judge(block, _) returned some(:updated(_)) {
        change.start == block.start and change.end == block.end()
      }
    }
  }

  snapshot = file_changes.snapshot(file.path())
  document = snapshot.bytes else fail io.error(file.path(), :missing)

  var updates = List<Update>()
  for block in blocks.find_blocks(document) {
    invariant every update in updates {
      any verdict.judge(judged, _) returned some(:updated(_)) { judged == update.block }
    }

    match verdict.judge(block, conditions) {
      some(:updated(proposal)) => updates.push(Update { block, proposal })
      some(other) => announce(file, block, other, edit tally)
      none => {}
    }
  }

  if updates.is_empty() { return }

  // An update is only announced once it's known whether it was saved.
  updated = splice.apply(document, updates.map(update => update.splice()))
  snapshot.replace_if_unchanged(file.path(), updated) catch error {
    for update in updates {
      announce(file, update.block, :not_updated(update.proposal, :not_saved), edit tally)
    }

    fail error
  }

  for update in updates {
    announce(file, update.block, :updated(update.proposal), edit tally)
  }
}

fn Update.splice(self) -> Splice {
  Splice { start: @block.start, end: @block.end(), bytes: @proposal.lines.join([]) }
}

fn announce(file: cli.File, block: Block, verdict: Verdict, edit tally: Tally) {
  tally.add(verdict)
  for line in report.describe(file.text(), block, verdict) { Console.print(line) }
}
