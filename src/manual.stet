// Checks the examples of one manual, and saves those that are updated.
import cli
import file_changes
import io
import ./blocks { Block }
import ./groups
import ./picks
import ./report { Tally }
import ./session
import ./splice { Splice }
import ./verdict { Conditions, Proposal, Verdict }

data Update { group: List<Block>, proposal: Proposal }

spec fn is_splice_for(change: Splice, block: Block, revised: Block?) -> Bool {
  change.start == block.start
    and change.end == blocks.end_of(block)
    and revised is some(new)
    and change.bytes == new.lines.join([])
}

// Whether each example so far has passed or been judged right to update, and none has hung or
// crashed.
pub spec fn has_no_failure() -> Bool {
  session.has_no_breakdown()
    and every verdict.judge returned judged { judged is none | some(:passed | :updated(_)) }
}

pub fn check(file: cli.File, conditions: Conditions, edit tally: Tally) {
  // A check never saves.
  claim if conditions.mode is :check { file_changes.Snapshot.replace_if_unchanged never called }

  // What's saved is what was read, with splices.
  claim before file_changes.Snapshot.replace_if_unchanged(seen, _, saved) {
    last splice.apply(original, _) returned spliced and spliced == saved and seen.bytes == original
  }

  // The manual is read once, before any example runs, and only that reading is saved over.
  claim before verdict.judge(_, _) { file_changes.snapshot returned _ }
  claim file_changes.snapshot.calls.size <= 1
  claim before file_changes.Snapshot.replace_if_unchanged(seen, path, _) {
    last file_changes.snapshot(from) returned first and first == seen and from == path
  }

  // Each splice replaces the bytes between the fences of an example that was judged to need it,
  // with the lines that were judged to be right.
  claim before splice.apply(original, splices) {
    every change in splices {
      any verdict.judge(group, _) returned some(:updated(proposal)) {
        any part, block in group {
          blocks.is_fenced(original, block)
            and block.is_closed
            and is_splice_for(change, block, proposal.blocks.get(part))
        }
      }
    }
  }

  // Each example that was judged to need an update has a splice for every one of its blocks.
  claim before splice.apply(_, splices) {
    every verdict.judge(group, _) returned judged {
      if judged is some(:updated(proposal)) {
        every part, block in group {
          any change in splices { is_splice_for(change, block, proposal.blocks.get(part)) }
        }
      }
    }
  }

  // A block that wasn't picked can only get its own bytes back.
  claim before splice.apply(original, splices) {
    every change in splices {
      original.slice(change.start, change.end) == change.bytes
        or any verdict.judge(group, _) returned _ {
          any block in group {
            picks.is_asked_for(block, conditions.only)
              and change.start == block.start
              and change.end == blocks.end_of(block)
          }
        }
    }
  }

  // An example that has no picked block is never started, and none is if a line is refused.
  claim before verdict.judge(group, _) {
    picks.has_pick(group, conditions.only) and picks.picked_groups returned _
  }

  // A hang or a crash is counted as a failure, as is any example that's left untrue.
  claim tally.failed >= old tally.failed
  claim if succeeds and tally.failed == old tally.failed { has_no_failure() }

  // Each failure is printed, and an update only once the manual has been saved.
  claim after verdict.judge(group, _) returned some(found) {
    found is :updated(_) or announce(_, group, found, _) called
  }

  claim before announce(_, _, said, _) {
    said is not :updated(_) or file_changes.Snapshot.replace_if_unchanged returned _
  }

  // No picked block is passed over, and an update that isn't saved is a failure.
  claim if succeeds {
    any blocks.find_blocks(_) returned found {
      any groups.gather(given) returned gathered {
        given == found
          and verdict.judge.calls.size
            == gathered.count(group => picks.has_pick(group, conditions.only))
      }
    }
  }

  claim if succeeds {
    after verdict.judge returned some(:updated(_)) {
      file_changes.Snapshot.replace_if_unchanged returned _
    }
  }

  snapshot = file_changes.snapshot(file.path())
  document = snapshot.bytes else fail io.error(file.path(), :missing)
  picked = picks.picked_groups(groups.gather(blocks.find_blocks(document)), conditions.only)

  var updates = List<Update>()
  for at, group in picked {
    invariant verdict.judge.calls.size == at
    invariant every verdict.judge(earlier, _) returned judged {
      if judged is some(:updated(proposal)) {
        any update in updates { update.group == earlier and update.proposal == proposal }
      }
    }

    invariant every update in updates {
      any verdict.judge(judged, _) returned some(:updated(proposal)) {
        judged == update.group and proposal == update.proposal
      }
    }

    invariant every update in updates {
      every block in update.group { blocks.is_fenced(document, block) and block.is_closed }
    }

    invariant every update in updates {
      every part, block in update.group {
        picks.is_asked_for(block, conditions.only) or update.proposal.blocks.get(part) == block
      }
    }

    invariant tally.failed >= old tally.failed
    invariant if tally.failed == old tally.failed { has_no_failure() }
    invariant after verdict.judge(earlier, _) returned some(found) {
      found is :updated(_) or announce(_, earlier, found, _) called
    }

    invariant not updates.is_empty() or verdict.judge never returned some(:updated(_))

    match verdict.judge(group, conditions) {
      some(:updated(proposal)) => updates.push(Update { group, proposal })
      some(other) => announce(file, group, other, edit tally)
      none => {}
    }
  }

  if updates.is_empty() { return }

  // An update is only announced once it's known whether it was saved.
  updated = splice.apply(document, splices_for(updates))
  snapshot.replace_if_unchanged(file.path(), updated) catch error {
    for update in updates {
      announce(file, update.group, :not_updated(update.proposal, :not_saved), edit tally)
    }

    fail error
  }

  for update in updates {
    announce(file, update.group, :updated(update.proposal), edit tally)
  }
}

// They're sorted, since the blocks of two examples may alternate.
fn splices_for(updates: [Update]) -> List<Splice> {
  claim every change in result {
    any update in updates {
      any part, block in update.group {
        is_splice_for(change, block, update.proposal.blocks.get(part))
      }
    }
  }

  claim every update in updates {
    every part, block in update.group {
      any change in result {
        is_splice_for(change, block, update.proposal.blocks.get(part))
      }
    }
  }

  var splices = updates.flat_map(update => update.splices())
  splices.sort_by(change => change.start)
  splices
}

fn Update.splices(self) -> List<Splice> {
  claim result.size == @group.size
  claim every part, block in @group {
    is_splice_for(result[part], block, @proposal.blocks.get(part))
  }

  List.filled_by(@group.size, part => {
    block = @group[part]
    Splice { start: block.start, end: block.end(), bytes: @proposal.blocks[part].lines.join([]) }
  })
}

fn announce(file: cli.File, group: [Block], verdict: Verdict, edit tally: Tally) {
  claim tally.failed == old tally.failed + if verdict is :passed | :updated(_) { 0 } else { 1 }
  claim verdict is :passed or Console.print called

  tally.add(verdict)
  for line in report.describe(file.text(), group, verdict) { Console.print(line) }
}
