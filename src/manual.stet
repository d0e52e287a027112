// Checks the examples of one manual, and later saves those that are updated.
import file_changes
import io
import ./blocks { Block, end_of, find_blocks, is_fenced }
import ./picks
import ./reporter { Reporter, Source }
import ./runs
import ./sessions
import ./splice { Splice }
import ./verdict { Conditions, Proposal }

// A manual as it was read, with the updates that its examples' first runs have proposed.
pub type Checked {
  pub readonly source: Source,
  pub readonly conditions: Conditions,
  pub readonly document: List<u8>,
  pub readonly updates: List<Update>,
}
  claim every update in @updates {
    every block in update.blocks { is_fenced(@document, block) and block.has_closing_fence }
  }

// What an outdated example's first run proposed, and when that run ended.
pub data Update { blocks: List<Block>, proposal: Proposal, first_ended: MonotonicTime }

// A manual's new text.
pub data Saved { path: Path, bytes: List<u8> }

// Whether no example so far has hung, crashed, had a mistake or been refused its update.
pub spec fn has_no_failure() -> Bool {
  runs.has_no_breakdown()
    and (every verdict.judge returned judged { judged is none | some(:passed | :outdated(_)) })
    and every verdict.objection_to returned objection { objection is none }
}

// Whether this proposal for these blocks is among the updates.
pub spec fn has_proposal(updates: [Update], blocks: [Block], proposal: Proposal) -> Bool {
  any update in updates { update.blocks == blocks and update.proposal == proposal }
}

// Whether each of these updates has met no objection, and so has passed its second run.
pub spec fn are_confirmed(updates: [Update]) -> Bool {
  every update in updates {
    verdict.objection_to(update.proposal, update.blocks, _) returned none
  }
}

// Runs each example once. In an update, the outdated ones are left for `Checked.update` to report.
pub fn check(take source: Source, take conditions: Conditions, edit reporter: Reporter) -> Checked {
  // The manual is read once, before any example runs, and that's the reading that's passed on.
  claim before verdict.judge(_, _) { file_changes.snapshot returned _ }
  claim file_changes.snapshot.calls.size <= 1
  claim if succeeds {
    last file_changes.snapshot(from) returned first
      and first.bytes == result.document
      and from == result.source.file.path()
  }

  claim if succeeds { result.source == source and result.conditions == conditions }

  // Each update is what its example's run proposed, and a check has none.
  claim if succeeds {
    every update in result.updates {
      conditions.mode is not :check
        and any verdict.judge(judged, _) returned some(:outdated(proposal)) {
          judged == update.blocks and proposal == update.proposal
        }
    }
  }

  // An example that has no picked block is never started, and none is if a line is refused.
  claim before verdict.judge(blocks, _) {
    picks.has_pick(blocks, conditions.only) and picks.keep_picked returned _
  }

  // A hang or a crash is counted as a failure, as is an outdated example that isn't passed on.
  claim reporter.forgets_no_failure(old reporter)
  claim if succeeds and reporter.has_no_new_failure(old reporter) {
    has_no_failure() and every verdict.judge(blocks, _) returned judged {
      if judged is some(:outdated(proposal)) { has_proposal(result.updates, blocks, proposal) }
    }
  }

  // Each failure is announced, and nothing is announced as updated yet.
  claim after verdict.judge(blocks, _) returned some(found) {
    (found is :outdated(_) and conditions.mode is not :check)
      or Reporter.announce(_, _, blocks, found) called
  }

  claim before Reporter.announce(_, _, _, said) { said is not :updated(_) }

  // No picked block is passed over.
  claim if succeeds {
    any find_blocks(_) returned found {
      any sessions.gather(given) returned gathered {
        given == found
          and verdict.judge.calls.size
            == gathered.count(blocks => picks.has_pick(blocks, conditions.only))
      }
    }
  }

  path = source.file.path()
  document = file_changes.snapshot(path).bytes else fail io.error(path, :missing)
  picked = picks.keep_picked(sessions.gather(find_blocks(document)), conditions.only)

  prove every blocks in picked {
    every block in blocks { is_fenced(document, block) }
  }

  var updates = List<Update>()
  for at, blocks in picked {
    invariant verdict.judge.calls.size == at
    invariant reporter.forgets_no_failure(old reporter)

    match verdict.judge(blocks, conditions) {
      some(:outdated(proposal)) if conditions.mode is not :check => {
        updates.push(Update { blocks, proposal, first_ended: Clock.monotonic() })
        reporter.queue_from_now_on()
      }
      some(other) => reporter.announce(source, blocks, other)
      none => {}
    }
  }

  Checked { source, conditions, document, updates }
}

// Runs the outdated examples again, and saves the updates that hold.
pub fn Checked.update(self, edit saves: List<Saved>, edit reporter: Reporter) {
  // What's saved is what was read, with splices, and only that reading is saved over.
  claim before file_changes.Snapshot.replace_if_unchanged(seen, path, saved) {
    last splice.apply(original, _) returned spliced
      and spliced == saved
      and original == @document
      and seen.bytes == @document
      and path == @source.file.path()
  }

  claim if @updates.is_empty() { file_changes.Snapshot.replace_if_unchanged never called }

  // Only the first runs' proposals are considered, under those runs' conditions.
  claim before verdict.objection_to(proposal, blocks, conditions) {
    conditions == @conditions and has_proposal(@updates, blocks, proposal)
  }

  claim before splice.apply(original, splices) {
    every change in splices { is_confirmed_splice(original, change) }
  }

  claim before splice.apply(_, splices) { covers_each_confirmed_block(splices) }

  // A block that wasn't picked can only get its own bytes back.
  claim before splice.apply(original, splices) {
    every change in splices {
      original.slice(change.start, change.end) == change.bytes or @is_for_picked_block(change)
    }
  }

  // Any example that's left untrue is counted as a failure.
  claim reporter.forgets_no_failure(old reporter)
  claim if succeeds and reporter.has_no_new_failure(old reporter) {
    has_no_failure() and are_confirmed(@updates)
  }

  // Each refusal is announced, and an update only once the manual has been saved.
  claim announces_each_refusal()
  claim before Reporter.announce(_, _, _, said) {
    said is not :updated(_) or file_changes.Snapshot.replace_if_unchanged returned _
  }

  // An update that isn't saved, now or for an earlier mention of the manual, is a failure.
  claim if succeeds {
    after verdict.objection_to returned none {
      file_changes.Snapshot.replace_if_unchanged returned _ or is_saved_already returned true
    }
  }

  confirmed = @confirm_updates(edit reporter)
  if confirmed.is_empty() { return }

  updated = @spliced_with(confirmed)
  if is_saved_already(updated, saves) {
    for update in confirmed { reporter.announce(@source, update.blocks, :passed) }
  } else {
    @save_and_announce(updated, confirmed, edit reporter)
    saves.push(updated)
  }
}

// Returns the updates that pass a second run, and announces why each of the others is refused.
fn Checked.confirm_updates(self, edit reporter: Reporter) -> List<Update> {
  claim if succeeds {
    every update in result { @updates.has(update) and @changes_only_picked_blocks(update) }
  }

  var confirmed = List<Update>()
  for at, update in @updates {
    invariant every verdict.objection_to(proposal, blocks, _) returned objection {
      if objection is none { has_proposal(confirmed, blocks, proposal) }
    }

    invariant every earlier in confirmed {
      @updates.has(earlier) and any verdict.objection_to(proposal, blocks, _) returned none {
        blocks == earlier.blocks and proposal == earlier.proposal
      }
    }

    invariant every earlier in confirmed { @changes_only_picked_blocks(earlier) }
    invariant reporter.forgets_no_failure(old reporter)
    invariant if reporter.has_no_new_failure(old reporter) {
      has_no_failure() and are_confirmed(@updates[..at])
    }

    invariant announces_each_refusal()
    invariant not confirmed.is_empty() or verdict.objection_to never returned none

    match verdict.objection_to(update.proposal, update.blocks, @conditions, update.first_ended) {
      some(objection) =>
        reporter.announce(@source, update.blocks, :not_updated(update.proposal, objection))
      none => confirmed.push(update)
    }
  }

  confirmed
}

fn Checked.spliced_with(self, updates: [Update]) -> Saved {
  Saved { path: @source.file.path(), bytes: splice.apply(@document, splices_for(updates)) }
}

// An update is only announced once it's known whether it was saved.
fn Checked.save_and_announce(self, updated: Saved, updates: [Update], edit reporter: Reporter) {
  snapshot = file_changes.Snapshot { bytes: @document }
  snapshot.replace_if_unchanged(updated.path, updated.bytes) catch error {
    for update in updates {
      reporter.announce(@source, update.blocks, :not_updated(update.proposal, :not_saved))
    }

    fail error
  }

  for update in updates {
    reporter.announce(@source, update.blocks, :updated(update.proposal))
  }
}

// A manual that's given twice has its new text already, and that has passed.
fn is_saved_already(wanted: Saved, saves: [Saved]) -> Bool {
  saves.any(save => save.bytes == wanted.bytes and io.is_same_file(save.path, wanted.path))
}

// They're sorted, since the blocks of two examples may alternate.
fn splices_for(updates: [Update]) -> List<Splice> {
  claim every change in result {
    any update in updates {
      any block_index, block in update.blocks {
        is_splice_for(change, block, update.proposal.blocks.get(block_index))
      }
    }
  }

  claim every update in updates {
    every block_index, block in update.blocks {
      any change in result {
        is_splice_for(change, block, update.proposal.blocks.get(block_index))
      }
    }
  }

  var splices = updates.flat_map(update => update.splices())
  splices.sort_by(change => change.start)
  splices
}

fn Update.splices(self) -> List<Splice> {
  claim result.size == @blocks.size
  claim every block_index, block in @blocks {
    is_splice_for(result[block_index], block, @proposal.blocks.get(block_index))
  }

  List.filled_by(@blocks.size, block_index => {
    block = @blocks[block_index]
    Splice {
      start: block.start,
      end: block.end(),
      bytes: @proposal.blocks[block_index].lines.join([]),
    }
  })
}

spec fn is_splice_for(change: Splice, block: Block, revised: Block?) -> Bool {
  change.start == block.start
    and change.end == end_of(block)
    and revised is some(new)
    and change.bytes == new.lines.join([])
}

// Whether the splice replaces the bytes between the fences of an example that was judged to need
// it, with the lines that were judged to be right.
spec fn is_confirmed_splice(document: [u8], change: Splice) -> Bool {
  any verdict.objection_to(proposal, blocks, _) returned none {
    any block_index, block in blocks {
      is_fenced(document, block)
        and block.has_closing_fence
        and is_splice_for(change, block, proposal.blocks.get(block_index))
    }
  }
}

// Whether each example whose update holds has a splice for every one of its blocks.
spec fn covers_each_confirmed_block(splices: [Splice]) -> Bool {
  every verdict.objection_to(proposal, blocks, _) returned objection {
    if objection is none {
      every block_index, block in blocks {
        any change in splices {
          is_splice_for(change, block, proposal.blocks.get(block_index))
        }
      }
    }
  }
}

spec fn Checked.is_for_picked_block(self, change: Splice) -> Bool {
  any update in @updates {
    any block in update.blocks {
      picks.is_asked_for(block, @conditions.only)
        and change.start == block.start
        and change.end == end_of(block)
    }
  }
}

spec fn Checked.changes_only_picked_blocks(self, update: Update) -> Bool {
  every block_index, block in update.blocks {
    picks.is_asked_for(block, @conditions.only) or update.proposal.blocks.get(block_index) == block
  }
}

spec fn announces_each_refusal() -> Bool {
  after verdict.objection_to(proposal, blocks, _) returned some(objection) {
    Reporter.announce(_, _, blocks, :not_updated(proposal, objection)) called
  }
}
