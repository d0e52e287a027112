// Counts verdicts, and prints their reports in order. An update comes to them in another order,
// since its second runs wait for all the first ones.
import cli
import io
import ./blocks { Block }
import ./report { Tally }
import ./verdict { Verdict }

// A manual, and its position among those that were given.
pub data Source { number: Int, file: cli.File }

pub type Reporter {
  pub readonly tally: Tally = Tally {},
  pub readonly had_trouble: Bool = false,  // with reading or saving a manual
  pub readonly queue: List<Report> = [],
  is_queueing: Bool = false,
}

pub data Report { manual: Int, section: Section, line_number: Int, lines: List<Text> }

// A manual's reports come in this order.
pub type Section = failures | updates | trouble

// Whether the count of failures hasn't gone down.
pub spec fn Reporter.forgets_no_failure(self, earlier: Reporter) -> Bool {
  @tally.failed >= earlier.tally.failed
}

pub spec fn Reporter.has_no_new_failure(self, earlier: Reporter) -> Bool {
  @tally.failed == earlier.tally.failed
}

// Whether no new failure was counted, and each manual so far could be read and saved.
pub spec fn Reporter.is_untroubled_since(self, earlier: Reporter) -> Bool {
  not @had_trouble and @has_no_new_failure(earlier)
}

pub fn Reporter.new() -> Reporter { Reporter {} }

// From now on every report waits for `print_queued`, since one that belongs before it may be still
// to come. Until then, each is printed at once.
pub fn Reporter.queue_from_now_on(edit self) { @is_queueing = true }

pub fn Reporter.announce(edit self, source: Source, blocks: [Block], verdict: Verdict) {
  claim @tally.failed == old @tally.failed + if verdict is :passed | :updated(_) { 0 } else { 1 }
  claim verdict is :passed or Console.print called or @queue.size > old @queue.size

  @tally.add(verdict)
  if verdict is :passed { return }

  @add(Report {
    manual: source.number,
    section: if verdict is :updated(_) | :not_updated(_, :not_saved) {
      :updates
    } else {
      :failures
    },
    line_number: blocks[0].line_number,
    lines: report.describe(source.file.text(), blocks, verdict),
  })
}

pub fn Reporter.complain(edit self, source: Source, error: io.Error) {
  @had_trouble = true
  @add(Report {
    manual: source.number,
    section: :trouble,
    line_number: 0,
    lines: ["stay-true: {error}"],
  })
}

// Prints what's queued for the manuals up to this one, or for them all.
pub fn Reporter.print_queued(edit self, last_manual: Int = Int.max_value()) {
  claim every queued in old @queue { @queue.has(queued) or Report.print(queued) called }
  claim every queued in @queue { queued.manual > last_manual }

  var due = @queue.filter(queued => queued.manual <= last_manual)
  @queue.retain(queued => queued.manual > last_manual)
  due.sort_by(queued => (queued.manual, Int(queued.section), queued.line_number))
  for queued in due { queued.print() }
}

fn Reporter.add(edit self, take next: Report) {
  if @is_queueing { @queue.push(next) } else { next.print() }
}

fn Report.print(self) {
  claim @lines.is_empty() or @section is :trouble or Console.print called

  for line in @lines {
    if @section is :trouble { io.print_error(line) } else { Console.print(line) }
  }
}
