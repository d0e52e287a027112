// Counts verdicts, and prints their reports in order. An update comes to them in another order,
// since its second runs wait for all the first ones.
import cli
import io
import ./blocks { Block }
import ./report { Tally }
import ./verdict { Verdict }

// A manual, and its position among those that were given.
pub data Source { number: Int, file: cli.File }

pub type Reporter {
  pub readonly tally: Tally = Tally {},
  pub readonly had_trouble: Bool = false,  // with reading or saving a manual
  pub readonly held: List<Report> = [],
  is_holding: Bool = false,
}

pub data Report { manual: Int, section: Section, line_number: Int, lines: List<Text> }

// A manual's reports come in this order.
pub type Section = failures | updates | trouble

pub fn Reporter.new() -> Reporter { Reporter {} }

// Later reports then wait for `release`, since one that belongs before them is still to come.
pub fn Reporter.hold(edit self) { @is_holding = true }

pub fn Reporter.announce(edit self, source: Source, group: [Block], verdict: Verdict) {
  claim @tally.failed == old @tally.failed + if verdict is :passed | :updated(_) { 0 } else { 1 }
  claim verdict is :passed or Console.print called or @held.size > old @held.size

  @tally.add(verdict)
  if verdict is :passed { return }

  @add(Report {
    manual: source.number,
    section: if verdict is :updated(_) | :not_updated(_, :not_saved) {
      :updates
    } else {
      :failures
    },
    line_number: group[0].line_number,
    lines: report.describe(source.file.text(), group, verdict),
  })
}

pub fn Reporter.complain(edit self, source: Source, error: io.Error) {
  @had_trouble = true
  @add(Report {
    manual: source.number,
    section: :trouble,
    line_number: 0,
    lines: ["stay-true: {error}"],
  })
}

// Prints what's held for the manuals up to this one, or for them all.
pub fn Reporter.release(edit self, last_manual: Int = Int.max_value()) {
  claim every held in old @held { @held.has(held) or Report.print(held) called }
  claim every held in @held { held.manual > last_manual }

  var due = @held.filter(held => held.manual <= last_manual)
  @held.retain(held => held.manual > last_manual)
  due.sort_by(held => (held.manual, Int(held.section), held.line_number))
  for held in due { held.print() }
}

fn Reporter.add(edit self, take next: Report) {
  if @is_holding { @held.push(next) } else { next.print() }
}

fn Report.print(self) {
  claim @lines.is_empty() or @section is :trouble or Console.print called

  for line in @lines {
    if @section is :trouble { io.print_error(line) } else { Console.print(line) }
  }
}
