// Notices the crash of a command inside a shell, which survives it and shows its prompt again.

// The status after SIGPIPE, which is how `yes | head` is meant to end.
pub const broken_pipe = 141

// A shell gives 128 plus the signal's number. But 129 is more often git's complaint about its
// arguments than a SIGHUP.
pub fn is_crash(status: Int) -> Bool { 130 <= status <= 192 and status != broken_pipe }

// What shells print when a command dies. The statuses don't show that if it was inside a script
// that went on.
const notices: List<Text> = [
  "Segmentation fault",
  "Bus error",
  "Illegal instruction",
  "Floating point exception",
  "Trace/breakpoint trap",
  "Bad system call",
  "CPU time limit exceeded",
  "File size limit exceeded",
  "Virtual timer expired",
  "Profiling timer expired",
  "User defined signal",
  "Real-time signal",
  "core dumped",
]

// These are ordinary words too, so they only count where a shell would put them.
const short_notices: List<Text> = [
  "Aborted",
  "Killed",
  "Terminated",
  "Hangup",
  "Quit",
  "Alarm clock",
  "Stack fault",
  "I/O possible",
  "Power failure",
]

// What find, xargs and time print, before the signal's number.
const runner_notice = "terminated by signal"

pub fn notice_in(line: Str) -> Str? {
  for notice in notices {
    if line.contains(notice) { return notice[..] }
  }

  for notice in short_notices {
    (before, some(after)) = line.cut_text(notice) else continue
    if line == notice or is_about_process(before, after) { return notice[..] }

    // A plain `kill` is how a manual stops its background job.
    if ends_with_job(before) and after.starts_with("  ") and notice != "Terminated" {
      return notice[..]
    }
  }

  signal = try (try line.cut_text(runner_notice).1).trim().to_int()
  if signal == broken_pipe - 128 { none } else { runner_notice }
}

// Whether a line that has this notice is laid out as a shell would print it.
pub fn is_from_shell(line: Str, notice: Str) -> Bool {
  (before, after) = line.cut_text(notice)
  line == notice
    or line.contains("(core dumped)")
    or ends_with_job(before)
    or is_about_process(before, after else panic("the line has the notice"))
}

// As in "./x: line 3:  4711 Killed  tool", or "  4712 Killed  | tool" for the rest of a pipeline.
fn is_about_process(before: Str, after: Str) -> Bool {
  before.words().last()?.to_int() is not none
    and (before.contains(": line ") or after.trim_start().starts_with("| "))
}

// As in "[1]+  ", which starts a notice about a background job. It may follow an unfinished line.
pub fn ends_with_job(text: Str) -> Bool {
  (_, some(job)) = text.cut_last('[') else return false
  job.trim_chars(job_marks).to_int() is not none
}

const job_marks = ascii_set("]+- ")
