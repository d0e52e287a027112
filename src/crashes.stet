// Notices the crash of a command inside a shell, which survives it and shows its prompt again.

// A shell reports exit statuses in an escape sequence, so that they're no part of any reply.
const report_start = "\u{1b}]stay-true;"

// For $PS1. With this prompt, any shell reports the status of each input's last command.
pub fn reporting_prompt() -> Text { "{report_start}$?\u{7}$ " }

const hooks: Str = embed "hooks.bash"

// The command for a bash that also reports the whole of each input's last pipeline, and any status
// that may be a signal's, even in a subshell. It starts in POSIX mode, where it reads only $ENV,
// and the hooks put the user's back. Passing $PROMPT_COMMAND in the environment would be simpler,
// but then bash 5.2 leaves $PIPESTATUS empty for good.
pub fn reporting_bash() -> Text {
  variables = `${ENV+"_st_env=$ENV"} ENV=/dev/fd/3`
  "exec env {variables} bash --posix --noediting 3<<'END'\n{hooks}END"
}

pub fn reported_statuses(output: [u8]) -> List<Int> {
  var statuses = List<Int>(), rest = output
  while rest.cut_bytes(report_start).1 is some(after) {
    statuses.append(after.cut(0x07).0.words().filter_map(word => word.to_int()))
    rest = after
  }

  statuses
}

// Whether the latest report was made while a command still ran, and not at the shell's prompt.
pub fn last_report_is_midway(output: [u8]) -> Bool {
  var is_midway = false, rest = output
  while rest.cut_bytes(report_start).1 is some(after) {
    is_midway = after.cut(0x07).0.ends_with(" midway")
    rest = after
  }

  is_midway
}

// Returns the bytes of the default shell's prompt, if it starts on this line.
pub fn prompt_on(line: [u8]) -> [u8]? {
  var prompt: [u8]? = none, rest = line
  while rest.cut_bytes(report_start).1 is some(after) {
    (report, following) = after.cut(0x07)
    if report.ends_with(" prompt") { prompt = following }
    rest = after
  }

  prompt
}

// Whether the default shell showed its own prompt anywhere but at the output's end. An example may
// replace $PROMPT_COMMAND or $PS1, so the marks of both are looked for. Only the one in $PS1 has to
// be on the last line, since the other comes before all of a prompt that takes several.
pub fn has_stray_prompt(output: [u8], ends_at_prompt: Bool) -> Bool {
  expected = if ends_at_prompt { 1 } else { 0 }
  (ended, last) = output.cut_last('\n')
  count_reports(output, " prompt") > expected
    or count_reports(output, " own") > expected
    or (last is not none and count_reports(ended, " own") > 0)
}

fn count_reports(output: [u8], ending: Str) -> Int {
  var count = 0, rest = output
  while rest.cut_bytes(report_start).1 is some(after) {
    if after.cut(0x07).0.ends_with(ending) { count += 1 }
    rest = after
  }

  count
}

// The status after SIGPIPE, which is how `yes | head` is meant to end.
pub const broken_pipe = 141

// A shell gives 128 plus the signal's number. But 129 is more often git's complaint about its
// arguments than a SIGHUP.
pub fn is_crash(status: Int) -> Bool { 130 <= status <= 192 and status != broken_pipe }

// What shells print when a command dies. The statuses don't show that if it was inside a script
// that went on.
const notices: List<Text> = [
  "Segmentation fault",
  "Bus error",
  "Illegal instruction",
  "Floating point exception",
  "Trace/breakpoint trap",
  "Bad system call",
  "CPU time limit exceeded",
  "File size limit exceeded",
  "Virtual timer expired",
  "Profiling timer expired",
  "User defined signal",
  "Real-time signal",
  "core dumped",
]

// These are ordinary words too, so they only count where a shell would put them.
const short_notices: List<Text> = [
  "Aborted",
  "Killed",
  "Terminated",
  "Hangup",
  "Quit",
  "Alarm clock",
  "Stack fault",
  "I/O possible",
  "Power failure",
]

// What find, xargs and time print, before the signal's number.
const runner_notice = "terminated by signal"

pub fn notice_in(line: Str) -> Str? {
  for notice in notices {
    if line.contains(notice) { return notice[..] }
  }

  for notice in short_notices {
    (before, some(after)) = line.cut_text(notice) else continue
    if line == notice or is_about_process(before, after) { return notice[..] }

    // A plain `kill` is how a manual stops its background job.
    if ends_with_job(before) and after.starts_with("  ") and notice != "Terminated" {
      return notice[..]
    }
  }

  signal = try (try line.cut_text(runner_notice).1).trim().to_int()
  if signal == broken_pipe - 128 { none } else { runner_notice }
}

// Whether a line that has this notice is laid out as a shell would print it.
pub fn is_from_shell(line: Str, notice: Str) -> Bool {
  (before, after) = line.cut_text(notice)
  line == notice
    or line.contains("(core dumped)")
    or ends_with_job(before)
    or is_about_process(before, after else panic("the line has the notice"))
}

// As in "./x: line 3:  4711 Killed  tool", or "  4712 Killed  | tool" for the rest of a pipeline.
fn is_about_process(before: Str, after: Str) -> Bool {
  before.words().last()?.to_int() is not none
    and (before.contains(": line ") or after.trim_start().starts_with("| "))
}

// As in "[1]+  ", which starts a notice about a background job. It may follow an unfinished line.
pub fn ends_with_job(text: Str) -> Bool {
  (_, some(job)) = text.cut_last('[') else return false
  job.trim_chars(job_marks).to_int() is not none
}

const job_marks = ascii_set("]+- ")
