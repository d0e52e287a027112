// Asks Linux, through /proc, whether a terminal's foreground job is waiting for input. Text that
// looks like a prompt may be part of a reply, and silence may just be slow work.
import io
import unix

pub type Activity =
  | reading  // a thread is blocked on the terminal
  | busy     // the job is working, or is waiting for something else
  | unsure   // it's waiting for any of several things, or Linux won't say

// What one thread is doing.
type Thread =
  | running
  | reading(descriptor: Int)
  | polling
  | blocked  // on something that isn't input, such as a timer, a lock or a child
  | hidden

// The numbers of the system calls that wait for input.
data Calls { reads: [Int], selects: [Int], polls: [Int], epolls: [Int] }

pub fn activity_of(process_group: Int) -> Activity {
  :ok(machine) = Process.uname(:machine) else return :unsure
  calls = calls_on(machine) else return :unsure
  if read_proc("/proc/self/syscall") is none { return :unsure }

  var threads = List<Thread>()
  for process in numbered_entries("/proc") {
    stat = read_proc("/proc/{process}/stat") else continue
    if stat_field(stat, process_group_field)?.to_int() != process_group { continue }

    for id in numbered_entries("/proc/{process}/task") {
      folder: Path = "/proc/{process}/task/{id}"
      thread = inspect(folder, calls) else continue
      if thread is :reading(descriptor) and is_terminal(folder, descriptor) { return :reading }
      threads.push(thread)
    }
  }

  may_be_reading = threads.has(:polling) or threads.has(:hidden)
  if may_be_reading and not threads.has(:running) { :unsure } else { :busy }
}

fn calls_on(machine: Str) -> Calls? {
  match machine {
    "x86_64" => x86_64_calls
    "aarch64" | "riscv64" => generic_calls
    else => none
  }
}

// read and readv; select and pselect6; poll and ppoll; epoll_wait, epoll_pwait and epoll_pwait2.
const x86_64_calls = Calls {
  reads: [0, 19],
  selects: [23, 270],
  polls: [7, 271],
  epolls: [232, 281, 441],
}

const generic_calls = Calls { reads: [63, 65], selects: [72], polls: [73], epolls: [22, 441] }

// Returns none if the thread has ended.
fn inspect(folder: Path, calls: Calls) -> Thread? {
  stat = try read_proc("{folder}/stat")
  state = try stat_field(stat, state_field)
  if state == "R" or state == "D" { return :running }
  if state != "S" { return :blocked }

  call = io.read_text("{folder}/syscall") catch error {
    return if error.reason is :denied { :hidden } else { none }
  }

  read_call(call, calls)
}

// The line has a system call's number and then its arguments in hex, or it says "running".
fn read_call(line: Str, calls: Calls) -> Thread {
  words = line.words().list()
  number = words.first()?.to_int() else return :running
  first = words.get(1)?.trim_prefix("0x").parse_digits(16)
  second = words.get(2)?.trim_prefix("0x").parse_digits(16)

  if calls.reads.has(number) and first is some(descriptor) { return :reading(descriptor) }

  // A select's first argument is one more than its highest descriptor, and a poll's second is how
  // many it has. With none, either is just a sleep.
  if calls.selects.has(number) and first == 1 { return :reading(0) }
  if calls.selects.has(number) and first != 0 { return :polling }
  if calls.polls.has(number) and second != 0 { return :polling }
  if calls.epolls.has(number) { :polling } else { :blocked }
}

// Of what a read can block on, a terminal is in /dev, and a pipe or a socket isn't.
fn is_terminal(folder: Path, descriptor: Int) -> Bool {
  info = read_proc("{folder}/fdinfo/{descriptor}") else return false
  mounts = read_proc("{folder}/mountinfo") else return false
  point = mount_point(info, mounts) else return false
  point == "/dev" or point.starts_with("/dev/")
}

fn mount_point(descriptor_info: Str, mounts: Str) -> Str? {
  id = try (try descriptor_info.cut_text("mnt_id:").1).words().first()
  (try mounts.split('\n').first_where(mount => mount.words().first() == id)).words().get(4)
}

const state_field = 0
const process_group_field = 2

// Fields are counted from after the program's name, which may have spaces and brackets.
fn stat_field(stat: Str, index: Int) -> Str? { (try stat.cut_last(')').1).words().get(index) }

// Processes come and go while they're read, so here a failure just means that there's no answer.
fn read_proc(path: Path) -> Text? {
  copy (io.read(path) catch _ { return none }).utf8_lossy()
}

fn numbered_entries(folder: Path) -> List<Int> {
  (io.list_names(folder) catch _ { return [] }).filter_map(name => name.to_int())
}
