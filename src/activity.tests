expect stat_field("7 (a) R (b) S 1 42 7", state_field) == "S"
expect stat_field("7 (a) R (b) S 1 42 7", process_group_field) == "42"

fn doing(line: Str) -> Thread { read_call(line, x86_64_calls) }

expect doing("running\n") == :running
expect doing("0 0x1a 0x7f0871802000 0x1\n") == :reading(26)
expect doing("270 0x1 0x7ffc60bdc928") == :reading(0)
expect doing("270 0x5 0x7ffc60bdc928") == :polling
expect doing("270 0x0 0x0") == :blocked and doing("7 0x0 0x0") == :blocked
expect doing("7 0x7ffc60bdc928 0x2") == :polling and doing("281 0xd 0x7ffc60bdc928") == :polling
expect doing("61 0xffffffffffffffff 0x7ffc60bdc928") == :blocked
expect read_call("63 0x0 0x1", generic_calls) == :reading(0)

const mounts = "2 1 8:1 / / rw - ext4 /dev/sda rw\n25 22 0:23 / /dev/pts rw - devpts devpts rw\n"

expect mount_point("pos:\t0\nflags:\t02\nmnt_id:\t25\nino:\t3\n", mounts) == "/dev/pts"
expect mount_point("pos:\t0\nflags:\t00\nmnt_id:\t14\nino:\t9\n", mounts) is none
