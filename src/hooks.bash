# The default shell's startup file. Its traps report statuses to the terminal, in the format that
# shell_reports.stet explains. A trap leaves $? and $PIPESTATUS as they were. Each also passes "$_"
# as its last argument, to keep that, and closes its standard error, to hide from `set -x`.
set +o posix
shopt -u inherit_errexit
if [[ -v _st_env ]]; then ENV=$_st_env; else unset ENV; fi
unset _st_env
exec 3<&-

# These are arrays so that `set -a` doesn't export them.
declare -a _st_shell _st_statuses _st_command _st_previous _st_options _st_owns_err
_st_shell=$BASHPID  # the process that took the latest step, which is a run of the DEBUG trap
_st_statuses=0      # those that it saw
_st_command=        # "FUNCTIONS;COMMAND;$?" as it stood before that command
_st_previous=       # the same for the step before
_st_options=        # the example's own `set` commands
_st_owns_err=yes    # empty once the ERR trap isn't ours

# The word tells these reports from those that come with a prompt.
_st_report() { builtin printf '\033]stay-true;%s midway\007' "$@" >/dev/tty || :; }

# Takes the evidence, the statuses and the command.
_st_report_failure() {
  local first_line=${3%%[[:cntrl:]]*}
  builtin printf '\033]stay-true-failure;%s;%s;%s\007' "$1" "$2" "$first_line" >/dev/tty || :
}

# This runs before every command, so it does as little as it can.
_st_step() {
  case "${PIPESTATUS[@]},$_st_owns_err$BASHPID,$BASH_COMMAND" in
    *,set\ * | *,trap\ *) _st_inspect "${PIPESTATUS[@]}" ;;
    ?,yes$_st_shell,*) _st_statuses=$PIPESTATUS ;;
    *) _st_inspect "${PIPESTATUS[@]}" ;;
  esac
  _st_previous=$_st_command _st_command="${FUNCNAME[@]};$BASH_COMMAND;$1"
}

# Takes the statuses of the latest pipeline.
_st_inspect() {
  local IFS=' ' status
  for status; do
    [[ $status == 1[3-9]? ]] || continue
    _st_report "$status"

    # Outside functions and subshells, all of a pipeline counts if a signal ended a part of it.
    [[ $BASHPID != $$ || ${FUNCNAME[2]-} ]] || _st_report "$@"
  done

  # ERR is silent if a pipeline's last command succeeds. Statuses that haven't changed may be old
  # ones, as at each step of the next pipeline. In a new subshell with a new input, they surely are.
  if [[ $* == *[1-9]*' 0' && $* != "$_st_statuses" ]]; then
    _st_report_failure likely "$*" "$_st_command"
  elif [[ $* == *[1-9]*' 0' && /proc/self/fd/0 -ef /proc/$_st_shell/fd/0 ]]; then
    _st_report_failure possible "$*" "$_st_command"
  elif [[ $* == *[1-9]* && $* != "$_st_statuses" && ! $_st_owns_err ]]; then
    _st_report_failure possible "$*" "$_st_command"
  fi

  _st_statuses=$*
  [[ $BASHPID == "$_st_shell" ]] || _st_enter_subshell
  _st_make_way
}

# The EXIT trap gives a subshell one more step, after its last command. A background job goes
# without, since with that trap or an ERR trap, `kill $!` wouldn't reach `(cd dir && server) &`.
_st_enter_subshell() {
  local stat
  _st_shell=$BASHPID
  if read -ra stat </proc/self/stat && [[ ${stat[4]} != $$ && ${stat[4]} != "${stat[7]}" ]]; then
    [[ ! $_st_owns_err ]] || trap - ERR
    _st_owns_err=
  elif [[ $BASH_COMMAND != trap && $BASH_COMMAND != 'trap -p'* ]]; then
    trap '{ _st_leave_subshell "$?" "$_st_previous"; } 2>&-' EXIT
  fi
}

# ERR is also silent about `exit`, and about a bad expansion that ends a subshell. If a broken pipe
# ends it, $? is still what it was before the last command.
_st_leave_subshell() {
  trap - DEBUG
  [[ $1 == 0 || ($2 == *";$1" && $2 != *';exit'*) ]] || _st_report_failure possible "$1" "$2"
}

# An example's own traps only reach its functions and subshells if it has asked for that.
_st_make_way() {
  case $BASH_COMMAND in
    'set -'[!-]*) _st_options+=$BASH_COMMAND ;;
    'trap -p'*) return 0 ;;
  esac
  case $BASH_COMMAND in 'trap '*' ERR'*)
    _st_owns_err=
    [[ $_st_options == *E* || $_st_options == *errtrace* ]] || set +E
  esac
  case $BASH_COMMAND in 'trap '*' DEBUG'* | 'trap '*' RETURN'*)
    [[ $_st_options == *T* || $_st_options == *functrace* ]] || set +T
  esac
}

# After a report for each status, one more marks where the prompt starts.
PROMPT_COMMAND='{ builtin printf "\033]stay-true;%s\007" \
  "${PIPESTATUS[@]}" " prompt" >/dev/tty; } 2>&-'

# A shell that an example starts inherits $PS1, but not this array, so only this one's report ends
# with the word.
declare -a _stay_true=yes
PS1=${PS1/'$?'/'$?${_stay_true+ own}'}

# Functions and subshells inherit these traps. The one for ERR also keeps `$(command)` from
# replacing its subshell with the command. It calls no function, whose commands would each take a
# step. The one for RETURN is a step at a function's end.
set -ET
trap '{ builtin printf "\033]stay-true-failure;trapped;%s;%s\007%.0s" \
  "$? $_st_statuses" "${_st_command%%[[:cntrl:]]*}" "$_" >/dev/tty; } 2>&-' ERR
trap '{ : "$_"; } 2>&-' RETURN
trap '{ _st_step "$?" "$_"; } 2>&-' DEBUG
