# The default shell's startup file. Its traps report statuses to the terminal, where crashes.stet
# reads them. A trap leaves $? and $PIPESTATUS as they were. Each also passes "$_" as its last
# argument, to keep that, and closes its standard error, so that `set -x` doesn't show it.
set +o posix
shopt -u inherit_errexit
unset ENV
exec 3<&-

_st_shell=$BASHPID  # the process that took the latest step
_st_options=        # the example's own `set` commands
_st_owns_err=yes    # empty once the ERR trap isn't ours

_st_report() { builtin printf '\033]stay-true;%s\007' "$@" >/dev/tty || :; }

# This runs before every command, so it does as little as it can.
_st_step() {
  case "${PIPESTATUS[@]},$BASHPID,$BASH_COMMAND" in
    0,*,set\ * | 0,*,trap\ *) _st_inspect 0 ;;
    "0,$_st_shell,"*) ;;
    *) _st_inspect "${PIPESTATUS[@]}" ;;
  esac
}

# Takes the statuses of the latest pipeline.
_st_inspect() {
  local IFS=' ' status
  for status; do
    [[ $status == 1[3-9]? ]] || continue
    _st_report "$status"

    # Outside functions and subshells, all of a pipeline counts if a signal ended a part of it.
    [[ $BASHPID != $$ || ${FUNCNAME[2]-} ]] || _st_report "$@"
  done

  [[ $BASHPID == "$_st_shell" ]] || _st_enter_subshell
  _st_make_way
}

# The EXIT trap gives a subshell one more step, after its last command. A background job goes
# without, since with that trap or an ERR trap, `kill $!` wouldn't reach `(cd dir && server) &`.
_st_enter_subshell() {
  local stat
  _st_shell=$BASHPID
  if read -ra stat </proc/self/stat && [[ ${stat[4]} != $$ && ${stat[4]} != "${stat[7]}" ]]; then
    [[ ! $_st_owns_err ]] || trap - ERR
    _st_owns_err=
  elif [[ $BASH_COMMAND != trap && $BASH_COMMAND != 'trap -p'* ]]; then
    trap '{ :; } 2>&-' EXIT
  fi
}

# An example's own traps only reach its functions and subshells if it has asked for that.
_st_make_way() {
  case $BASH_COMMAND in 'set -'[!-]*) _st_options+=$BASH_COMMAND ;; esac
  case $BASH_COMMAND in 'trap '[!-]*' ERR'*)
    _st_owns_err=
    [[ $_st_options == *E* || $_st_options == *errtrace* ]] || set +E
  esac
  case $BASH_COMMAND in 'trap '[!-]*' DEBUG'* | 'trap '[!-]*' RETURN'*)
    [[ $_st_options == *T* || $_st_options == *functrace* ]] || set +T
  esac
}

PROMPT_COMMAND='{ builtin printf "\033]stay-true;%s\007" "${PIPESTATUS[@]}" >/dev/tty; } 2>&-'

# Functions and subshells inherit these traps. The one for ERR keeps `$(command)` from replacing its
# subshell with the command, and the one for RETURN is a step after a function's last command.
set -ET
trap '{ : "$_"; } 2>&-' ERR RETURN
trap '{ _st_step "$_"; } 2>&-' DEBUG
