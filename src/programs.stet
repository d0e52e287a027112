// The programs that examples run, and how each is started.
import ./commands
import ./prompts { Prompts }
import ./shell_reports

pub type Program =
  | default_shell
  | python
  | command(Text)  // the line for sh that `run=` gives

// The program that a fence's language starts, and the prompts that it shows.
pub data Preset { program: Program, prompts: Prompts }

pub fn preset_for(language: Str) -> Preset? {
  match language {
    "console" | "shell-session" => Preset {
      program: :default_shell,
      prompts: Prompts { primary: ["$ "], continuations: ["> "] },
    }
    "pycon" => Preset {
      program: :python,
      prompts: Prompts { primary: [">>> "], continuations: ["... "] },
    }
    else => none
  }
}

// Whether it may print something before its first prompt.
pub fn Program.may_greet(self) -> Bool { self is :command(_) }

// Returns the script that starts it, for `sh -c`.
pub fn Program.script(self) -> Text {
  // A program takes the shell's place where it can, so that its end is seen directly.
  launch: Text = match self {
    :default_shell => "exec env {reporting_bash()}"
    :python => "exec env {python_without_history()}"
    :command(line) if commands.is_one_program(line) => "exec env {line}"
    :command(line) => line
  }

  // The prompts are set here, since a shell that isn't interactive may drop inherited ones.
  "export PS1='{shell_reports.reporting_prompt()}' PS2='> '; {launch}"
}

const bash_hooks: Str = embed "hooks.bash"
const python_hooks: Str = embed "hooks.py"

// This bash also reports the whole of each input's last pipeline, and any status that may be a
// signal's, even in a subshell. It starts in POSIX mode, where it reads only $ENV, and the hooks
// put the user's back. Passing $PROMPT_COMMAND in the environment would be simpler, but then bash
// 5.2 leaves $PIPESTATUS empty for good.
fn reporting_bash() -> Text {
  variables = `${ENV+"_st_env=$ENV"} ENV=/dev/fd/3`
  "{variables} bash --posix --noediting 3<<'END'\n{bash_hooks}END"
}

// The hooks take the place of the user's $PYTHONSTARTUP, and then run it. Passing them by -i and -c
// would show in sys.argv and sys.flags.
fn python_without_history() -> Text {
  variables = `${PYTHONSTARTUP+"_st_startup=$PYTHONSTARTUP"} PYTHONSTARTUP=/dev/fd/3`
  "{variables} python3 -q 3<<'END'\nexec(r'''{python_hooks}''', \{})\nEND"
}
