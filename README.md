# stay-true

Runs the example sessions in a Markdown manual, on real pseudo-terminals, and compares the replies
with the printed ones. It shows the smallest update that makes an outdated example true again, and
can write it. It's for Linux, and needs `sh` and `bash`.

    stet release -o out/stay-true       # builds it
    out/stay-true manual.md             # checks, and shows the changes that it proposes
    out/stay-true --update manual.md    # writes them

It exits with 0 if every example passed or was updated, with 1 if any failed, and with 2 for a wrong
option or a file that can't be read or saved. **Examples run with your rights, and there's no
sandbox,** so only check manuals that you trust.

## An example
Say that manual.md has this:

````markdown
```console
$ job=$(mktemp -u XXXX); touch $job a b; echo "Started job $job"
Created job {{id}}
$ rm -v {{id}}
removed '{{id}}'
$ ls | shuf
{{unordered}}
a
b
{{end}}
```
````

Then a check prints this, and an update changes that one line:

```text
manual.md:1: outdated
     2   $ job=$(mktemp -u XXXX); touch $job a b; echo "Started job $job"
     3 - Created job {{id}}
       + Started job {{id}}
     4   $ rm -v {{id}}
     5   removed '{{id}}'
1 example: 0 passed, 1 failed
```

## Writing examples
A fenced block is an example if its language is `console` or `shell-session` (for bash) or `pycon`
(for Python), or if its fence has `run=`. A line that starts with a prompt is typed, and the lines
up to the next one are its reply.

| In a reply | Stands for |
|-|-|
| `{{name}}` | One word, the same throughout the example. In a later input, that word is typed |
| `{{name...}}` | The same, but it may have spaces |
| `{{...}}` | Any text within a line. On a line of its own, any number of lines |
| `{{unordered}}` … `{{end}}` | The lines between these two, in any order |
| `{{"text"}}` | Just that text, as in `{{"{{"}}`, `{{"$"}} not an input` or `{{"\xff"}}` |

| After the language | Means |
|-|-|
| `run="sqlite3 -box"` | The program, as a line for `sh` |
| `prompt="sqlite> "` | A prompt. Repeat it for others, such as a question that the program asks |
| `more="   ...> "` | A prompt that continues an unfinished input |
| `timeout=30s` | How long each reply may take, in place of `--timeout` (10s) |
| `skip` | Don't run this block |

Each example gets a new process and an empty folder, unless you pass `--folder DIR`. `$MANUAL_DIR`
is the manual's folder. A reply ends when a prompt is showing and the kernel says that the program
is waiting for input, so programs need prompts, and full-screen ones aren't supported.

## What an update won't write
- An example that hangs or crashes, even if the crash is that of a command inside the shell. In the
  default shell, that includes one inside `$(…)`, backquotes or parentheses.
- New text that doesn't pass a second run, such as a timestamp. Give that a placeholder.
- The new reply of a command that failed, such as "command not found", unless you add
  `--accept-errors`. In the default shell, it counts wherever it stands in the input, unless the
  input tests it by `if`, `while`, `until`, `!`, `&&` or `||`. In Python, an exception counts, and
  so does an input that the interpreter refuses.
- Lines that a gap covers, apart from one for each changed line that's replaced.
- Anything, if the manual was edited while its examples ran.

Some crashes and failures leave no sign, so **an update can write their replies.** A crash among
these is still seen if a shell prints a notice such as "Segmentation fault".
- One inside a separate script or `sh -c` that goes on.
- In a shell that `run=` names, one before the input's last command. At other prompts, any error
  but Python's, and in Python one that's reported with no place, such as a bare `MemoryError`.
- In a `$(…)` whose own status is thrown away, as by `echo`: one that ends it by `exec` or kills
  that subshell itself, a missing file in `$(<file)`, and a crash in `$( (command) && …)`.
- A background job's last command, unless the shell's notice "Exit" is in the same reply.
- Some of those in subshells and pipelines, once an example sets its own ERR, DEBUG or RETURN trap,
  since the default shell is watched by those.

## How sure it is
**Proved**
- A check never saves the manual. An update saves the bytes that it read, and replaces only the
  lines of examples that it judged to need that. Finding where those lines are is only tested.
- A run's record, which all new text comes from, never has a reply that timed out, flooded, was
  killed or reported a crash's status. An example is only updated if no run of it broke down, and
  the last one passed. Noticing a crash is only tested.
- The step that accepts the placeholders' values gives each name one text, which is what every use
  of it showed, and text that has been typed for a name never changes. Finding what each use showed
  is only tested.

**Tested**
- Matching, and that an update removes and adds the fewest lines that any values allow, against a
  model that tries everything. That an updated example passes and keeps its gaps, on generated ones.
- That it writes only the lines that are needed, and at most one more for each that it removes,
  against the same model.
- Noticing a crash or a failure, and whether the input tests it, in some 900 shapes of input to bash
  5.2, and in Python 3.11.
- Carrying a placeholder into a reworded line, which is a guess that the second run then checks.
- Kills, power losses, failing disks and two updates at once, on a simulated machine.
- Real bash, sh and Python: hangs, crashes, false prompts, leftover processes, and replies of
  200,000 lines. Only x86-64 was tried.
