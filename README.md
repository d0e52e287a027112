# stay-true

Runs the example sessions in a Markdown manual, on real pseudo-terminals, and compares the replies
with the printed ones. It shows the smallest update that makes an outdated example true again, and
can write it. It's for Linux, and needs `sh` and `bash`.

    stet release -o out/stay-true       # builds it
    out/stay-true manual.md             # checks, and shows the changes that it proposes
    out/stay-true --update manual.md    # writes them
    out/stay-true --only 13 manual.md   # checks just the example that has line 13

It exits with 0 if every example passed or was updated, with 1 if any failed, and with 2 for a wrong
option or a file that can't be read or saved. **Examples run with your rights, and there's no
sandbox,** so only check manuals that you trust.

## An example
Say that manual.md has this:

````markdown
```console
$ job=$(mktemp -u XXXX); touch $job a b; echo "Started job $job"
Created job {{id}}
$ rm -v {{id}}
removed '{{id}}'
$ ls | shuf
{{unordered}}
a
b
{{end}}
```
````

Then a check prints this, and an update changes that one line:

```text
manual.md:1: outdated
     2   $ job=$(mktemp -u XXXX); touch $job a b; echo "Started job $job"
     3 - Created job {{id}}
       + Started job {{id}}
     4   $ rm -v {{id}}
     5   removed '{{id}}'
1 example: 0 passed, 1 failed
```

## Writing examples
A fenced block is an example if its language is `console` or `shell-session` (for bash) or `pycon`
(for Python), or if its fence has `run=` or `session=`. A line that starts with a prompt is typed,
and the lines up to the next one are its reply.

| In a reply | Stands for |
|-|-|
| `{{name}}` | One word, the same throughout the example. In a later input, that word is typed |
| `{{name...}}` | The same, but it may have spaces |
| `{{...}}` | Any text within a line. On a line of its own, any number of lines |
| `{{unordered}}` … `{{end}}` | The lines between these two, in any order |
| `{{"text"}}` | Just that text, as in `{{"{{"}}`, `{{"$"}} not an input` or `{{"\xff"}}` |

| After the language | Means |
|-|-|
| `run="sqlite3 -box"` | The program, as a line for `sh` |
| `prompt="sqlite> "` | A prompt. Repeat it for others |
| `ask="Port? "` | A question: a prompt at which the example can't end. Repeat it for others |
| `more="   ...> "` | A prompt that continues an unfinished input |
| `timeout=30s` | How long each of this block's replies may take, in place of `--timeout` (10s) |
| `session=NAME` | One example with the manual's other blocks of that name |
| `file=PATH` | In a session, a file to write |
| `skip` | Don't run this block |

Each example gets a new process and an empty folder, unless you pass `--folder DIR`. `$MANUAL_DIR`
is the manual's folder. A reply ends when a prompt is showing and the kernel says that the program
is waiting for input, so programs need prompts. Each input ends with Enter, so full-screen programs
and questions that take one key aren't supported.

The Python that `pycon` starts doesn't read or write your history. It still runs your
`$PYTHONSTARTUP`, but readline's functions for history files only work for the example's own inputs.
A startup file that opens the history in some other way isn't stopped, and nor is a read by
`sitecustomize`, though the example doesn't see those lines. A Python that `run=` names or a shell
starts keeps its history as usual.

**Use `ask=` for questions.** An example that ends while its program waits at one has hung, however
often it was answered before, and even if `prompt=` gives the same text. With just `prompt=`, a
question that's asked again looks like a REPL's prompt, where an example may end. That hang goes
unnoticed, so an update can replace "Saved." with the program's complaint about the answer.

## Tutorials
A manual's blocks with the same `session=` are one example, with one process, one folder and one set
of placeholders. Prose and other examples may stand between them, and an HTML comment hides setup
from readers.

````markdown
<!--
```text session=shop file=data/prices.txt
3
4
```
-->

Save this as prices.py:

```python session=shop file=prices.py
def total():
    return sum(map(int, open("data/prices.txt")))
```

Import it:

```pycon session=shop
>>> import prices
```

Then add up the prices:

```pycon session=shop
>>> prices.total()
7
```
````

- The first block that isn't a file names the program. A later one names the same or none, as `text`
  does, and begins with an input that isn't a continuation. A reply ends with its block.
- Any fence's `prompt=`, `ask=` and `more=` hold for the whole session, and a block may end at a
  question that the next one answers.
- A session counts as one example, and is updated whole or not at all.
- A file, in any language, is never typed or updated, and braces mean nothing there. Its lines are
  written without their margin and with line feeds, after the reply before it, or before the program
  starts if it comes first.
- Its path is relative to the folder that the session started in, whatever `cd` did. Missing folders
  are made, and an existing file is replaced and keeps its permissions. **With `--folder`, that
  includes your own files, even without `--update`.** The session fails if a file can't be written,
  if a link leads it out of the folder, or if it's one of the manuals being checked.

Steps follow each other faster than a reader's would, and Python's cache misses a change that keeps
a module's size within one second. If a tutorial makes one, set `PYTHONDONTWRITEBYTECODE=1`.

## Picking blocks
`--only LINE` picks the block that has that line, counting both its fences, so the number in a
report's heading will do. It may be repeated, and takes just one manual. Lines are counted from 1,
in the manual as it was before any update. This writes one block's error, and no other's:

    out/stay-true --update --accept-errors --only 13 manual.md

- An example runs if it has a picked block. The others aren't run, reported or counted, even if they
  have mistakes.
- A session runs whole, whichever of its blocks is picked. If one that you didn't pick differs, the
  session fails and none of it is updated. The report shows that block, so you can pick it too.
- If a LINE is in no example's block, nothing runs, and the exit code is 2.

## What an update won't write
- An example that hangs or crashes, even if the crash is that of a command inside the shell. In the
  default shell, that includes one inside `$(…)`, backquotes or parentheses.
- New text that doesn't pass a second run, such as a timestamp. Give that a placeholder.
- The new reply of a command that failed, such as "command not found", unless you add
  `--accept-errors`. In the default shell, it counts wherever it stands in the input, unless the
  input tests it by `if`, `while`, `until`, `!`, `&&` or `||`. In Python, an exception counts, and
  so does an input that the interpreter refuses.
- The default shell's own prompt, even with `--accept-errors`. After a question that takes one key,
  the shell reads the Enter and prompts twice. If that reply differs from the manual's, the example
  isn't updated. If it still fits, as it may with a gap, the other replies can be.
- Lines that a gap covers, apart from one for each changed line that's replaced.
- Anything, if the manual was edited while its examples ran.

Some crashes and failures leave no sign, so **an update can write their replies.** A crash among
these is still seen if a shell prints a notice such as "Segmentation fault", unless the manual
already shows that line, or it's a short one such as "Killed" after an unfinished line.
- One inside a separate script or `sh -c` that goes on.
- In a shell that `run=` names or that an example starts, one before the input's last command, and
  likewise in the line that `run=` gives. At other prompts, any error but Python's, and in Python
  one that's reported with no place, such as a bare `MemoryError`.
- In a `$(…)` whose own status is thrown away, as by `echo`: one that ends it by `exec` or kills
  that subshell itself, a missing file in `$(<file)`, and a crash in `$( (command) && …)`.
- A background job's last command, unless the shell's notice "Exit" is in the same reply.
- Some of those in subshells and pipelines, once an example sets its own ERR, DEBUG or RETURN trap,
  since the default shell is watched by those.

A hang leaves no sign either if a command waits at text that looks like the next input's prompt, or
at the example's end, like a `prompt=` that it has just been answered at.

A stray prompt can still be written if it's that of a shell that `run=` names or that an example
starts, or if the example replaces both `PS1` and `PROMPT_COMMAND`. With just `PS1` replaced, it's
missed if the rest of a one-key answer runs something that prompts, or is a history expansion that
fails. If an example's prompt takes several lines, all but the last count as a reply.

## How sure it is
**Proved,** each with where its proof stops
- **An update changes no byte outside the examples that failed.** Without `--update`, nothing is
  saved. What's saved is the manual as it was read, with new bytes only between one of an example's
  opening fences and the first line that closes it. Which lines count as fences, and where a list
  item or a quotation ends, is only tested.
- **A session is updated whole or not at all, and only in its blocks whose replies differ.** Blocks
  with the same session name are judged together as one example, so the other rules here hold for
  the whole session, and all its changes are in one save. Reading the name from a fence, keeping the
  blocks in order, and telling which block a reply is in are only tested.
- **With `--only`, a block that wasn't picked never changes, and an example with no picked block is
  never started.** A block is picked just if a given line, counted from 1, is one of its own or its
  fences. Nothing starts if a line is refused. Which lines are refused, and the message, are only
  tested, as is which lines count as fences.
- **A file block is only written by calls that can't leave the session's folder,** and only after
  its place has been compared with each manual on the checker's list and found to be none of them.
  Making that list, the comparison itself, and following links are only tested. An example with a
  write that failed neither passes nor is updated. What's written, and when, is only tested.
- **The text that's saved passed a second run.** Those bytes are exactly the lines that the first
  run proposed and that the second run's example was read from. An example only counts as updated
  once they're saved. Reading lines as inputs and replies is only tested, and so is that the saved
  manual divides into the same blocks.
- **A placeholder stands for one text** in all the lines of an example that pass or are kept, and in
  its inputs. Each of those real lines is its pattern with that text put in, and anything in its
  gaps, apart from white space before a last gap. A line that an update rewords is covered by the
  second run. That `{{name}}` is just one word is only tested.
- **A failed command's new reply is only written with `--accept-errors`.** Without it, no example is
  updated if a reply that differs has a traceback, or if its command ended with a status other than
  0 and 141, or had a failure that was noticed. New text is only taken from the replies that differ.
  Getting statuses from the shell, noticing other failures, telling whether the input tests them,
  and putting the new text in place are only tested.
- **No example is updated if a reply that differs was seen to have the default shell's prompt.**
  Seeing that prompt is only tested.
- **A hang or a crash is a failure.** If a reply in any run timed out, flooded, was killed or
  reported a crash's status, its example neither passes nor is updated, and the exit code isn't 0.
  Nor is it 0 if any other example fails, or unless each block of each manual was judged (with
  `--only`, each picked one). Each failing verdict is printed. Noticing a hang or a crash, which
  includes reading a shell's notices and telling an unanswered question from an end, is only tested,
  and so are the report's words.
- **An example that ends at a question that `ask=` names neither passes nor is updated,** in either
  run. Reading the fence, and seeing which prompt a terminal shows, are only tested.
- **Each program is started as a tree of processes, and each run ends with a call to stop it.** That
  nothing survives that is only tested.
- **A manual is only saved by a call that refuses if it has changed** since before its examples ran.
  That the call refuses, and saves all or nothing, is only tested here. Another program's edit in
  the instant between its last look and its write can still be lost.

These say what never happens. That a true example passes, and that an outdated one does get its
update, is only tested. The proofs assume Stet's library, and say nothing of what an example's own
programs write, or of a call that panics.

**Checked on every call**
- Before an example passes, a separate check makes sure that each of its lines has a real line of
  its own, in order, and that only gaps cover the other real lines. If not, the checker panics. It's
  proved that no pass skips this check, and the check itself is tested.
- The stretches that an update replaces are in order, and inside the manual.

**Tested**
- Matching, and that an update removes and adds the fewest lines that any values allow, against a
  model that tries everything. That an updated example passes and keeps its gaps, on generated ones.
- That it writes only the lines that are needed, and at most one more for each that it removes,
  against the same model.
- Noticing a crash or a failure, and whether the input tests it, in some 900 shapes of input to bash
  5.2, and in Python 3.11. The notices of 23 signals, from bash and sh.
- That a one-key answer gets no prompt written, in 27 shapes.
- That `pycon` leaves the home folder alone, for 8 endings and several kinds of startup file, and
  that its names, modules, variables and line editor are otherwise those of a plain `python3 -q`.
- That a `run=` line does what it does for `sh`, in 18 shapes.
- Carrying a placeholder into a reworded line, which is a guess that the second run then checks.
- Whole manuals that mix passes, updates, errors, hangs and crashes, in lists and quotations and
  with either line ending, byte for byte.
- The same for sessions with another example among their blocks, and that a session gets the lines
  that one block would. The tutorial above is run too.
- `--only` at every line of generated manuals, and with generated picks among whole manuals'
  examples and a session's blocks.
 links, hard links, pipes and manuals on a real disk, and generated paths
  through links on a simulated one.
- Turning a terminal's output into lines, without the echo and the prompt.
- Kills, power losses, failing disks and two updates at once, on a simulated machine.
- Real bash, sh and Python: hangs, crashes, false prompts, leftover processes, and replies of
  200,000 lines. Only x86-64 was tried.
