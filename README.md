# stay-true

Runs the example sessions in a Markdown manual, on real pseudo-terminals, and compares the replies
with the printed ones. It shows the smallest update that makes an outdated example true again, and
can write it. It's for Linux, and needs `sh` and `bash`.

    stet release -o out/stay-true       # builds it
    out/stay-true manual.md             # checks, and shows the changes that it proposes
    out/stay-true --update manual.md    # writes them
    out/stay-true --only 13 manual.md   # checks just the example that has line 13

It exits with 0 if every example passed or was updated, with 1 if any failed, and with 2 for a wrong
option or a file that can't be read or saved. **Examples run with your rights, and there's no
sandbox,** so only check manuals that you trust.

## An example
Say that manual.md has this:

````markdown
```console
$ job=$(mktemp -u XXXX); touch $job a b; echo "Started job $job"
Created job {{id}}
$ rm -v {{id}}
removed '{{id}}'
$ ls | shuf
{{unordered}}
a
b
{{end}}
```
````

Then a check prints this, and an update changes that one line:

```text
manual.md:1: outdated
     2   $ job=$(mktemp -u XXXX); touch $job a b; echo "Started job $job"
     3 - Created job {{id}}
       + Started job {{id}}
     4   $ rm -v {{id}}
     5   removed '{{id}}'
1 example: 0 passed, 1 failed
```

## Writing examples
A fenced block is an example if its language is `console` or `shell-session` (for bash) or `pycon`
(for Python), or if its fence has `run=` or `session=`. A line that starts with a prompt is typed,
and the lines up to the next one are its reply.

| In a reply | Stands for |
|-|-|
| `{{name}}` | One word, the same throughout the example. In a later input, that word is typed |
| `{{name...}}` | The same, but it may have spaces |
| `{{...}}` | Any text within a line. On a line of its own, any number of lines |
| `{{unordered}}` … `{{end}}` | The lines between these two, in any order |
| `{{"text"}}` | Just that text, as in `{{"{{"}}`, `{{"$"}} not an input` or `{{"\xff"}}` |

| After the language | Means |
|-|-|
| `run="sqlite3 -box"` | The program, as a line for `sh` |
| `prompt="sqlite> "` | A prompt. Repeat it for others |
| `ask="Port? "` | A question: a prompt at which the example can't end. Repeat it for others |
| `more="   ...> "` | A prompt that continues an unfinished input |
| `timeout=30s` | How long each of this block's replies may take, in place of `--timeout` (10s) |
| `session=NAME` | One example with the manual's other blocks of that name |
| `file=PATH` | In a session, a file to write |
| `skip` | Don't run this block |

An example may be in a list item, a quotation, an HTML comment, a `<pre>` or indented code, but has
to be closed there. In a comment, a line with `-->` ends it, so write that as `--{{""}}>`.

An example's block can't have a line that starts with its own fence, such as `` ```sh ``, since
that's the sign of a forgotten closing fence. It's reported as never closed, and isn't run or
changed. To show such a line, use a longer fence, or in a reply put `{{""}}` before it, as an update
does. **If the next block opens with a bare fence, nothing shows the slip,** and an update can take
the prose between them for an outdated reply. So it can if a later bare fence closes the example,
and the blocks between have shorter fences or the other kind.

Each example gets a new process and an empty folder, unless you pass `--folder DIR`. `$MANUAL_DIR`
is the manual's folder, and your other variables are passed on, apart from those that NOTES.md
lists. A reply ends when a prompt is showing and the kernel says that the program is waiting for
input, so programs need prompts. Each input ends with Enter, so full-screen programs and questions
that take one key aren't supported.

An update first runs every example of every manual once, just as a check does. Only then does it run
the outdated ones again with their new text, and save. Nothing in `--folder` is put back between the
two, so an example whose reply depends on what it or a later one left there can't be updated.

The Python that `pycon` starts doesn't read or write your history. It still runs your
`$PYTHONSTARTUP`, but readline's functions for history files only work for the example's own inputs.
A startup file that opens the history in some other way isn't stopped, and nor is a read by
`sitecustomize`, though the example doesn't see those lines. A Python that `run=` names or a shell
starts keeps its history as usual.

**Use `ask=` for questions.** An example that ends while its program waits at one has hung, however
often it was answered before, and even if `prompt=` gives the same text. With just `prompt=`, a
question that's asked again looks like a REPL's prompt, where an example may end. That hang goes
unnoticed, so an update can replace "Saved." with the program's complaint about the answer.

## Tutorials
A manual's blocks with the same `session=` are one example, with one process, one folder and one set
of placeholders. Prose and other examples may stand between them, and an HTML comment hides setup
from readers.

````markdown
<!--
```text session=shop file=data/prices.txt
3
4
```
-->

Save this as prices.py:

```python session=shop file=prices.py
def total():
    return sum(map(int, open("data/prices.txt")))
```

Import it:

```pycon session=shop
>>> import prices
```

Then add up the prices:

```pycon session=shop
>>> prices.total()
7
```
````

- The first block that isn't a file names the program. A later one names the same or none, as `text`
  does, and begins with an input that isn't a continuation. A reply ends with its block.
- Any fence's `prompt=`, `ask=` and `more=` hold for the whole session, and a block may end at a
  question that the next one answers.
- A session counts as one example, and is updated whole or not at all.
- A file, in any language, is never typed or updated, and braces mean nothing there. Its lines are
  written without their margin and with line feeds, after the reply before it, or before the program
  starts if it comes first.
- Its path is relative to the folder that the session started in, whatever `cd` did. Missing folders
  are made, and an existing file is replaced and keeps its permissions. **With `--folder`, that
  includes your own files, even without `--update`.** The session fails if a file can't be written,
  if a link leads it out of the folder, or if it's one of the manuals being checked.

Steps follow each other faster than a reader's would, and Python's cache misses a change that keeps
a module's size within one second. If a tutorial makes one, set `PYTHONDONTWRITEBYTECODE=1`.

## Picking blocks
`--only LINE` picks the block that has that line, counting both its fences, so the number in a
report's heading will do. It may be repeated, and takes just one manual. Lines are counted from 1,
in the manual as it was before any update. This writes one block's error, and no other's:

    out/stay-true --update --accept-errors --only 13 manual.md

- An example runs if it has a picked block. The others aren't run, reported or counted, even if they
  have mistakes.
- A session runs whole, whichever of its blocks is picked. If one that you didn't pick differs, the
  session fails and none of it is updated. The report shows that block, so you can pick it too.
- If a LINE is in no example's block, nothing runs, and the exit code is 2.

## What an update won't write
- An example that hangs or crashes, even if the crash is that of a command inside the shell. In the
  default shell, that includes one inside `$(…)`, backquotes or parentheses.
- New text that doesn't pass a second run, such as a timestamp. Give that a placeholder. That run
  starts at least a second after the first one ended, so **a slower clock, such as a date alone,
  goes unnoticed.** All the examples share that wait, and a run with nothing to update has none.
- The new reply of a command that failed, such as "command not found", unless you add
  `--accept-errors`. In the default shell, it counts wherever it stands in the input, unless the
  input tests it by `if`, `while`, `until`, `!`, `&&` or `||`. In Python, an exception counts, and
  so does an input that the interpreter refuses.
- The default shell's own prompt, even with `--accept-errors`. After a question that takes one key,
  the shell reads the Enter and prompts twice. If that reply differs from the manual's, the example
  isn't updated. If it still fits, as it may with a gap, the other replies can be.
- Lines that a gap covers, apart from one for each changed line that's replaced.
- Anything, if the manual was edited while its examples ran.

Some crashes and failures leave no sign, so **an update can write their replies.** A crash among
these is still seen if a shell prints a notice such as "Segmentation fault", unless the manual
already shows that line, or it's a short one such as "Killed" after an unfinished line.
- One inside a separate script or `sh -c` that goes on.
- In a shell that `run=` names or that an example starts, one before the input's last command, and
  likewise in the line that `run=` gives. At other prompts, any error but Python's, and in Python
  one that's reported with no place, such as a bare `MemoryError`.
- In a `$(…)` whose own status is thrown away, as by `echo`: one that ends it by `exec` or kills
  that subshell itself, a missing file in `$(<file)`, and a crash in `$( (command) && …)`.
- A background job's last command, unless the shell's notice "Exit" is in the same reply.
- Some of those in subshells and pipelines, once an example sets its own ERR, DEBUG or RETURN trap,
  since the default shell is watched by those.

A hang leaves no sign either if a command waits at text that looks like the next input's prompt, or
at the example's end, like a `prompt=` that it has just been answered at.

A stray prompt can still be written if it's that of a shell that `run=` names or that an example
starts, or if the example replaces both `PS1` and `PROMPT_COMMAND`. With just `PS1` replaced, it's
missed if the rest of a one-key answer runs something that prompts, or is a history expansion that
fails. If an example's prompt takes several lines, all but the last count as a reply.

## How sure it is
**Proved,** each with where its proof stops

For all of these, reading the manual is only tested: which lines are fences, what a fence's words
mean, and which lines are inputs and replies. **It isn't proved that every example is found,** and
one that's missed doesn't affect the exit code. REVIEWS.md has the known bugs.

- **An update changes no byte outside the examples that failed in that run.** The new bytes are all
  between those examples' fences. Without `--update`, no manual is saved.
- **An update judges every example, in all the manuals, before it runs any again or saves
  anything.** So it meets the files that a check would. That it then finds the same differences is
  only tested.
- **A session is updated whole or not at all, and only in its blocks whose replies differ.** Blocks
  with the same session name are one example, so the other rules here hold for the whole session.
  Keeping its blocks in order, and telling which block a reply is in, are only tested.
- **With `--only`, a block that wasn't picked never changes, and an example with no picked block is
  never started.** A LINE picks just the block that has it, counting the fences. If a LINE is
  refused, nothing starts. Which ones are refused is only tested.
- **A file block is never written outside the session's folder,** or over a file that's recognized
  as one of the manuals. If a write fails, the example neither passes nor is updated. Recognizing
  the manuals, following links, and what's written and when, are only tested.
- **The text that's saved passed a second run.** It's exactly what the first run proposed, and an
  example only counts as updated once it's saved. That the saved manual still divides into the same
  blocks is only tested, and so is the second between the runs.
- **A placeholder stands for one text** in an example's inputs, and in all its lines that pass or
  are kept. Each of those lines is what the program printed, once its placeholders and gaps are
  filled in, apart from white space before a last gap. A line that an update rewords is covered by
  the second run. That `{{name}}` is just one word is only tested.
- **A failed command's new reply is only written with `--accept-errors`.** That's proved for a reply
  with a traceback, a reported status other than 0 and 141, or another failure that was noticed. New
  text is only taken from the replies that differ. Getting statuses from the shell, noticing other
  failures, telling whether the input tests them, and putting the new text in place are only tested.
- **No example is updated if a reply that differs was seen to have the default shell's prompt.**
  Seeing that prompt is only tested.
- **An example that hangs or crashes neither passes nor is updated.** That's proved if, in either
  run, a reply took too long or was too large, the program was killed, or a status from 130 to 192
  other than 141 was reported. Noticing those, and any other hang or crash, is only tested. SIGHUP's
  status, 129, is left out, so in a pipeline or a `$(…)` that crash only counts as a failed command.
- **If an example fails in any way, it's reported and the exit code isn't 0.** The reports' words
  and order are only tested, and so is that each example that's found and picked gets its own turn,
  and that a manual that's given twice is recognized. If an update is interrupted, or can't make a
  temporary folder, its outdated examples may go unreported, though the exit code still isn't 0.
- **An example that ends at a question that `ask=` names neither passes nor is updated,** in either
  run. Seeing which prompt a terminal shows is only tested.
- **Each run ends with a call to stop its program and all that it started.** That nothing survives
  the call is only tested.
- **A manual is only saved by a call that refuses if it has changed** since before its examples ran.
  That the call refuses, and saves all or nothing, is only tested here. Another program's edit in
  the instant between its last look and its write can still be lost.

These say what never happens. That a true example passes, and that an outdated one does get its
update, is only tested. The proofs assume Stet's library, and say nothing of what an example's own
programs write, or of a call that panics.

**Checked on every call**
- Before an example passes, a separate check makes sure that each of its lines has a real line of
  its own, in order, and that only gaps cover the other real lines. If not, the checker panics. It's
  proved that no pass skips this check, and the check itself is tested.
- The stretches that an update replaces are in order, and inside the manual.

**Tested**
- Matching, and that an update removes and adds the fewest lines that any values allow, against a
  model that tries everything. That an updated example passes and keeps its gaps, on generated ones.
- That it writes only the lines that are needed, and at most one more for each that it removes,
  against the same model.
- Noticing a crash or a failure, and whether the input tests it, in some 900 shapes of input to bash
  5.2, and in Python 3.11. The notices of 23 signals, from bash and sh.
- That a one-key answer gets no prompt written, in 27 shapes.
- That `pycon` leaves the home folder alone, for 8 endings and several kinds of startup file, and
  that its names, modules, variables and line editor are otherwise those of a plain `python3 -q`.
- That a `run=` line does what it does for `sh`, in 18 shapes.
- Carrying a placeholder into a reworded line, which is a guess that the second run then checks.
- Whole manuals that mix passes, updates, errors, hangs and crashes, in lists and quotations and
  with either line ending, byte for byte.
- The same for sessions with another example among their blocks, and that a session gets the lines
  that one block would. The tutorial above is run too.
- That no text in a comment, a `<pre>` or indented code hides a later example, and that no reply
  that's written there ends its block, on generated manuals. That a forgotten closing fence is
  reported, before five kinds of block.
- That an example gets each variable that bash or the checker knows of, unless NOTES.md lists it.
- `--only` at every line of generated manuals, and with generated picks among whole manuals'
  examples and a session's blocks.
- Files among symbolic links, hard links, pipes and manuals on a real disk, and generated paths
  through links on a simulated one.
- Turning a terminal's output into lines, without the echo and the prompt.
- Kills, power losses, failing disks and two updates at once, on a simulated machine.
- Real bash, sh and Python: hangs, crashes, false prompts, leftover processes, and replies of
  200,000 lines. Only x86-64 was tried.
