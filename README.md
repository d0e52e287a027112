# stay-true

Manuals go stale when the tools that they describe change. stay-true finds the examples in a
Markdown manual, types their inputs into real programs on pseudo-terminals, and compares the real
replies with the printed ones. It shows the smallest change that makes an outdated example true
again, and can write that change for you.

**Examples run with your rights, and there's no sandbox,** so only check manuals that you trust.
An update can also be wrong in the ways that [Limits](#limits) lists, so read what it changed.

## Checking and updating a manual
The program is for Linux. It needs `sh`, and `bash`, which is the *default shell* for examples.
Build it and put it on your path:

    stet release -o out/stay-true
    export PATH="$PWD/out:$PATH"

Save this as manual.md. Its last reply is out of date.

````markdown session=readme file=manual.md
```console
$ printf 'pear\napple\nplum\n' > fruit
$ wc -l fruit
2 fruit
```
````

A check shows what's wrong, and leaves the manual alone. An update writes the change, and then the
manual passes.

```console session=readme
$ stay-true manual.md
manual.md:1: outdated
     2   $ printf 'pear\napple\nplum\n' > fruit
     3   $ wc -l fruit
     4 - 2 fruit
       + 3 fruit
1 example: 0 passed, 1 failed
$ stay-true --update manual.md
manual.md:1: updated
     2   $ printf 'pear\napple\nplum\n' > fruit
     3   $ wc -l fruit
     4 - 2 fruit
       + 3 fruit
1 example: 0 passed, 1 updated, 0 failed
$ stay-true manual.md
1 example: 1 passed, 0 failed
```

You can give several manuals at once. The exit code is 0 if every example passed or was updated, 1
if any failed, and 2 for a wrong option or a manual that can't be read or saved.

| Option | What it does |
|-|-|
| `--update` | Rewrites the outdated examples |
| `--accept-errors` | Lets an update write the reply of a command that failed |
| `--only LINE` | Checks or updates just the block that has this line |
| `--folder DIR` | Runs all the examples in this folder, and not each in a new, empty one |
| `--timeout TIME` | Sets how long a reply may take before it counts as a hang (10s) |
| `--max-output MIB` | Sets how large a reply may be before it counts as a hang (16 MiB) |

An update first runs every example of every manual once, just as a check does. Then it runs each
outdated one again with its new text, at least a second after its first run ended, and saves those
that pass. It reports an example as failed, and leaves it alone, in these cases:

- **The example hangs or crashes.** That includes the crash of a command inside the shell.
- **The second run gives other replies,** as it does for a timestamp. Mark what varies, as below.
- **A reply has changed and its command failed,** unless you add `--accept-errors`. In the default
  shell, a failed command counts wherever it stands in the input, unless the input tests it by `if`,
  `while`, `until`, `!`, `&&` or `||`. In Python, an exception or a syntax error counts.
- **A reply has changed and has the default shell's prompt in it,** even with `--accept-errors`.
- **The manual was edited while its examples ran.** Then nothing in it is saved.

## Writing examples
A fenced block is an example if its language is `console` or `shell-session`, which start the default
shell, or `pycon`, which starts Python. So is any block whose fence has `run=` or `session=`. A line
that starts with a prompt is an *input*, which is typed. The lines up to the next input are its
*reply*.

Each example gets a new process. `$MANUAL_DIR` is the manual's folder, and your other variables are
passed on, apart from those that NOTES.md lists. The Python that `pycon` starts runs your
`$PYTHONSTARTUP`, but doesn't read or write your history.

Markers stand for the parts of a reply that vary, and an update keeps those that still fit. This
example always passes:

````markdown
```console
$ job=$(mktemp -u XXXX); touch $job a b; echo "Started job $job"
Started job {{id}}
$ rm -v {{id}}
removed '{{id}}'
$ ls | shuf
{{unordered}}
a
b
{{end}}
```
````

| Marker | What it stands for |
|-|-|
| `{{name}}` | A *placeholder*: one word, the same throughout the example. A later input types it |
| `{{name...}}` | A placeholder that may have spaces |
| `{{...}}` | A *gap*: any text within a line, or on a line of its own, any number of lines |
| `{{unordered}}` … `{{end}}` | A *group*: the lines between these two, in any order |
| `{{"text"}}` | Just that text, as in `{{"{{"}}`, `{{"$"}} not an input` or `{{"\xff"}}` |

Settings go after the fence's language. You can repeat `prompt=`, `ask=` and `more=`.

| Setting | What it means |
|-|-|
| `run="sqlite3 -box"` | The program to start, as a line for `sh` |
| `prompt="sqlite> "` | One of the program's prompts |
| `ask="Port? "` | A *question*: a prompt at which the example can't end |
| `more="   ...> "` | A prompt that continues an unfinished input |
| `timeout=30s` | How long each of this block's replies may take, in place of `--timeout` |
| `session=NAME` | This block and the manual's others of that name are one example |
| `file=PATH` | In a session, this block is a file to write |
| `skip` | This block isn't run |

Use `ask=` for each question that a program asks. An example that ends while its program waits at
one has hung, however often it was answered before, and even if `prompt=` gives the same text.

An example may be in a list item, a quotation, an HTML comment, a `<pre>` or indented code, but has
to be closed there. A line with `-->` ends a comment, so inside one, write that as `--{{""}}>`.

If a line in an example starts with the example's own fence, as `` ```sh `` does, the closing fence
was probably forgotten. The example is reported as never closed, and isn't run or changed. To show
such a line on purpose, use a longer fence, or in a reply put `{{""}}` before it, as an update does.

## Sessions
A *session* spreads one example over several blocks, as a tutorial needs. Blocks with the same
`session=` share one process, one folder and one set of placeholders. Prose and other examples may
stand between them, and an HTML comment hides setup from readers.

````markdown
<!--
```text session=shop file=data/prices.txt
3
4
```
-->

Save this as prices.py:

```python session=shop file=prices.py
def total():
    return sum(map(int, open("data/prices.txt")))
```

Import it:

```pycon session=shop
>>> import prices
```

Then add up the prices:

```pycon session=shop
>>> prices.total()
7
```
````

- The first block that isn't a file names the program. A later block names the same program or none,
  as `text` does, and begins with a new input. A reply ends with its block.
- Any fence's `prompt=`, `ask=` and `more=` hold for the whole session, and a block may end at a
  question that the next one answers.
- A file block is never typed or updated, and markers mean nothing in it. It's written when the
  reply before it has ended, or before the program starts if it comes first.
- A file's path is relative to the folder that the session started in, whatever `cd` did. The
  session fails if the file can't be written, if a link leads it out of the folder, or if it's one
  of the manuals being checked.

## Picking blocks
`--only LINE` picks the block that has that line, counting both its fences, so the number in a
report's heading will do. You can repeat it, but can give just one manual. This writes the error in
the block at line 13, and no other block's:

    stay-true --update --accept-errors --only 13 manual.md

- An example runs if it has a picked block. The others aren't run, reported or counted, even if they
  have mistakes.
- A session runs whole, whichever of its blocks is picked. If one that you didn't pick differs, the
  session fails and none of it is updated. The report shows that block, so you can pick it too.
- If a LINE is in no example's block, nothing runs, and the exit code is 2.

## Limits
These are the known limits and bugs, worst first.

### An update can write something false
The manual can be misread.
- If you forget an example's closing fence and the next block opens with a bare fence, the prose
  between them is deleted as an outdated reply. So it is if a later bare fence closes the example,
  and the blocks between have shorter fences or the other kind.
- An example with a forgotten closing fence can swallow a session's block. The session runs without
  that block, so an update can spoil its true replies.
- A command that isn't read as an input is deleted with its reply. That happens to `# command`, and
  to a `$` line that's indented further than its fence, or by spaces where the fence has a tab.

A crash or a failed command can go unnoticed, and then its reply is written. Such a crash is still
caught if a shell prints a notice such as "Segmentation fault".
- A notice is missed if the manual already shows that line, or if it's a short one such as "Killed"
  after an unfinished line.
- A crash or a failure inside a separate script or `sh -c` is missed if the script goes on.
- A command that dies of SIGHUP in a pipeline or a `$(…)` only counts as failed, so
  `--accept-errors` writes its reply.
- A shell that `run=` names or an example starts only shows the status of an input's last command,
  and so does the line that `run=` gives.
- At any prompt but a shell's or Python's, an error is an ordinary reply. In Python, a child's crash
  is missed, and so is an error that's reported with no place, such as a bare `MemoryError`.
- If the status of a `$(…)` is thrown away, as by `echo`, these are missed inside it: a command that
  `exec` runs or that kills the subshell, a missing file in `$(<file)`, and a crash in
  `$( (command) && …)`.
- A background job's last command is missed, unless the shell's notice "Exit" is in the same reply.
- Once an example sets its own ERR, DEBUG or RETURN trap, some commands in subshells and pipelines
  are missed, since those traps are how the default shell is watched.
- A tested command doesn't count as failed, so `nosuchtool && echo ok; echo end` gets its error
  written.
- If a gap covers a failed command's message, the later replies that the failure spoils are written.

A hang or a prompt can be taken for a reply.
- A question that's asked again looks like an ordinary prompt if only `prompt=` names it, so the
  program's complaint about the answer is written. A command that waits at text that looks like the
  next input's prompt is missed too.
- After a question that takes one key, the shell prompts twice. The extra prompt is written if the
  shell isn't the default one, or if the example replaces both `PS1` and `PROMPT_COMMAND`. With just
  `PS1` replaced, it's written if the rest of the answer prompts or is a failed history expansion.
- If a prompt takes several lines, all but the last count as a reply.
- With `set show-mode-in-prompt on` in `~/.inputrc`, the mode's mark is added to `pycon` replies.

A run can differ from what a reader would see.
- A clock that's slower than seconds, such as a date alone, passes the second run and is written.
- A tab in a `pycon` input is lost, so the answer to another input is written.
- A line that's redrawn by moving the cursor up, or by restoring it, counts in every state. Wide
  characters are redrawn wrongly too.
- A program's last line is lost if it ends with a carriage return, and so is a reply's blank first
  line after `stty -echo`.
- The default shell's traps can add lines to a reply, if an example traps `err` in lower case or
  defines a function named `read`.
- Python's cache misses a change that keeps a module's size within one second, as a session's steps
  can make. Set `PYTHONDONTWRITEBYTECODE=1` for that.

### A command can run, or a file can change, by surprise
All but the last of these happen even in a check.
- If the line that shows a placeholder has changed, its value is guessed and typed. When
  `Created file {{f}}` becomes `Could not create file keep`, a later `rm {{f}}` removes `keep`.
- Inputs are still typed after a command has failed, so `rm *.txt` runs after a failed `cd build`.
- A block with `skip=true` runs, since only a bare `skip` counts. So does an example that's merely
  being shown as indented code.
- With `--folder`, a file block replaces your own file of that name.
- `file=~/.toolrc` makes a folder named `~`, which stays there with `--folder`.
- A Python that `run=` names or a shell starts keeps its history as usual. In `pycon`, a startup
  file can still open the history without readline, and `sitecustomize` can still read it.
- If another program edits a manual in the instant before it's saved, that edit can be lost.

### An example can be missed, and the exit code can still be 0
- A forgotten closing fence on a block that isn't an example hides the next example.
- A block isn't found if it opens after a list marker and a tab.
- `Console`, `console{1}` and `{.console}` don't mark examples, and a manual in UTF-16 has none.
  There's no warning.

### A true example can fail, or an outdated one can be refused its update
- A program needs a prompt, since a reply ends when one is showing and the program waits for input.
  Each input ends with Enter, so full-screen programs and one-key questions aren't supported.
- A background job or a Python thread that prints just after the prompt is reported as a hang.
- `kill %1; wait %1` is reported as a crash, even with `|| true`. A bare `wait` isn't.
- The default shell's traps make its own loops about 20 times slower, so a long one can time out.
  Use `run="bash --norc"` for that.
- A reply can't pass if its last line is just a no-break space, U+3000 or U+FEFF.
- Nothing in `--folder` is put back before the second run. So an example that runs `mkdir x`, or
  reads what a later one changes, can't be updated there. It's told to "mark what varies".
- With about ten placeholders in each of two groups, the replies can't be aligned in time, and the
  runtime prints its stack on standard error.

## What's proved, and what's only tested
`stet prove --thorough` checks the proofs, and `stet test --thorough --scripts` runs the tests.

### Proved
Each of these rules is proved for the examples as they were read. Reading the manual is only tested:
which lines are fences, what a fence's words mean, and which lines are inputs and replies. So **it
isn't proved that every example is found.** The proofs also assume Stet's library, and say nothing
of what an example's own programs write, or of a run in which the checker itself panics.

- **An update changes no byte outside the examples that failed in that run.** The new bytes are all
  between those examples' fences. Without `--update`, no manual is saved.
- **An update runs every example, in all the manuals, before it runs any again or saves anything.**
  That it then finds the same differences as a check is only tested.
- **The text that's saved passed a second run.** It's exactly what the first run proposed, and an
  example only counts as updated once it's saved. That the saved manual still divides into the same
  blocks is only tested, and so is the second between the runs.
- **An example that hangs or crashes neither passes nor is updated.** That's proved if, in either
  run, a reply took too long or was too large, the program was killed, or a shell reported a status
  from 130 to 192 other than 141, which is a broken pipe's. Noticing those, and any other hang or
  crash, is only tested.
- **An example that ends at a question that `ask=` names neither passes nor is updated.** Seeing
  which prompt a terminal shows is only tested.
- **A failed command's new reply is only written with `--accept-errors`.** That's proved for a reply
  with a traceback, a reported status other than 0 and 141, or another failure that was noticed. New
  text is only taken from the replies that differ. Getting statuses from the shell, noticing other
  failures, telling whether the input tests them, and putting the new text in place are only tested.
- **No example is updated if a changed reply was seen to have the default shell's prompt.** Seeing
  that prompt is only tested.
- **A placeholder stands for one text** in an example's inputs, and in all its lines that pass or
  are kept. Each of those lines is what the program printed, once its placeholders and gaps are
  filled in, apart from white space before a last gap. A line that an update rewords is covered by
  the second run. That `{{name}}` is just one word is only tested.
- **A session is updated whole or not at all, and only in its blocks whose replies differ.** Blocks
  with the same session name are one example, so the other rules here hold for the whole session.
  Keeping its blocks in order, and telling which block a reply is in, are only tested.
- **With `--only`, a block that wasn't picked never changes, and an example with no picked block is
  never started.** A LINE picks just the block that has it. If a LINE is refused, nothing starts.
  Which ones are refused is only tested.
- **A file block is never written outside the session's folder,** or over a file that's recognized
  as one of the manuals. If a write fails, the example neither passes nor is updated. Recognizing
  the manuals, following links, and what's written and when, are only tested.
- **If an example fails in any way, it's reported and the exit code isn't 0.** If an update is
  interrupted, or can't make a temporary folder, its outdated examples may go unreported, but the
  exit code still isn't 0. The reports' words and order are only tested. So are giving each picked
  example its own turn, and recognizing a manual that's given twice.
- **At the end of each run, the checker asks for its program to be stopped,** with all that it
  started. That nothing survives is only tested.
- **A manual is only saved by a library call that refuses if it has changed** since before its
  examples ran. That the call refuses, and saves all or nothing, is only tested here.

### Checked each time that the program runs
If one of these checks fails, the checker panics.
- Before an example passes, each of its lines has to have a real line of its own, in order, and only
  gaps may cover the other real lines. It's proved that no pass skips this check, and the check
  itself is tested.
- The stretches that an update replaces have to be in order, and inside the manual.

### Only tested
The proofs say what never happens. That a true example passes, and that an outdated one does get its
update, is only tested. The tests ran on x86-64, with bash 5.2 and Python 3.11.

- Matching is compared with a slow model that tries everything, and so is the size of an update.
  Generated examples have to pass once they're updated, and to keep their gaps. Carrying a
  placeholder into a reworded line is a guess, which the second run checks.
- Generated manuals mix passes, updates, errors, hangs, crashes, sessions and `--only`, and are
  compared byte for byte. Others put examples in and after lists, quotations, comments, `<pre>`s and
  indented code, or forget a closing fence.
- Real shells and Python are tried with some 900 shapes of input that crash or fail, the notices of
  23 signals, one-key answers, false prompts, `run=` lines and replies of 200,000 lines.
- Real runs have to pass on the user's variables, leave Python's history alone and leave no process
  behind. File blocks are tried among links, pipes and manuals.
- A simulated machine tries kills, power losses, failing disks and two updates at once.
- The examples on this page are run too.

## Finding your way in the code
Start at src/main.stet, and then manual.stet, which checks and updates one manual. NOTES.md has the
finer rules. A module's tests are beside it, and the scripts in test/ run the built program.

| Job | Main modules in src/ |
|-|-|
| Reading a manual | blocks, nesting, fences, sessions, picks, example |
| Running an example | runs, programs, terminal, workspace |
| Reading what it printed | screen, response, shell_reports, crashes, failures, transcript |
| Comparing the replies | verdict, fit, align, pattern, passing |
| Writing the new text | revise, layout, reword, splice |
| Reporting | report, reporter |
