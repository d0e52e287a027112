# Notes

## Open questions about the spec
None.

## Rules that must always hold
1. An example passes only if the program's replies are what the manual shows. A named placeholder
   stands for the same text throughout it.
2. A check changes no byte of a manual. An update changes only the blocks whose replies differ, in
   examples that a check from the same folder would fail. With `--only`, it changes only the blocks
   that I picked.
3. An example that hangs, crashes or ends at a question that I've named is reported as a failure,
   and never becomes the new expected text.
4. An updated example passes, and keeps the lines and placeholders that still fit. It gains only the
   lines that it needs to pass, and at most one more for each line that it loses.
5. An update writes a failed command's new reply only if I ask for that, and never writes the
   default shell's own prompt as part of a reply.
6. A session is one example, so each of these rules holds for the whole of it, and it's updated
   whole or not at all.
7. An update never loses an edit that I made meanwhile, or leaves half a manual.
8. With `--only`, an example that has no picked block is never started.
9. Nothing that an example started is left running.
10. A file block never writes outside its session's folder, or over a manual that's being checked.
11. Text inside a comment, a `<pre>` or indented code never hides an example that comes after it.
12. My environment variables reach an example unchanged, unless they're listed below.
13. A `pycon` example leaves my Python history as it was, unless its own inputs write to it.

## Other rules
### Reading a manual
- Fences count at any indentation, whatever the file's name. Their unknown words are ignored.
- A block ends with the list item, quotation, comment, `<pre>` or indented code that it opens in. A
  closing fence that's indented less than its list item still closes it, but not one that's outside
  its comment, `<pre>` or indented code.
- A comment or a `<pre>` only opens on a line that starts with a tag or ends another, and not after
  a backquote. It ends with the first line that has `-->` or `</pre>`, even an example's, or with
  its list item or quotation. Inside one, an update writes `--{{""}}>` or `</pre{{""}}>`.
- Indented code is four columns in from its list item or quotation, even straight after a paragraph.
  There's none inside a comment, a `<pre>` or other indented code.
- A `more=` prompt only marks an input straight after another input.
- An example that has prompts and no input is a mistake. So is an input with a gap, a control
  character or a placeholder that no earlier reply shows. A mistake fails just its own example,
  before it runs, and those in fences are found first.

### Running an example
- The terminal has 80 columns and 24 rows. The default shell reads no startup files, not even one
  that `$ENV` names, and saves no history.
- The default shell is watched by traps, which leave `$?`, `$_` and `$PIPESTATUS` alone. They show
  in `trap`, `set` and `$-`, and after `set -v`, and their names begin with `_st`.
- In `pycon`, readline's functions for history files only work for the example's own inputs, so a
  history that `$PYTHONSTARTUP` keeps under another name is left alone too, and the example sees
  none that `sitecustomize` read. If the startup file is missing or fails, the traceback before the
  first prompt has frames of the checker's own.
- If the kernel can't say that a program is reading its terminal, as with an event loop, a prompt
  counts after 50 ms of silence with none of its threads running.
- A prompt or a question is known by its text alone, so with `ask="$ "` an example can't end at the
  shell's own prompt. If a line ends with several, the longest is the one that's showing.
- An example fails, and isn't updated, if its program shows another prompt than the manual's. In the
  default shell, `(venv) $ ` is another prompt than `$ `. Elsewhere only a prompt's end is seen.
- An example may end at a shell's own prompt, or at one where it has typed to a program that's still
  running. If it ends at a `more=` prompt or at a new one, it has hung. To end at a new one, show it
  on a last line, which types Enter.
- An input of over 4,095 bytes is a failure, unless the program has a line editor, since the
  terminal would cut it short.
- A placeholder's value is settled when it's first typed, by the replies so far. It's never guessed
  once a failed command's reply differs.

### Crashes and failed commands
- A crash is a program or a shell command that dies of a signal, even if the input tests it. Its
  signs are a shell's status from 130 to 192, any signal's notice, and "terminated by signal" from
  find, xargs or time. In the default shell, a status counts inside `$(…)`, backquotes, parentheses
  and functions too. SIGPIPE (141) is no crash, and nor is a background job's notice "Terminated",
  which is what `kill %1` gives.
- A manual may show a notice, as in a log. A reply can then have as many lines with those words as
  the manual has, and an update can change them, but not to a line that's laid out as a shell's.
- A failed command is one with any other status but 0 and 141, a background job that a shell reports
  with "Exit", a Python traceback, or bash's or Python's report of an input that it refuses. An
  example that shows the error can pass.
- A function, a subshell or a pipeline that ends with a failed status has itself failed, and a test
  of one covers all that's in it. But no test covers the statuses that an input ends with, a
  top-level pipeline that has a broken pipe, or a `$(…)` in a redirection, in `((…))` or after `for`
  or `case`. If an input has a pipeline's earlier command, or one inside a `!`, both tested and not,
  its failure counts.
- A shell command's reply goes on through the questions that it asks, and the prompts of a program
  that it starts, until the shell's next prompt. If it fails, that counts against all of that reply.

### Comparing and updating
- White space at the end of a line, blank lines at the end of a reply, colors and titles don't
  count. So a blank line before a reply's last gap needs a real line after it. A line that's redrawn
  in place counts in its last state.
- If the terminal doesn't echo, a reply's first line is taken for the echo if it's blank, or if the
  terminal is raw and the line looks like an editor's copy of the input.
- What a program prints before its first prompt only counts if the example shows some of it.
- A gap beside a group doesn't cover lines on the group's far side, or among its own. A placeholder
  beside a gap takes all of its word.
- The smallest update is the one that keeps the most of the author's lines, and then adds the
  fewest. So a line that still fits is kept, even if many new lines are needed to reach it.
- A changed line beside a gap is replaced by the real line that's most like it. If that would break
  rule 4, a nearer line is taken. In a group or between two gaps, one that's like none is just
  removed. No other line that a gap covers is written.
- A new line gets a placeholder wherever it has that placeholder's value, if that's 4 bytes or more.
- After 1,000 tries at values for placeholders that conflict, an update is the smallest found so
  far. An example fails, and isn't updated, if aligning it takes 10 s, or its longest time limit if
  that's longer.
- The refusal that says "the shell prompted twice" is given for either run, and also if the default
  shell prompted once and then exited or went on, or if a command printed its prompt by `${PS1@P}`.
- All the examples share the second between their runs. With nothing to update, there's no wait.
- A manual or a file block is saved as a new file under its name, so another hard link keeps the old
  text.
- If a manual is given twice, its examples run for each mention, but it's only saved once. Those
  that were updated for the first mention count as passed for the second, unless it proposes other
  text, which isn't saved.
- A manual's failures are reported in order, then its updates, and then the next manual's. So in an
  update, the reports after the first outdated example wait for the second runs. If it's
  interrupted, the failures so far are still reported.

### Sessions and their files
- A session is run and reported in its first block's turn, and counts once. Each block with changes
  gets its own heading, and a refusal gives the same reason in each, even for a second run's hang.
  Trouble before the first input is reported at the fence that first names the program, and a
  placeholder that's spelled in two ways at the block that first has the second.
- A session's first block may show just a greeting only if `run=` names the program. A later block
  can't be empty, or begin with a continuation. A block with a blank `session=` fails alone.
- Two fences name the same program if their `run=` is the same text, or they have none and their
  languages start the same one. So a plain `console` can't follow `console run=sh`, though `text`
  can. A file's language and `run=` name no program.
- A file's lines are written without their margin, and with line feeds. Missing folders are made. A
  file that's replaced keeps its permissions, apart from a set-user-ID bit.
- A file's path can't be blank or absolute, or have a `..` part. One that ends with `/` or names a
  folder or a pipe can't be written. A link is followed if it ends inside the folder, even at a
  missing file, unless it gets there through another folder's links.
- A hard link to a manual counts as that manual. If it can't be told whether a file is one of the
  manuals, it isn't written.
- Files after a session's last input are written too. With `--folder`, files stay after the run,
  even a check's.

### Picking blocks
- Lines are counted from 1, in the manual as it was before any update. A LINE that doesn't fit in 63
  bits is a wrong option, "out of range".
- A file block can be picked, and so can a block with a mistake. One that's never closed has the
  lines up to the end of what it opens in, counting a line with `-->` or `</pre>`.
- Which of a session's blocks differ doesn't depend on the picks. The refusal for one that wasn't
  picked comes after those for a stray prompt and a failed command, and there's no second run.

## Variables that are changed
- The checker sets `MANUAL_DIR`, `PS1` and `PS2`. `TERM` is dumb, `PAGER` and `GIT_PAGER` are cat,
  and `HISTFILE` is empty.
- It unsets `COLUMNS`, `LINES`, `PS0` and `PROMPT_COMMAND`. Names like `STET_*` aren't passed on,
  and those like `_st*` are the checker's own.
- Each program is started by sh, which sets `PWD`, `OLDPWD`, `IFS`, `OPTIND`, `PPID` and `_`. It may
  drop a name that a shell can't have, such as a.b or that of an exported bash function.
- The default shell unsets `POSIXLY_CORRECT`, since bash can't have that outside its POSIX mode.
  Like any bash, it sets `BASH`, `BASHOPTS`, `BASHPID`, `BASH_ARGV0`, `BASH_COMMAND`,
  `BASH_SUBSHELL`, `BASH_VERSINFO`, `BASH_VERSION`, `COMP_WORDBREAKS`, `EPOCHREALTIME`,
  `EPOCHSECONDS`, `HISTCMD`, `LINENO`, `OPTERR`, `PS4`, `RANDOM`, `SHELLOPTS`, `SHLVL` and
  `SRANDOM`.
- Python sets `LC_CTYPE` if the locale is C.
