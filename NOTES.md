# Notes

## Open questions about the spec
None.

## Rules that must always hold
1. A named placeholder stands for the same text throughout an example, and so in all the blocks of a
   session.
2. Updating changes no byte of a manual outside the failing examples, and checking changes none.
3. An example that hangs or crashes is reported as a failure, and never becomes the new expected
   text.
4. An example passes only if the program's replies are what the manual shows.
5. An updated example passes, and keeps the lines and placeholders that still fit.
6. An update never loses an edit that I made meanwhile, or leaves half a manual.
7. Nothing that an example started is left running.
8. An update adds only the lines that the example needs to pass, and at most one more for each line
   that it removes.
9. A failed command's new reply is written only if I ask for that.
10. An example that ends at a question that I've named is reported as hung, and never becomes the
    new text.
11. An update never writes the default shell's own prompt as part of a reply. The upper lines of a
    prompt that takes several count as a reply.
12. A `pycon` example leaves my Python history as it was, unless its own inputs write to it.
13. A session is one example, so each of these rules holds for the whole of it. It's updated whole
    or not at all, and no byte changes outside its blocks whose replies differ.
14. A file block never writes outside its session's folder, or over a manual that's being checked.
15. With `--only`, a block that I didn't pick never changes.
16. With `--only`, an example that has no picked block is never started.
17. Text inside a comment, a `<pre>` or indented code never hides an example that comes after it.
18. An update never rewrites an example that a check from the same folder would pass.
19. My environment variables reach an example unchanged, unless they're listed below.

## Other rules
- Markdown's fenced blocks mark the examples, whatever the file's name.
- A crash is a program or a shell command that dies of a signal. One that exits with an error can
  pass, since that may be just what a manual wants to show.
- The smallest update is the one that keeps the most of the author's lines, and then adds the
  fewest. So a line that still fits is kept, even if many new lines are needed to reach it.
- A gap beside an unordered group doesn't cover lines on the group's far side, or among its own.
- White space at the end of a line, blank lines at the end of a reply, colors and titles don't
  count. So a blank line before a reply's last gap needs a real line after it. A redrawn line counts
  in its last state.
- If the terminal doesn't echo, a reply's first line is taken for the echo if it's blank, or if the
  terminal is raw and the line looks like an editor's copy of the input.
- What a program prints before its first prompt only counts if the example shows some of it.
- A `more=` prompt only marks an input straight after another input. An example that ends at one has
  hung, and one whose program shows another prompt than the manual's fails and isn't updated. In
  the default shell, `(venv) $ ` is another prompt than `$ `. Elsewhere only a prompt's end is seen.
- An example has also hung if its last input leads to a new prompt, such as a question. It may end
  at a shell's own prompt, or at one where it has typed to a program that's still running. To end at
  another, show that prompt on a last line, which types Enter.
- A question is known by its text alone, so with `ask="$ "` an example can't end at the shell's own
  prompt. If a line ends with several prompts or questions, the longest is the one that's showing.
- The refusal that says "the shell prompted twice" is given for either run, and also if the default
  shell prompted once and then exited or went on, or if a command printed its prompt by `${PS1@P}`.
- An example that has prompts and no input is a mistake. So is an input with a gap, a control
  character or a placeholder that no earlier reply shows. The manual's other examples still run.
- Fences count inside lists, quotations and HTML comments, at any indentation. Unknown words in a
  fence are ignored.
- A block ends with the list item, quotation, comment, `<pre>` or indented code that it opens in,
  and an example that ends so is a mistake. A closing fence that's indented less than its list item
  still closes it, but not one that's outside its comment, `<pre>` or indented code.
- A comment or a `<pre>` only opens on a line that starts with a tag or ends another, and not after
  a backquote. As in Markdown, it ends with the first line that has `-->` or `</pre>`, even an
  example's, or with its list item or quotation. Inside one, an update writes `--{{""}}>` or
  `</pre{{""}}>`.
- Indented code is four columns in from its list item or quotation, even straight after a paragraph.
  There's none inside a comment, a `<pre>` or other indented code.
- An update saves a new file under the manual's name, so another hard link keeps the old text.
- The terminal has 80 columns and 24 rows. The default shell reads no startup files, not even one
  that `$ENV` names, and saves no history.
- In `pycon`, a history that `$PYTHONSTARTUP` keeps under another name is left alone too. If that
  file is missing or fails, the traceback before the first prompt has frames of the checker's own.
- A shell's status from 130 to 192, other than SIGPIPE's 141, is a crash. So is a shell's notice
  such as "Segmentation fault". In the default shell, that holds inside `$(…)`, backquotes,
  parentheses and functions too, even if the input tests the command.
- A manual may show a notice, as in a log. A reply can then have as many lines with those words as
  the manual has, and an update can change them, but not to a line that's laid out as a shell's.
- Every signal's notice counts, and so does "terminated by signal" from find, xargs or time, apart
  from SIGPIPE and a background job's "Terminated", which is what `kill %1` gives. A bare "Killed"
  or "Aborted" after an unfinished line doesn't count, or "OOMKilled" would.
- Python's errors aren't watched by a hook, since that would show in the session.
- The default shell is watched by traps, which leave `$?`, `$_` and `$PIPESTATUS` alone. They show
  in `trap`, `set` and `$-`, and after `set -v`, and their names begin with `_st`.
- A failed command is one with any other status but 0 and 141, a background job that a shell
  reports with "Exit", a Python traceback, or bash's or Python's report of an input that it refuses.
  Other prompts give no status, so their error messages are ordinary replies.
- In the default shell, a failed command counts wherever it stands in the input, unless the input
  tests it, or something that it's in, by `if`, `while`, `until`, `!`, `&&` or `||`. Tested or not,
  the statuses that an input ends with count, and so does a top-level pipeline that has a broken
  pipe.
- A shell command's reply goes on through the questions that it asks, and the prompts of a program
  that it starts, until the shell's next prompt. If it fails, that counts against all of that reply.
- A function, a subshell or a pipeline that ends with a failed status has itself failed. A test
  doesn't cover a `$(…)` in a redirection, in `((…))` or after `for` or `case`.
- Bash doesn't say whether a pipeline's earlier commands are tested, or those inside a `!`, so
  that's read from the input. If it has the same command both tested and not, the failure counts.
- A reply of over 16 MiB (`--max-output`) counts as a hang. An input of over 4,095 bytes is a
  failure, unless the program has a line editor, since the terminal would cut it short.
- If the kernel can't say that a program is reading its terminal, as with an event loop, a prompt
  counts after 50 ms of silence with none of its threads running.
- A placeholder's value is settled when it's first typed, by the replies so far. If its line has
  changed, the value is guessed from the new line, but never once a failed command's reply differs.
- A changed line beside a gap is replaced by the real line that's most like it. If that would break
  rule 8, a nearer line is taken. In a group or between two gaps, one that's like none is just
  removed.
- A placeholder beside a gap takes all of its word.
- A new line gets a placeholder wherever it has that placeholder's value, if that's 4 bytes or more.
- After 1,000 tries at values for placeholders that conflict, an update is the smallest found so
  far. An example fails, and isn't updated, if aligning it takes 10 s, or its longest time limit if
  that's longer.
- A manual's failures are reported in order, then its updates, and then the next manual's. So in an
  update, the reports after the first outdated example wait for the second runs. If it's
  interrupted, the failures so far are still reported.
- If a manual is given twice, its examples run for each mention, but it's only saved once. Those
  that were updated for the first mention count as passed for the second, unless it proposes other
  text, which isn't saved.
- A session is run and reported in its first block's turn, and counts once. Each block with changes
  gets its own heading, and a refusal gives the same reason in each, even for a second run's hang.
  Trouble before the first input is reported at the fence that first names the program.
- A session's first block may show just a greeting only if `run=` names the program.
- One mistake fails a whole session before it runs, and those in fences are found first. A blank
  `session=` fails alone. A later block that's empty doesn't begin with an input. A placeholder
  that's spelled in two ways is reported at the block that first has the second.
- Two fences name the same program if their `run=` is the same text, or they have none and their
  languages start the same one. So a plain `console` can't follow `console run=sh`, though `text`
  can. A file's language and `run=` name no program.
- A file's path can't be blank or absolute, or have a `..` part. One that ends with `/` or names a
  folder or a pipe can't be written. A link is followed if it ends inside the folder, even at a
  missing file, unless it gets there through another folder's links.
- A file is replaced by a new one, so another hard link keeps the old text. It loses a set-user-ID
  bit, as it would if an ordinary user wrote to it.
- A hard link to a manual counts as that manual. If it can't be told whether a file is one of the
  manuals, it isn't written.
- Files after a session's last input are written too. With `--folder`, files stay after the run,
  even a check's.
- Picking any block of a session, even a file, runs and reports all of it. Which blocks differ
  doesn't depend on the picks, even where two disagree about a placeholder.
- A session isn't updated if a block that wasn't picked differs, even if no picked one does. That
  refusal comes after those for a stray prompt and a failed command, and there's no second run.
- A block with a mistake can be picked, and the mistake is then reported. One that's never closed
  has the lines up to the end of what it opens in, counting a line with `-->` or `</pre>`.
- A LINE that doesn't fit in 63 bits is a wrong option, "out of range".

## Variables that are changed
- The checker sets `MANUAL_DIR`, `PS1` and `PS2`. `TERM` is dumb, `PAGER` and `GIT_PAGER` are cat,
  and `HISTFILE` is empty.
- It unsets `COLUMNS`, `LINES`, `PS0` and `PROMPT_COMMAND`. Names like `STET_*` aren't passed on,
  and those like `_st*` are the checker's own.
- Each program is started by sh, which sets `PWD`, `OLDPWD`, `IFS`, `OPTIND`, `PPID` and `_`. It may
  drop a name that a shell can't have, such as a.b or that of an exported bash function.
- The default shell unsets `POSIXLY_CORRECT`, since bash can't have that outside its POSIX mode.
  Like any bash, it sets `BASH`, `BASHOPTS`, `BASHPID`, `BASH_ARGV0`, `BASH_COMMAND`,
  `BASH_SUBSHELL`, `BASH_VERSINFO`, `BASH_VERSION`, `COMP_WORDBREAKS`, `EPOCHREALTIME`,
  `EPOCHSECONDS`, `HISTCMD`, `LINENO`, `OPTERR`, `PS4`, `RANDOM`, `SHELLOPTS`, `SHLVL` and
  `SRANDOM`.
- Python sets `LC_CTYPE` if the locale is C.
