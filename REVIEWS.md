# Reviews

## 2027-01-06, at edc457d
I ran the built program on about 100 small manuals. They tried `--only` at fences, in prose and in
sessions, and with odd LINEs; lists, quotations, HTML and a manual inside a manual; `--folder`;
crashes, failures and questions in bash and Python; redrawn output; placeholders in unordered
groups; and 2,000 inputs or placeholders. I also tried a linked manual, one given twice, an edit
during a run, an interrupted update and two updates at once. I found five bugs, none in `--only`.

### Bugs, worst first
**1. A commented-out code block hides the next example, and an update can then spoil a true one.**

````markdown
<!-- ```sh
old command
``` -->

```console
$ echo a
wrong
```
````

- Right: `stay-true m.md` says that line 5 is outdated, and exits with 1. The comment ends on line
  3, so a reader sees an ordinary `console` block.
- Seen: "0 examples: 0 passed, 0 failed", and exit code 0. `--only 5` says "no example at this
  line". A `<pre>` with a compiler's `~~~^~~~~` on a line hides all the later examples likewise.
- With two `console session=s` blocks after that comment, `$ name=Ada`, and then
  `$ echo "Hello $name"` with the reply `Hello Ada`, the session is true and must not change.
  `--update` rewrote the reply to `Hello`, and exited with 0.

**2. `--update --folder` rewrites an example that passes, with text that's false.**

````markdown
```console
$ echo milk >> list; echo Added.
Saved.
```

```console
$ cat list
milk
```
````

- Right: with w empty, `--update --folder w m.md` changes just `Saved.`. A check with an empty w
  says that the second example passes, and SPEC.md lets an update change only the failing ones.
- Seen: "2 updated", exit code 0, and the second reply now has `milk` twice. A check of the updated
  manual with an empty w fails at line 6.

**3. A tab in a `pycon` input is lost, and an update writes the answer to another input.**
The input is `>>> 'a<TAB>b'.split()`, with a real tab, and the reply is `['a', 'b']`.

- Right: it passes, since that's the value of the line that the manual shows. Failing it as an input
  that can't be typed would do too.
- Seen: `--update` changed the reply to `['ab']`, and exited with 0. A person who pressed Tab there
  would lose it too, but would see that on the screen, while the manual still shows the tab.

**4. A line that's redrawn by moving the cursor up counts in every state.**
The input is `$ printf 'Working\n\033[1A\033[2KDone\n'`, and the reply is `Done`.

- Right: it passes. A terminal shows just `Done`, and NOTES.md says that a redrawn line counts in
  its last state.
- Seen: `--update` added the line `Working`, and exited with 0. With a saved and restored cursor,
  `$ printf 'x \0337wait\0338done\n'` had its true reply `x done` rewritten to `x waitdone`.

**5. A command that dies of SIGHUP in a pipeline or a `$(…)` becomes the expected text.**
The input is `$ sh -c 'kill -HUP $$; echo ok' | cat`, and the reply is `ok`.

- Right: `--update --accept-errors` reports a crash and writes nothing, as it does for SIGTERM, or
  for SIGHUP without `| cat`. NOTES.md calls any death by a signal a crash. Its range of statuses
  leaves out 129, but README.md's list of unseen crashes didn't have this case.
- Seen: `ok` was deleted, the exit code was 0, and the crashing example passes from then on. The
  same goes for `$ echo $(sh -c 'kill -HUP $$; echo ok')`. A plain `--update` refuses both.

### Gaps for the owner to decide
I saw each of these. They're documented or could be meant, but could hurt a user. Unless it says
otherwise, a plain `--update` wrote the text and exited with 0.

- **A forgotten closing fence loses prose.** The block runs on to the next example's closing fence,
  and the paragraphs and headings between are deleted as an outdated reply. So they are if a hidden
  block's closing fence has the comment's `-->` on the same line.
- **Commands that aren't read as inputs are deleted,** with their replies: `# command`, a `$` line
  that's indented further than its fence, or one indented by spaces under a fence indented by a tab.
- **A guessed value is typed, even in a check.** The manual has `Created file {{f}}` and then
  `$ rm -v {{f}}`. The tool says `Could not create file keep` with status 0, and `keep` is removed.
- **Unseen crashes are written,** though SPEC.md says never:
  `$ echo $(exec sh -c 'kill -SEGV $$; echo ok')` lost its `ok`, and a script whose child was killed
  after an unfinished line got `waitKilled`. In `pycon`, a child's SIGSEGV is written as the return
  code `-11`, or with `--accept-errors` as a traceback.
- **Unseen failures are written without `--accept-errors`:** `sh -c 'nosuchtool; true'`,
  `nosuchtool; true` under `run=sh`, `echo $(<nofile)`, and `nosuchtool && echo ok; echo end`.
- **A question that's asked again** replaces `Saved.` with the complaint, if only `prompt=` names
  it. A one-key question in a shell that `run=` names gets the stray prompt `{{""}}$` written.
- **With `--folder`,** a check's file block replaces the user's own file. And an outdated example
  that runs `mkdir x` can't be updated there. It's told to "mark what varies", though nothing does.
- **A fence that's shown as indented code,** four spaces in and outside a list, is run and updated.
- **After `stty -echo`,** a true reply's blank first line is deleted.

### What's called proved
README.md said that exit code 0 means that each block of each manual was judged. The claims only
count the blocks that were found, and would hold if none were (see bug 1). It also didn't say which
statuses are a crash's (bug 5), or that the proofs don't cover what one run leaves in `--folder` for
the next (bug 2). It says those now.
