# Reviews
Fixed since these were written: bugs 1 and 2 of each review, the examples that indented code hid in
the second one's bug 3, and the first one's forgotten closing fence, unless a bare fence follows it.

## 2027-01-06, at edc457d
I ran the built program on about 100 small manuals. They tried `--only` at fences, in prose and in
sessions, and with odd LINEs; lists, quotations, HTML and a manual inside a manual; `--folder`;
crashes, failures and questions in bash and Python; redrawn output; placeholders in unordered
groups; and 2,000 inputs or placeholders. I also tried a linked manual, one given twice, an edit
during a run, an interrupted update and two updates at once. I found five bugs, none in `--only`.

### Bugs, worst first
**1. A commented-out code block hides the next example, and an update can then spoil a true one.**

````markdown
<!-- ```sh
old command
``` -->

```console
$ echo a
wrong
```
````

- Right: `stay-true m.md` says that line 5 is outdated, and exits with 1. The comment ends on line
  3, so a reader sees an ordinary `console` block.
- Seen: "0 examples: 0 passed, 0 failed", and exit code 0. `--only 5` says "no example at this
  line". A `<pre>` with a compiler's `~~~^~~~~` on a line hides all the later examples likewise.
- With two `console session=s` blocks after that comment, `$ name=Ada`, and then
  `$ echo "Hello $name"` with the reply `Hello Ada`, the session is true and must not change.
  `--update` rewrote the reply to `Hello`, and exited with 0.

**2. `--update --folder` rewrites an example that passes, with text that's false.**

````markdown
```console
$ echo milk >> list; echo Added.
Saved.
```

```console
$ cat list
milk
```
````

- Right: with w empty, `--update --folder w m.md` changes just `Saved.`. A check with an empty w
  says that the second example passes, and SPEC.md lets an update change only the failing ones.
- Seen: "2 updated", exit code 0, and the second reply now has `milk` twice. A check of the updated
  manual with an empty w fails at line 6.

**3. A tab in a `pycon` input is lost, and an update writes the answer to another input.**
The input is `>>> 'a<TAB>b'.split()`, with a real tab, and the reply is `['a', 'b']`.

- Right: it passes, since that's the value of the line that the manual shows. Failing it as an input
  that can't be typed would do too.
- Seen: `--update` changed the reply to `['ab']`, and exited with 0. A person who pressed Tab there
  would lose it too, but would see that on the screen, while the manual still shows the tab.

**4. A line that's redrawn by moving the cursor up counts in every state.**
The input is `$ printf 'Working\n\033[1A\033[2KDone\n'`, and the reply is `Done`.

- Right: it passes. A terminal shows just `Done`, and NOTES.md says that a redrawn line counts in
  its last state.
- Seen: `--update` added the line `Working`, and exited with 0. With a saved and restored cursor,
  `$ printf 'x \0337wait\0338done\n'` had its true reply `x done` rewritten to `x waitdone`.

**5. A command that dies of SIGHUP in a pipeline or a `$(…)` becomes the expected text.**
The input is `$ sh -c 'kill -HUP $$; echo ok' | cat`, and the reply is `ok`.

- Right: `--update --accept-errors` reports a crash and writes nothing, as it does for SIGTERM, or
  for SIGHUP without `| cat`. NOTES.md calls any death by a signal a crash. Its range of statuses
  leaves out 129, but README.md's list of unseen crashes didn't have this case.
- Seen: `ok` was deleted, the exit code was 0, and the crashing example passes from then on. The
  same goes for `$ echo $(sh -c 'kill -HUP $$; echo ok')`. A plain `--update` refuses both.

### Gaps for the owner to decide
I saw each of these. They're documented or could be meant, but could hurt a user. Unless it says
otherwise, a plain `--update` wrote the text and exited with 0.

- **A forgotten closing fence loses prose.** The block runs on to the next example's closing fence,
  and the paragraphs and headings between are deleted as an outdated reply. So they are if a hidden
  block's closing fence has the comment's `-->` on the same line.
- **Commands that aren't read as inputs are deleted,** with their replies: `# command`, a `$` line
  that's indented further than its fence, or one indented by spaces under a fence indented by a tab.
- **A guessed value is typed, even in a check.** The manual has `Created file {{f}}` and then
  `$ rm -v {{f}}`. The tool says `Could not create file keep` with status 0, and `keep` is removed.
- **Unseen crashes are written,** though SPEC.md says never:
  `$ echo $(exec sh -c 'kill -SEGV $$; echo ok')` lost its `ok`, and a script whose child was killed
  after an unfinished line got `waitKilled`. In `pycon`, a child's SIGSEGV is written as the return
  code `-11`, or with `--accept-errors` as a traceback.
- **Unseen failures are written without `--accept-errors`:** `sh -c 'nosuchtool; true'`,
  `nosuchtool; true` under `run=sh`, `echo $(<nofile)`, and `nosuchtool && echo ok; echo end`.
- **A question that's asked again** replaces `Saved.` with the complaint, if only `prompt=` names
  it. A one-key question in a shell that `run=` names gets the stray prompt `{{""}}$` written.
- **With `--folder`,** a check's file block replaces the user's own file. And an outdated example
  that runs `mkdir x` can't be updated there. It's told to "mark what varies", though nothing does.
- **A fence that's shown as indented code,** four spaces in and outside a list, is run and updated.
- **After `stty -echo`,** a true reply's blank first line is deleted.

### What's called proved
README.md said that exit code 0 means that each block of each manual was judged. The claims only
count the blocks that were found, and would hold if none were (see bug 1). It also didn't say which
statuses are a crash's (bug 5), or that the proofs don't cover what one run leaves in `--folder` for
the next (bug 2). It says those now.

## 2027-01-07, at 538082f
The code is the same, and I didn't retry the five bugs above. I ran the built program on about 120
more manuals: background jobs, clocks, the user's variables and `.inputrc`, node, sqlite3, gdb, ed
and pdb, odd fences, long lines and long loops. I also tried a manual's owner and mode, signals to
the checker, and the checker inside an example. I compared the default shell with a plain bash in 57
sessions, and updated and rechecked 4,000 generated manuals with odd text, of which none panicked
and 47 met bug 8. I found eight bugs, numbered here from 1.

### Bugs, worst first
**1. The default shell loses the user's `$ENV`, and an update then spoils a true example.**
The input is `$ echo "Deploying to ${ENV:-dev}"`, and the reply is `Deploying to staging`.

- Right: with `ENV=staging stay-true --update m.md` it passes, as it does under `run="bash --norc"`.
  Other variables reach the example, and NOTES.md's list of those that are changed lacks this one.
- Seen: the reply became `Deploying to dev`, with exit code 0. `printenv ENV` finds nothing either,
  so a tool that picks its target by `$ENV` runs against its default, even in a check.

**2. An update writes a timestamp, and the example fails a second later.**
The input is `$ date`, and the reply is `Mon Jan  4 10:00:00 UTC 2027`.

- Right: it isn't updated. README.md names a timestamp under "What an update won't write", and rule
  5 says that an updated example passes.
- Seen: `--update` wrote the time and exited with 0, in 19 of 20 tries. A check a second later
  failed. It can cost a placeholder too: for `$ echo "Finished $(date +%T)"`, the line
  `Built at {{when...}}` became `Finished 03:50:36`.

**3. A tab after a list marker hides examples, and the check exits with 0.**
Each `<TAB>` is a real tab.

````markdown
1.<TAB>```sh
<TAB>make
<TAB>```

```console
$ echo a
wrong
```
````

- Right: line 5 is outdated, and the exit code is 1, as with spaces for the tabs. Markdown allows a
  tab there, and NOTES.md says that fences count inside lists.
- Seen: "0 examples: 0 passed, 0 failed". A `console` block that opens after `-<TAB>` is missed too.
  And the last review's bug 1 needs no HTML: a traceback's `~~~~^~~` in code that's indented by four
  spaces hides the next example in the same way.

**4. A background job that prints as it starts is reported as a hang.**

````markdown
```console
$ sh -c 'echo Listening; exec sleep 60' &
{{...}}
$ kill %1
{{...}}
```
````

- Right: it passes. The shell has prompted and is waiting for input, and the gaps cover any reply.
- Seen: "hung: no prompt came in time" after 10 s, above the line `$ Listening`. With a limit of 1 s
  that came in 20 of 20 tries, as it did for `$ /bin/echo hi &`. A job that first sleeps for 0.1 s
  passes, so the verdict depends on how fast a server starts. A thread in `pycon` can hang it too.

**5. With `set show-mode-in-prompt on` in `~/.inputrc`, an update spoils true `pycon` examples.**
The input is `>>> 1+1`, and the reply is `2`.

- Right: it passes, or at least isn't rewritten. The mark is part of one user's prompt, and no reply.
- Seen: `--update` added the line `@`, and exited with 0. In vi mode, it added `(ins)` to each reply.

**6. A last line that ends with a carriage return is lost.**
The fence is `text run="printf '100%% done\r'"`, and the block has `100% done`.

- Right: it passes. That's what the terminal shows, and a redrawn line counts in its last state.
- Seen: `--update` deleted the line, and exited with 0. An empty block passes for `printf 'Error\r'`.
  Wide characters are redrawn wrongly too: `$ printf 'Loading 10\r完了しまし\n'` covers all ten
  columns, but its true reply was rewritten to `完了しましng 10`.

**7. The default shell's traps change what a true example does.**

- `$ s=0; for ((i=0;i<500000;i++)); do s=$((s+i)); done; echo $s` should pass with `124999750000`,
  as it does in 1.7 s under `run="bash --norc"`. It's reported as hung, and needs 34 s.
- After `$ trap 'echo oops' err`, in lower case, `$ f() { false; true; }; f` prints nothing in a
  plain bash. `--update` added the line `oops`, and exited with 0.
- After `$ read() { echo Reading; }`, it added `Reading` to the reply of `$ (echo a)`.

**8. A reply whose last line is just a no-break space can't pass.**
The input is `$ printf 'a\n\302\240\n'`, and the reply is `a` and a line with U+00A0.

- Right: it passes, whether or not that line counts as blank.
- Seen: a check proposes to add the line again. `--update` says that "a second run gave other
  replies", though they're the same. U+3000 and U+FEFF do likewise.

### Gaps for the owner to decide
- **A failure that a gap hides lets later replies be erased.** The manual has
  `$ nosuchtool > report` with `{{...}}`, and then `$ cat report` with `All good`. A plain `--update`
  deleted `All good`, and exited with 0. Rule 9 only covers the failed command's own reply.
- **Inputs are still typed after a command has failed unexpectedly.** In a check with `--folder`,
  `$ cd build` failed, and the next input, `$ rm *.txt`, removed the folder's own notes.txt.
- **Near misses in a fence get no warning.** A block with `skip=true` is run. `Console`,
  `console{1}` and `{.console}` aren't examples, and a manual in UTF-16 has none, with exit code 0.
- **`file=~/.toolrc` makes a folder named `~`** in the session's folder. With `--folder` it would
  stay, and invite an `rm -r ~`.
- **Ten IDs in two unordered groups can't be updated.** Each group has a line for each of `{{j0}}` to
  `{{j9}}`, and one real line has a new ID. It "couldn't be aligned in time", with the runtime's
  stack on standard error. Eight IDs take 0.8 s, and nine take 8 s.
- **`$ kill %1; wait %1` is a crash,** even with `|| true`, though a bare `wait` there isn't.
