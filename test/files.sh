#!/bin/sh
# Writes the files that a session shows, on a real disk.
set -eu
. "$(dirname "$0")/helpers.sh"

# A file is written in its turn, from the folder that the session started in.
cat > m.md <<'END'
```sh session=a file=bin/hello
echo 'Hello, {{name}}' | tr '{}' '<>'
```
```console session=a
$ chmod +x bin/hello; cd bin; ls; ./hello
hello
Hello, <<name>>
```

1. Save these:

   ```console session=a file=bin/notes.txt
   $ not typed
     indented
   ```

   ```sh session=a file=bin/hello
   sed 's/^/|/' notes.txt
   ```

```console session=a
$ ./hello; wc -c < notes.txt
|$ not typed
|  indented
20
```
END
expect_edit 's/^20$/23/' 0 --update m.md
expect_output <<'END'
m.md:21: updated
    23   |$ not typed
    24   |  indented
    25 - 20
       + 23
1 example: 0 passed, 1 updated, 0 failed
END

# It isn't written through a link that leaves the folder, or over the manual.
mkdir docs
cat > docs/m.md <<'END'
```console session=link
$ ln -s .. out
```
```text session=link file=out/x.txt
escaped
```
```text session=self file=m.md
overwritten
```
```console session=self
$ true
```
```console
$ test -e ../x.txt || echo absent
absent
$ grep -c '^...console' m.md
3
```
END
expect_exit 1 --folder docs docs/m.md
expect_output <<'END'
docs/m.md:4: can't write "out/x.txt"
    | $ ln -s .. out
docs/m.md:7: can't write "m.md"
3 examples: 1 passed, 2 failed
END

# Prints a session that runs $1, then shows the file $2, and then expects $3 to print its line.
tutorial() {
  console_with session=a "$1"
  block "text session=a file=\"$2\"" shown
  console_with session=a "$3" shown
}

echo outside > outside
long=$(printf %0255d 0)
while IFS='|' read -r prepare path check; do
  rm -rf work moved
  mkdir work
  tutorial "$prepare" "$path" "$check" > m.md
  expect_exit 0 m.md
  expect_exit 0 --folder work m.md
done <<END
true|./a b//c/d|cat 'a b/c/d'
true|$long|cat $long
mkdir d; ln -s d link|link/e/f|cat d/e/f
mkdir d; ln -s "\$PWD/d" link|link/f|cat d/f
ln -s f link|link|test -L link && cat f
seq 99 > f; chmod 751 f|f|test \$(stat -c %a f) = 751 && cat f
touch f; chmod 666 f|f|test \$(stat -c %a f) = 666 && cat f
touch f; chmod 4755 f|f|test \$(stat -c %a f) = 755 && cat f
END

# A hard link doesn't lead out, and nor does a link that takes the folder's own place.
tutorial 'ln ../outside hard' hard 'cat hard' > m.md
expect_exit 0 --folder work m.md
tutorial 'mv ../work ../moved; ln -s . ../work' outside 'cat outside' > m.md
expect_exit 0 --folder work m.md

# The first manual is updated, and so is a new file, by the time that the session runs.
console true > later.md
while IFS='|' read -r prepare path; do
  rm -rf work
  mkdir work
  console 'echo new' old > work/earlier.md
  cp later.md work/later.md
  tutorial "$prepare" "$path" 'touch ../went-on' > m.md
  cp m.md before.md
  expect_exit 1 --update --accept-errors --folder work work/earlier.md m.md work/later.md
  expect_text "m.md:4: can't write \"$path\""
  expect_text '3 examples: 1 passed, 1 updated, 1 failed'
  console 'echo new' new | cmp - work/earlier.md
  cmp later.md work/later.md
  cmp m.md before.md
done <<'END'
mkdir d|d
true|d/
touch f|f/g
mkfifo pipe|pipe
ln -s link link|link
ln -s ../outside link|link
ln -s ../made link|link
ln -s "$MANUAL_DIR" link|link/made/f
ln -s /dev/null link|link
true|earlier.md
true|./later.md
ln -s . link|link/later.md
ln later.md hard|hard
END

[ "$(cat outside)" = outside ] && [ ! -e made ] || fail 'a file was written outside its folder'
[ ! -e went-on ] || fail "a session went on after a file that wasn't written"

# A file that only the second run can't write still holds back the update.
rm -rf work
mkdir work
tutorial true f 'rm f; mkdir f' > m.md
expect_refusal --folder work m.md
expect_text "m.md:7: not updated: in a second run, can't write \"f\""
