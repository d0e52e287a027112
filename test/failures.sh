#!/bin/sh
# The new reply of a command that failed in the default shell is only written on request.
set -eu
. "$(dirname "$0")/helpers.sh"

console 'cd project; echo ready' ready > m.md
expect_exit 1 --update m.md
expect_output <<'END'
m.md:1: not updated: a command failed; if the manual should show that, add --accept-errors
     2   $ cd project; echo ready
       + bash: cd: project: No such file or directory
     3   ready
1 example: 0 passed, 1 failed
END

{
  console 'nosuchtool; echo "status $?"' 'status 0'
  console 'for f in a b; do nosuchtool $f; echo $f; done' a b
  console 'echo "version $(nosuchtool -V)"' 'version 1'
} >> m.md
expect_refusal m.md
expect_count 4 'not updated: a command failed'

expect_exit 0 --update --accept-errors m.md
expect_count 4 '+ bash: nosuchtool: command not found'
expect_text '+ status 127'
expect_exit 0 m.md

cat > m.md <<'END'
```console
$ false; echo "status $?"
status 1
$ false || if grep -q x /dev/null; then echo found; else echo "$(yes | head -1)"; fi
old
```
END
expect_exit 0 --update m.md
expect_output <<'END'
m.md:1: updated
     3   status 1
     4   $ false || if grep -q x /dev/null; then echo found; else echo "$(yes | head -1)"; fi
     5 - old
       + y
1 example: 0 passed, 1 updated, 0 failed
END

# In each of these, @ stands for a command.
cat > places <<'END'
@
@; :
@ | cat
: | @
@ | while read -r x; do :; done
@ | cat; (:)
true && @
false || @
if true; then @; fi
if false; then :; else @ | cat; fi
for x in a b; do @ | cat; done
case a in b) :;; a) @ | cat;; esac
f() { @; :; }; f
function f { @ | cat; }; f
END
cat > enclosures <<'END'
{ @; }
(@)
echo "$(@)"
x=`@`
true | { @; }
END
cat > tests <<'END'
if @; then :; fi
if false; then :; elif @; then :; fi
while @; do break; done
until @; do break; done
! @
@ && :
@ || :
END

echo nosuchtool | put_in places | put_in enclosures > inputs
outdated_examples console < inputs > manual.md
expect_exit 1 --update manual.md
expect_count 70 'not updated: a command failed'

put_in tests < inputs | outdated_examples console > manual.md
expect_exit 0 --update manual.md
expect_text '490 updated'

echo 'yes | head -1' | put_in places | put_in enclosures | outdated_examples console > manual.md
expect_exit 0 --update manual.md

# A failure that the manual shows neither counts against the next input, nor hides one of its own.
after_failure() {
  put_in places | put_in enclosures | while IFS= read -r input; do
    console 'nosuchtool | cat' '{{...}}' "\$ $input; echo new" old
  done
}

echo 'echo fine' | after_failure > manual.md
expect_exit 0 --update manual.md
echo nosuchtool | after_failure > manual.md
expect_exit 1 --update manual.md
expect_count 70 'not updated: a command failed'

outdated_examples console > manual.md <<'END'
while read -r x; do :; done < missing
echo "$(cd missing || exit 1)"
echo "$(echo "${missing?}")"
f() { return 1; }; f
eval 'nosuchtool | cat; :'
(ls missing) | (cat)
ls missing | cat || :; ls other | sort
cat <(nosuchtool)
trap : ERR; nosuchtool
trap - ERR; nosuchtool
IFS=; nosuchtool | cat
nosuchtool & wait
(nosuchtool; :) & wait
(sleep 0.2; printf 'half a line'; exit 3) & wait
END
console 'for x in a; do' '>   nosuchtool |' '>     cat' '>   echo new' '> done' old >> manual.md
console 'f() { nosuchtool | cat; }' '$ f; echo new' old >> manual.md
expect_exit 1 --update manual.md
expect_count 16 'not updated: a command failed'

outdated_examples console > manual.md <<'END'
(! ls missing)
echo "$(test -f missing && echo found)"
f() { return 1; }; x=$(f) || ! f
if (exit 1); then :; fi
while :; do false || echo y; done | head -1
echo "$(if yes | head -1 | grep x; then :; fi)"
trap : ERR; f() { false; }; f || [[ '' ]] || ((0)) || :
END
console 'if nosuchtool |' '>   cat' '> then echo new; fi' old >> manual.md
console 'f() { nosuchtool | cat || :; }' '$ f; echo new' old >> manual.md
expect_exit 0 --update manual.md

# The status that an input ends with counts, even if the input tested it.
console 'nosuchtool && echo new' old > manual.md
expect_exit 1 --update manual.md
expect_text 'not updated: a command failed'

# A command's reply goes on through the questions that it asks.
sure='prompt="Sure? "'
{
  console_with "$sure" "sh -c 'echo no config; printf \"Sure? \"; read x; exit 1'" \
    'config read' 'Sure? y'
  console_with "$sure" "cd missing 2>/dev/null; read -p 'Sure? '; echo new" 'Sure? y' old
  console_with "$sure" "yes | head -1; echo new; read -p 'Sure? '; false" y old 'Sure? y'
} > manual.md
expect_exit 1 --update manual.md
expect_count 3 'not updated: a command failed'

{
  console 'yes | head -1; false' y '$ echo new' old
  console_with 'prompt="% "' "PS1='% '; yes | head -1; false" y '% echo new' old
} > manual.md
expect_exit 0 --update manual.md

console_with "$sure" false "\$ echo new; read -p 'Sure? '; echo new" \
  old 'Sure? y' old '$ false' > manual.md
expect_exit 0 --update manual.md

# Bash gives no status for an input that it can't expand, but that has failed too.
console 'echo "hello!world"' 'hello!world' > manual.md
expect_exit 1 --update manual.md
expect_text 'not updated: a command failed'

# Bash refuses each of these in a way of its own.
while IFS= read -r input; do console 'true a' "\$ $input" old; done > manual.md <<'END'
echo !missing
echo !!:9
echo !!:z
echo !!:&
^missing^x
echo `echo a )`
printf half; echo `echo "a`
echo a )
echo $((1 / 0))
echo ${missing?}
echo ${a b}
echo a > missing/file; :
END
expect_exit 1 --update manual.md
expect_count 12 'not updated: a command failed'

console 'true a' '$ echo !!:1 event not found' old > manual.md
expect_exit 0 --update manual.md
