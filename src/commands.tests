// Lists the commands, with ! or ? before those that are tested, and | before a pipeline's last.
fn outline(input: Str) -> Text {
  commands_in(input)
    .map(command => {
      tested = if command.is_negated { "!" } else if command.is_tested { "?" } else { "" }
      "{tested}{if command.ends_pipeline { "|" } else { "" }}{command.key}"
    })
    .join(", ")
}

test outline {
  "a; b && c || d & e"                             => "a, ?b, ?c, d, e"
  "if a; b; then c; elif d; then e; else f; fi; g" => "?a, ?b, c, ?d, e, f, g"
  "while a; do b; done; until c\ndo d\ndone || e"  => "?a, b, ?c, ?d, e"
  `! { a; (b); }; time c`                          => "!a, !b, c"
  "a | b && c |& # d\n e; f | (g)"                 => "?a, ?|b, c, |e, |f, g"
  "a \"$(b || c) `d`\" <(e); f $(g) || h"          => "a \", ?b, c, d, e, ?f, ?g, h"
  `a if fi } "it's &&" '||' \&\& 2>&1 # && b`      => `a if fi } "it's`
  "(case a in b) c;; esac; d) && e"                => "?c, ?d, e"
  `f() { a; }; function g { b; }; ! f`             => "a, b, !f"
}

expect key_of("cat  -n >&2; b") == key_of("cat -n 1>&2")
expect key_of(`cut -d$'\t'`) == key_of("cut -d'")

test "any text can be read" (input: Text) {
  expect commands_in(input).all(command => command.is_tested or not command.is_negated)
}

expect is_one_program(`X=1 python3 -c 'a; b' "c | d" \; 2>&1`)
expect not is_one_program(`a "$(b "c")"`) and not is_one_program(`"a"#b; c`)
