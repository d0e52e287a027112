// Bars separate lines. Two placeholders already have values.
fn reworded(stale: Str, real: Str) -> Text {
  var values: Values = Map.of_pairs([("one", "1"), ("key", "9f3c")])
  lines = real.split('|').map(line => copy line)
  patterns = reword(stale.split('|').map(line => markup.parse(line)), lines, edit values)
  for at, pattern in patterns {
    expect pattern.fits(lines[at], values) and pattern.names().all(name => values.has(name))
  }

  expect values["one"] == "1" and values["key"] == "9f3c"
  patterns.map(pattern => markup.spell(pattern)).join("|")
}

test "a placeholder survives a change in the words around it" {
  old_line = `Created job {{id}}`
  expect reworded(old_line, "Started job 4711") == `Started job {{id}}`
  expect reworded(old_line, "Created job ab-cd (queued)") == `Created job {{id}} (queued)`
  expect reworded(old_line, "Created job no. 4711, at last") == `Created job no. {{id}}, at last`
  expect reworded(old_line, "Job 4711 created.") == `Job {{id}} created.`
  expect reworded(old_line, "Queued task 4711") == `Queued task {{id}}`
  expect reworded(`{{id}}`, "id: 4711") == `id: {{id}}`
  expect reworded(`{"id":{{id}},"state":"new"}`, `{"id":17,"kind":"x","state":"queued"}`)
    == `{"id":{{id}},"kind":"x","state":"queued"}`
  expect reworded(`see /tmp/job-{{id}}.log`, "see /var/job-17.log") == `see /var/job-{{id}}.log`
}

test "so do a gap and a phrase" {
  expect reworded(`5 tests in {{...}}`, "6 tests in 1m 3s") == `6 tests in {{...}}`
  expect reworded(`Built on {{when...}} by Al`, "Built at Mon 5 Jan by Al")
    == `Built at {{when...}} by Al`
}

test "a placeholder that no longer fits is dropped" {
  expect reworded(`Created job {{id}}`, "nothing to do") == "nothing to do"
  expect reworded(`job {{key}}`, "job 77aa") == "job 77aa"
  expect reworded(`{{id}} is {{id}}`, "5 is 6") == `{{id}} is 6`
}

test "each placeholder goes to the line that's most like its own" {
  expect reworded(`user {{u}} added|group {{g}} added`, "note|group 8 made|user 7 made")
    == `note|group {{g}} made|user {{u}} made`
  expect reworded(`at {{when...}}`, "new|at 5 past 3") == `new|at {{when...}}`
}

test "a known value becomes its placeholder, unless it may be there by chance" {
  expect reworded("old", "log: /tmp/9f3c.log, 9f3c0|1 file")
    == `log: /tmp/{{key}}.log, 9f3c0|1 file`
  expect reworded(`job {{one}} has 1 task`, "job 1 now has 1 task") == `job {{one}} now has 1 task`
  expect reworded(`done with job {{one}}`, "1: done with job") == `{{one}}: done with job`
  expect reworded("always 9f3c", "still 9f3c") == "still 9f3c"
}

table Token | shown: Str    | real: Str {
  word      | "job"         | "job"
  space     | " "           | " "
  slash     | "/"           | "é"
  stop      | "."           | ","
  known     | `{{one}}`     | "1"
  long      | `{{key}}`     | "9f3c"
  unknown   | `{{id}}`      | "42"
  phrase    | `{{when...}}` | ":"
  gap       | `{{...}}`     | "."
  next_line | "|"           | "|"
}

test "whatever is guessed fits the real lines" (stale: List<Token>, real: List<Token>) {
  _ = reworded(stale.map(token => token.shown).join(""), real.map(token => token.real).join(""))
}
