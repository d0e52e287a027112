expect statuses_in("a\u{1b}]stay-true;139 0\u{7}b\u{1b}]stay-true;1\u{7}$ 5") == [139, 0, 1]
expect statuses_in("139") == []
expect statuses_in("{status_start}141 midway\u{7}") == [141]
expect ends_midway("{status_start}141 midway\u{7}Sure? ")
expect not ends_midway("{status_start}141 midway\u{7}{status_start}0\u{7}$ ")

test "the default shell's prompt is found, and is stray anywhere but at the end" {
  prompt = "{status_start}0\u{7}{status_start} prompt\u{7}(v) {status_start}0 own\u{7}$ "
  expect prompt_on("half{prompt}") == "(v) {status_start}0 own\u{7}$ ".bytes
  expect prompt_on("half{status_start}0\u{7}$ ") is none
  expect not has_stray_prompt("a\n{prompt}", ends_at_prompt: true)
  expect has_stray_prompt(each("{prompt}{prompt}", "{prompt}\n$ "), ends_at_prompt: true)
  expect has_stray_prompt(prompt, ends_at_prompt: false)
}

expect failures_in("{failure_start}likely;1 0;f g;ls a > b;0\u{7}".repeat(2))
  == [Failure { evidence: :likely, statuses: [1, 0], functions: ["f", "g"], key: "ls a" }]
