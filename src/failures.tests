fn counts(report: Str, inputs: List<Text>) -> Bool {
  any_untested(reported("text\u{1b}]stay-true-failure;{report}\u{7}more"), inputs)
}

test counts {
  "trapped;1 1;;a", ["a; b"]                 => true
  "trapped;141 0 141;;a", ["b | a; b"]       => false
  "trapped;1 1;;a", ["! (a); b"]             => false
  "trapped;1 1;;a", ["! (a); a; b"]          => true
  "trapped;1 1;f;a", [`f() { a; }`, "! f x"] => false
  "likely;1 0;;b", ["a | b; c"]              => true
  "likely;1 0;;b", ["a | b && b"]            => false
  "likely;1 0;;b", ["a | b", "a | b && c"]   => false
  "likely;1 0;;b", ["an-alias; c"]           => true
  "possible;1 0;;b", ["a | b; c"]            => true
  "possible;1 0;;a", ["a | b; c"]            => false
}

expect is_job_notice("[1]+  Exit 127                nosuchtool")
expect not is_job_notice("[1]+  Done      true") and not is_job_notice("[x] Exit 1 now")
expect is_job_notice("[1]   Exit 1    a") and is_job_notice("[12]-  Exit 1    a")
expect not is_job_notice("worker[1] Exit 1 now") and not is_job_notice("[x]  Exit 1 now")
