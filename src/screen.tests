fn seen(output: Str) -> Text {
  screen = render(output.replace("^", "\u{1b}"))
  (screen.lines + [screen.last_line]).join("|")
}

expect seen("") == "" and seen("a \r\n\r\n\tb\r\n$ ") == "a||\tb|$ "
expect seen("^[1;31mred^[0m ^(B^[?2004hx") == "red x"
expect seen("^]0;title\u{7}a^]8;;link^\\b") == "ab"
expect seen("10%\r100%\r\n") == "100%|"
expect seen("working\r^[Kok\r\n") == "ok|"
expect seen("working^[2K\rok\r\n") == "ok|"
expect seen("éé\u{8}a\r\n") == "éa|"
expect seen("^[1G^[0J> ^[3G") == "> "
expect seen("a^[2Cb^[3Dc\r\n") == "ac b|"
expect seen("a^[999999999999Cb").size == columns
expect seen("a^[1") == "a"

test "any output has a line for each line feed, and no control characters" (output: [u8]) {
  screen = render(output)
  expect screen.lines.size == output.count(byte => byte == '\n')
  expect screen.lines.all(line => line.bytes.find_in(control_bytes) is none)
}
