expect reported_statuses("a\u{1b}]stay-true;139 0\u{7}b\u{1b}]stay-true;1\u{7}$ 5") == [139, 0, 1]
expect reported_statuses("139") == []
expect reported_statuses("{report_start}141 midway\u{7}") == [141]
expect last_report_is_midway("{report_start}141 midway\u{7}Sure? ")
expect not last_report_is_midway("{report_start}141 midway\u{7}{report_start}0\u{7}$ ")

expect is_crash(134) and is_crash(137) and is_crash(139)
expect not [0, 1, 127, 128, 141, 255].any(status => is_crash(status))

expect notice_in("halfSegmentation fault") == "Segmentation fault"
expect notice_in("Aborted") == "Aborted" and notice_in("Aborted!") is none
expect notice_in("./x: line 3:  4711 Killed       tool") == "Killed"
expect notice_in("Killed 3 jobs") is none
