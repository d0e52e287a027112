expect is_crash(134) and is_crash(137) and is_crash(139)
expect not [0, 1, 127, 128, 141, 255].any(status => is_crash(status))

expect notice_in("halfSegmentation fault") == "Segmentation fault"
expect notice_in("Aborted") == "Aborted" and notice_in("Aborted!") is none
expect notice_in("./x: line 3:  4711 Killed       tool") == "Killed"
expect notice_in("Killed 3 jobs") is none
