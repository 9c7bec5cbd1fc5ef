import ./helpers { bits, work_out }

expect bits(work_out("1 ÷ -0").answer()) == "1 1111 000"
expect bits(work_out("-200 − 100").answer()) == "1 1111 000"
expect bits(work_out("1 − 300").answer()) == "1 1111 000"
