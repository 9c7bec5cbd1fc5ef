import ./helpers { bits, work_out }

expect work_out("0.1 + 0.2").events() == []
expect work_out("1 − 1").events() == []
expect work_out("0 ÷ 5").events() == []
expect work_out("200 + 100").events() == [:overflow(:result)]
expect work_out("300 − 100").events() == [:overflow(:first)]
expect work_out("1 ÷ 300").events() == [:overflow(:second)]
expect work_out("0.01 × 0.01").events() == [:underflow(:result)]
expect work_out("1e-9 + 1").events() == [:underflow(:first)]
expect work_out("1 ÷ 0").events() == [:division_by_zero]
expect work_out("0 ÷ 0").events() == [:division_by_zero, :not_a_number]
expect work_out("1 ÷ 1e-9").events() == [:underflow(:second), :division_by_zero]
expect work_out("300 − 300").events() == [:overflow(:first), :overflow(:second), :not_a_number]

expect bits(work_out("1 ÷ -0").answer()) == "1 1111 000"
expect bits(work_out("-200 − 100").answer()) == "1 1111 000"
expect bits(work_out("1 − 300").answer()) == "1 1111 000"
