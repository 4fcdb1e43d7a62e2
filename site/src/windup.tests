fn spin_after(seconds: F64) -> Percent? { Windup { pointer: 1, spin_before: 45, seconds }.spin() }

expect spin_after(0.2) is none
expect spin_after(1.25) == 50 and spin_after(2.25) == 100
expect spin_after(2.75) == 75 and spin_after(4.75) == 25
