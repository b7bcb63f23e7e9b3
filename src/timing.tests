const club = Timing {
  slowest_link: 40_000,
  clock_error: 5_000,
  failed_laptops: 2,
  slowest_route: 70_000,
}

expect club.wait() == 180_000

test "the window is exact, and widens with each hop" {
  expect club.judge(50_000, 1) == :on_time and club.judge(50_001, 1) == :late
  expect club.judge(100_000, 2) == :on_time and club.judge(100_001, 2) == :late
  expect club.judge(-10_000, 1) == :on_time and club.judge(-10_001, 1) == :early
  expect club.judge(-20_000, 2) == :on_time and club.judge(-20_001, 2) == :early
}

test show {
  0             => "0s"
  40_000        => "40ms"
  -2_500        => "-2.5ms"
  1_714_286     => "1.714286s"
  3_600_000_000 => "3600s"
}
