import time

test read_length {
  "0"           => 0
  "250ms"       => 250_000
  "-1.5s"       => -1_500_000
  "1h30m"       => 5_400_000_000
  "5min"        => 300_000_000
  "1w2d"        => 777_600_000_000
  "0.25h"       => 900_000_000
  "1.0010000ms" => 1001
  "7us"         => 7
}

test "a length that's malformed, too fine or too large is refused" {
  expect read_length(each("", "-", "5", "s", "1.s", ".5s", "1.2.3s", "1m15d", "1s1s", "1y")) is none
  expect read_length(each("1.5us", "0.0000001s", "1500ns", "99999999999999999w")) is none
}

test "a length that std writes reads back" (length: Duration) {
  expect read_length(time.format_duration(length)) == length.micros()
}

test write_length {
  0               => "0"
  259_200_000_000 => "3d"
  864_000_000_000 => "1w3d"
  5_400_000_000   => "1h30m"
  3_600_000_001   => "1h1us"
  -1_500_000      => "-1s500ms"
}

test "a length reads back" (length: Duration) {
  expect read_length(write_length(length.micros())) == length.micros()
}

test read_clock {
  "00:00"            => 0
  "9:30"             => 34_200_000_000
  "09:30:15"         => 34_215_000_000
  "09:30:15.25"      => 34_215_250_000
  "00:00:00.0000010" => 1
}

test "a clock time that's malformed or too fine is refused" {
  expect read_clock(each("", "9", "24:00", "09:60", "09:30.5", "09:30:15.", "00:00:00.0000001"))
    is none
}

type SinceMidnight = Int where 0 <= it < micros_per_day

test "a clock time reads back" (micros: SinceMidnight) {
  expect read_clock(write_clock(micros)) == micros
}

test write_clock {
  0              => "00:00"
  34_215_000_000 => "09:30:15"
  34_200_250_000 => "09:30:00.25"
}
