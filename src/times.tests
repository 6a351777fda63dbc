test parse {
  "0:00"         => 0s
  "9:59.5"       => 599_500ms
  "09:59.05"     => 599_050ms
  "17:02.345"    => 1_022_345ms
  "99:59"        => 5999s
  "1:01:00.001"  => 3_660_001ms
  "99:59:59.999" => 359_999_999ms
}

test "anything else is malformed" {
  wrong_fields = ["17", "17.5", ":02", "17:", "17:2", "17:002", "100:00", "1:2:03", "1:02:03:04"]
  wrong_numbers = ["17:60", "1:60:00", "1:00:60", "-1:00", "+1:00", "1:+1", "1_:00", "１:00", "DNF"]
  wrong_decimals = ["17:02.", "17:02.3456", "17:02.3.4", "17:02.-3", "17.5:02", "17:02 .3", "1:00s"]
  expect parse(each(wrong_fields[..] + wrong_numbers + wrong_decimals)) is none
}
