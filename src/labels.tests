fn picked(environment: Str) -> Text {
  labels = pick(environment, ["TEST", "SHARD", "TEST"])
  labels.map(label => "[{label.name}={label.value.utf8_lossy()}]").join("")
}

test picked {
  "SHARD=2\0TOKEN=secret\0TEST=login\0" => "[TEST=login][SHARD=2]"
  "TEST=a b=1\0SHARD=\0"                => "[TEST=a b=1][SHARD=]"
  "TEST=first\0TEST=second\0"           => "[TEST=first]"
  "MY_TEST=no\0TEST_2=no\0test=no\0"    => ""
  "NOTE=TEST=no\0A=b\nTEST=no\0TEST\0"  => ""
  "\0\0SHARD=2\0TEST=cut sho"           => "[SHARD=2]"
  ""                                    => ""
}

test "a name needn't be UTF-8" {
  name: LabelName = system.decode_file_name([0xff])
  expect pick([0xfe, '=', 1, 0, 0xff, '=', 2, 0], [name]) == [Label { name, value: [2] }]
}
