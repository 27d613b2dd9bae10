fn is_marked(environment: Str) -> Bool { Marker.new([0xab, 0x12]).is_in(environment) }

test is_marked {
  "SWEEP_RUN_ab12=1\0"                   => true
  "A=b\0SWEEP_RUN_ab12=1\0C=d\0"         => true
  "SWEEP_RUN_cd34=1\0SWEEP_RUN_ab12=1\0" => true
  ""                                     => false
  "SWEEP_RUN_cd34=1\0"                   => false
  "SWEEP_RUN_ab123=1\0"                  => false
  "SWEEP_RUN_AB12=1\0"                   => false
  "OLD_SWEEP_RUN_ab12=1\0"               => false
  "SWEEP_RUN_ab12=10\0"                  => false
  "SWEEP_RUN_ab12=\0"                    => false
  "SWEEP_RUN_ab12=1"                     => false
  "NOTE=SWEEP_RUN_ab12=1\0"              => false
  "NOTE=first line\nSWEEP_RUN_ab12=1\0"  => false
}

test "a run recognizes no other run's marker" (ours: List<u8>, theirs: List<u8>) {
  environment = "HOME=/root\0{Marker.new(theirs).name}=1\0"
  expect Marker.new(theirs).is_in(environment)
  expect Marker.new(ours).is_in(environment) == (ours == theirs)
}
