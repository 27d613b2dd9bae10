// Writes /proc/PID/stat as Linux does. The fields' places are spelled out here, and not taken from
// linux.stet, so that a wrong number there shows.
pub data Stat {
  pid: Int = 70,
  name: Text = "sleep",
  state: Text = "S",
  parent: Int = 61,
  group: Int = 70,
  threads: Int = 1,
  start_time: Int = 9001,
  code_start: Int = 4096,
  blocked_signals: Int = 512,
  ignored_signals: Int = 1,
  caught_signals: Int = 2,
  // Where the arguments start and end, and then the environment. Some emulators leave these out.
  bounds: [Int; 4]? = none,
}

pub fn Stat.line(self) -> Text {
  last_fields = if @bounds is some([a, b, c, d]) {
    " 0 0 0 0 0 6 7 8 {a} {b} {c} {d} 0"
  } else {
    ""
  }

  "{@pid} ({@name}) {@state} {@parent} {@group} 55 0 -1 4194304 90 0 0 0 0 0 0 0 20 0 {@threads} 0"
    + " {@start_time} 2990080 220 18446744073709551615 {@code_start} 1 0 0 0 4 {@blocked_signals}"
    + " {@ignored_signals} {@caught_signals} 0 0 0 17 3{last_fields}\n"
}

pub fn Stat.bytes(self) -> List<u8> { @line().into_bytes() }
