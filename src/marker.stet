// The variable that tells one run's processes from all others.
import codec

// The run's id is in the variable's name, and not in its value, so a nested run adds its own marker
// without replacing the outer run's.
pub type Marker { pub readonly name: Text }

pub const value = "1"

pub fn Marker.new(run_id: [u8]) -> Marker { Marker { name: "SWEEP_RUN_{codec.hex(run_id)}" } }

// Whether `environment`, as /proc gives it, has this marker as one whole entry. The entry's closing
// NUL has to be there too, since a read can be cut short in the middle of a longer value.
pub fn Marker.is_in(self, environment: [u8]) -> Bool {
  claim result == any at in 0..environment.size { is_marker_at(self, environment, at) }

  entry = concat([@name, "=", value, "\0"])
  for at in 0..environment.size {
    if (at == 0 or environment[at - 1] == 0) and environment[at..].starts_with(entry) {
      return true
    }
  }

  false
}

// An entry starts at `at`, and is NAME=1 with nothing more.
spec fn is_marker_at(marker: Marker, environment: [u8], at: Int) -> Bool {
  name_end = at + marker.name.size
  0 <= at
    and name_end + 3 <= environment.size
    and (at == 0 or environment[at - 1] == 0)
    and environment[at..name_end] == marker.name.bytes
    and environment[name_end..name_end + 3] == ['=', '1', 0]
}
