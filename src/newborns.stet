// Catches a straggler that forks and exits over and over, and is too quick for a survey.
import ./processes { Processes }
import ./run { Run }
import ./survey { Sighting }
import ./targets

const max_listings = 20

// Watches briefly for a marked process that's just been born, and reads no other.
pub fn catch_one(run: Run) -> Sighting? {
  // What it returns is reported as a straggler, so it can't be a stranger or a kept helper.
  claim if result is some(seen) {
    targets.marking(seen.process, run.marker, _) returned :marked(_)
  }

  claim if result is some(seen) { Run.keeping(_, seen.process) returned :not_kept }

  :ok(first_pids) = Processes.list() else return none
  var known = Set.of(first_pids)
  for _ in 0..max_listings {
    :ok(pids) = Processes.list() else return none
    for pid in pids {
      if known.has(pid) { continue }
      known.add(pid)
      :newcomer(newborn) = run.inspect(pid) else continue
      if newborn.marking is :marked(labels) and run.keeping(newborn.process) is :not_kept {
        return Sighting { process: newborn.process, labels }
      }
    }
  }

  none
}
