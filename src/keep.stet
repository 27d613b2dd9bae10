// Decides whether a marked process is one that the user asked to keep.
import system
import ./processes { CommandLine, Pid, Processes }

// A kept process comes with its command. One is `undecided` if its command line is blank or can't
// be read. It may be a kept helper in the middle of an exec, so it can't be signaled yet.
pub type Keeping = kept(Text) | not_kept | undecided

pub fn decide(pid: Pid, texts: [Text]) -> Keeping {
  // Without --keep, nothing changes.
  claim if texts.is_empty() { result is :not_kept and Processes.command_line never called }

  claim (result is :kept(_))
    == (last Processes.command_line(pid) returned :ok(line) and matches(line, texts))

  // A helper is never given up because a read failed, or once it has been seen to match.
  claim if result is :not_kept and not texts.is_empty() {
    last Processes.command_line(pid) returned :ok(_)
  }

  claim every Processes.command_line(_) returned answer {
    result is :kept(_) or not (answer is :ok(line) and matches(line, texts))
  }

  // Nor is any other spared, if it shows a command line.
  claim if result is :undecided { Processes.command_line(pid) never returned :ok(_) }

  if texts.is_empty() { return :not_kept }
  :ok(line) = Processes.command_line(pid) else return :undecided
  if matches(line, texts) { :kept(line.text()) } else { :not_kept }
}

fn matches(line: CommandLine, texts: [Text]) -> Bool {
  spaced = (line.arguments.strip_suffix("\0") else line.arguments).replace("\0", " ")
  texts.any(text => spaced.contains(system.raw_name_bytes(text)))
}
