// Words the outcome of a sweep, for people and for programs.
import json { Json }
import printf
import unix { SignalKind }
import ./labels { Label }
import ./suite { Ending }
import ./survey { Kept, LeftRunning, Spared, Survey }
import ./sweep { Outcome, Straggler }
import ./verdict

// What became of a straggler. `word` is for the file, and `text` for the printed report.
table Fate          | word: FateWord | text: Str {
  exited_by_itself  | :exited        | "exited by itself"
  exited_when_asked | :asked         | "exited when asked"
  killed            | :killed        | "killed"
  outlived_kill     | :survived      | "SURVIVED, even after SIGKILL"
  out_of_reach      | :survived      | "SURVIVED, as we may not signal it"
  unconfirmed       | :survived      | "SURVIVED, as its marker could no longer be confirmed"
  found_too_late    | :survived      | "SURVIVED, as it was found too late"
}

// What --report writes.
pub data Record {
  suite_status: u8?,
  status: u8,
  interrupted: Text?,
  failed: Bool,
  gave_up: Bool,
  stragglers: List<StragglerRecord>,
  kept: List<ProcessRecord>,
  left_running: List<ProcessRecord>,
  uninspected: Int,
  note: Text,
}

pub data StragglerRecord { pid: Int, command: Text, labels: Map<Text, Text>, fate: FateWord }
pub data ProcessRecord { pid: Int, command: Text }
pub type FateWord = exited | asked | killed | survived

pub Record is Json { writes_null = true }

const caveat = "a process that wiped or overwrote its environment, or hides it, can slip past"

const unknown_command = "(unknown command)"

// A command line can run to megabytes, and its start is enough to recognize it.
const shown_bytes = 200

fn fate(straggler: Straggler) -> Fate {
  claim (result.word == :survived) == not straggler.has_ended

  if straggler.has_ended {
    return match straggler.pressure {
      :untouched => :exited_by_itself
      :asked => :exited_when_asked
      :killed => :killed
    }
  }

  if straggler.pressure == :killed { return :outlived_kill }
  match straggler.last_delivery {
    some(:refused) => :out_of_reach
    some(:unconfirmed | :ended) => :unconfirmed
    some(:sent) | none => :found_too_late
  }
}

pub fn lines(outcome: Outcome, has_failed: Bool) -> List<Text> {
  // Each straggler has its line, and the report owns up to what it may have missed.
  claim every index, straggler in outcome.stragglers {
    result.get(index + 1) == straggler_line(straggler)
  }

  claim if outcome.last_survey is some(survey) {
    every index, helper in survey.kept {
      result.get(outcome.stragglers.size + 2 + index) == kept_line(helper)
    }
  }

  claim outcome.went_quiet or result.has("WARNING: the sweep gave up, and more may be running")
  claim result.last() == "note: {caveat}"
  claim if has_failed {
    result.get(result.size - 2) == "FAILED: the suite left processes behind"
  }

  var lines: List<Text> = [summary(outcome.stragglers)]
  for straggler in outcome.stragglers { lines.push(straggler_line(straggler)) }

  match outcome.last_survey {
    none => lines.push("WARNING: /proc couldn't be listed")
    some(survey) => lines.append(kept_lines(survey.kept) + untargeted(survey))
  }

  if not outcome.went_quiet {
    lines.push("WARNING: the sweep gave up, and more may be running")
  }

  if has_failed { lines.push("FAILED: the suite left processes behind") }
  lines.push("note: {caveat}")
  lines
}

fn straggler_line(straggler: Straggler) -> Text {
  labels = straggler.labels.map(label => label_text(label)).join("")
  "  pid {straggler.process.pid} {fate(straggler).text}: {shown_command(straggler.command_line)}{labels}"
}

fn label_text(label: Label) -> Text {
  " [{printf.replace_control_chars(label.name)}={shown_value(label)}]"
}

fn summary(stragglers: [Straggler]) -> Text {
  if stragglers.is_empty() { return "no marked stragglers found" }
  survivors = stragglers.count(straggler => not straggler.has_ended)
  found = "{stragglers.size.with_noun("straggler", "stragglers")} found"
  if survivors == 0 { "{found}, none survived" } else { "{found}, {survivors} SURVIVED" }
}

fn kept_lines(kept: [Kept]) -> List<Text> {
  if kept.is_empty() { return [] }
  heading = "{kept.size.with_noun("process", "processes")} kept"
  [heading] + kept.map(helper => kept_line(helper))
}

fn kept_line(helper: Kept) -> Text {
  "  pid {helper.process.pid} kept: {shown_command(helper.command_line)}"
}

fn untargeted(survey: Survey) -> List<Text> {
  var lines = List<Text>()
  if not survey.left_running.is_empty() {
    lines.push(
      "{survey.left_running.size.with_noun("other descendant", "other descendants")} LEFT RUNNING"
    )
  }

  for left in survey.left_running { lines.push(left_running_line(left)) }

  if survey.hidden_count > 0 {
    lines.push(
      "{survey.hidden_count.with_noun("new process", "new processes")} couldn't be inspected"
    )
  }

  lines
}

fn left_running_line(left: LeftRunning) -> Text {
  reason = match left {
    :spared(Spared { marking: :unmarked, .. }) => "has no marker"
    :spared(Spared { marking: :unreadable, .. }) => "hides its environment"
    :spared(_) | :may_be_kept(_) => "may be marked, but was starting, exiting or stuck"
  }

  "  pid {left.process().pid} {reason}: {left_running_command(left)}"
}

fn left_running_command(left: LeftRunning) -> Text {
  match left {
    :spared(spared) => shown_command(spared.command_line)
    :may_be_kept(_) => unknown_command
  }
}

pub fn record(
  outcome: Outcome,
  has_failed: Bool,
  ending: Ending?,
  interruption: SignalKind?,
) -> Record {
  claim result.failed == has_failed and result.status == verdict.status(ending, has_failed, false)
  claim result.suite_status == ending.map(known => known.exit_code())
  claim result.gave_up == (not outcome.went_quiet or outcome.last_survey is none)
  claim result.stragglers.size == outcome.stragglers.size
  claim every index, straggler in outcome.stragglers {
    result.stragglers[index].pid == straggler.process.pid
      and (result.stragglers[index].fate == :survived) == not straggler.has_ended
  }

  claim if outcome.last_survey is some(survey) {
    result.kept.size == survey.kept.size
      and every index, helper in survey.kept { result.kept[index].pid == helper.process.pid }
  }

  // With no survey there's nothing to list, and `gave_up` says so.
  survey = outcome.last_survey else Survey {}
  Record {
    suite_status: ending.map(known => known.exit_code()),
    // Nobody reads this unless it was written.
    status: verdict.status(ending, has_failed, has_write_error: false),
    interrupted: interruption.map(signal => signal_name(signal)),
    failed: has_failed,
    gave_up: outcome.has_warning(),
    stragglers: outcome.stragglers.map(straggler => straggler_record(straggler)),
    kept: survey.kept.map(helper => ProcessRecord {
      pid: helper.process.pid,
      command: shown_command(helper.command_line),
    }),
    left_running: survey.left_running.map(left => ProcessRecord {
      pid: left.process().pid,
      command: left_running_command(left),
    }),
    uninspected: survey.hidden_count,
    note: caveat,
  }
}

fn straggler_record(straggler: Straggler) -> StragglerRecord {
  var labels = Map<Text, Text>()
  for label in straggler.labels { labels[label.name] = shown_value(label) }
  StragglerRecord {
    pid: straggler.process.pid,
    command: shown_command(straggler.command_line),
    labels,
    fate: fate(straggler).word,
  }
}

pub fn signal_name(signal: SignalKind) -> Text { "SIG{signal.name.upper_ascii()}" }

fn shown_command(command_line: Str) -> Text {
  if command_line.is_empty() { unknown_command } else { shown(command_line) }
}

fn shown_value(label: Label) -> Text { shown(label.value.utf8_lossy()) }

// A process chooses its own command line and variables, so they mustn't be able to forge a line of
// the report.
fn shown(text: Str) -> Text {
  start = printf.replace_control_chars(text.first_bytes(shown_bytes))
  if text.size > shown_bytes { "{start}..." } else { start }
}
