import ./fake_machine { FakeMachine, Profile }

with Processes = FakeMachine {}

fn is_match(arguments: [u8], text: Text) -> Bool { matches(CommandLine { arguments }, [text]) }

test "a text can be any part of the line, but case matters and there are no wildcards" {
  line = "cached\0--port\09000\0"
  expect is_match(line, each("cached", "d --p", "cached --port 9000"))
  expect not is_match(line, each("Cached", "cached*", "c.ched", "d--p", " cached", "9000 "))
}

// Nothing is trimmed, cut or replaced first.
expect is_match(" a\0\0b\n\0", " a  b\n")
expect is_match("a\0\0", "a ")
expect is_match("{"x".repeat(5000)}\0cache\0", "x cache")
expect is_match("cached: idle", "idle")
expect is_match(['a', 0xff, 0], system.decode_file_name(['a', 0xff]))
expect not is_match(['a', 0xff, 0], "a\u{fffd}")

type Letter = a | b | space
type Word = List<Letter> where it.size <= 3

fn spelled(word: Word) -> Text {
  word.map(letter => if letter == :space { " " } else { letter.name }).join("")
}

test "a line matches if its arguments, joined by spaces, contain any text" (
  words: List<Word>,
  sought: List<Word>,
) {
  texts = sought.map(word => spelled(word))
  line = CommandLine { arguments: words.map(word => "{spelled(word)}\0").join("").into_bytes() }
  joined = words.map(word => spelled(word)).join(" ")
  expect matches(line, texts) == texts.any(text => joined.contains(text))
}

test "without --keep, nothing is read" {
  expect decide(Processes.spawn(Profile { command: :daemon }).pid, []) == :not_kept
  expect Processes.command_line never called
}

test "a command line that can't be read settles nothing" {
  pid = Processes.spawn(Profile { command: :daemon }).pid
  Processes.command_line.answer_next(each(:unreadable, :timed_out))
  expect decide(pid, ["cached"]) == :undecided

  Processes.all[0].blank_until = Clock.monotonic() + 1h
  expect decide(pid, ["cached"]) == :undecided
}

test "a program with no arguments matches nothing" {
  expect decide(Processes.spawn(Profile { command: :nameless }).pid, ["cached"]) == :not_kept
}
