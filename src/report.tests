import ./samples { finished, given_up, identity, kept, spared, straggler }

const note = "note: a process that wiped or overwrote its environment, or hides it, can slip past"

expect lines(finished(), false) == ["no marked stragglers found", note]

expect lines(given_up(), false)[1] == "WARNING: /proc couldn't be listed"

test "names each straggler, and what became of it" {
  stragglers: List<Straggler> = [
    Straggler { ..straggler(11, ""), has_ended: true },
    Straggler { ..straggler(12, "redis-server"), pressure: :asked, has_ended: true },
    Straggler { ..straggler(13, "sleep 60"), pressure: :killed, has_ended: true },
    Straggler { ..straggler(14, "cp /mnt/a b"), pressure: :killed },
    Straggler { ..straggler(15, "dockerd"), last_delivery: :refused },
    Straggler { ..straggler(16, "nginx"), pressure: :asked, last_delivery: :unconfirmed },
    straggler(17, "worker"),
  ]

  expect lines(given_up(stragglers, Survey { hidden_count: 2 }), false) == [
    "7 stragglers found, 4 SURVIVED",
    "  pid 11 exited by itself: (unknown command)",
    "  pid 12 exited when asked: redis-server",
    "  pid 13 killed: sleep 60",
    "  pid 14 SURVIVED, even after SIGKILL: cp /mnt/a b",
    "  pid 15 SURVIVED, as we may not signal it: dockerd",
    "  pid 16 SURVIVED, as its marker could no longer be confirmed: nginx",
    "  pid 17 SURVIVED, as it was found too late: worker",
    "2 new processes couldn't be inspected",
    "WARNING: the sweep gave up, and more may be running",
    note,
  ]
}

test "names the descendants that weren't targets" {
  survey = Survey {
    left_running: [
      spared(11, :unmarked, "nginx: master"),
      spared(12, :unreadable, "ssh-agent"),
      spared(13, :undecided),
      :may_be_kept(identity(14)),
    ],
  }

  expect lines(finished([], survey), false) == [
    "no marked stragglers found",
    "4 other descendants LEFT RUNNING",
    "  pid 11 has no marker: nginx: master",
    "  pid 12 hides its environment: ssh-agent",
    "  pid 13 may be marked, but was starting, exiting or stuck: (unknown command)",
    "  pid 14 may be marked, but was starting, exiting or stuck: (unknown command)",
    note,
  ]
}

test "names the kept processes just after the stragglers" {
  survey = Survey {
    kept: [kept(13, "cached --port 9000"), kept(12, "a\n{"x".repeat(200)}")],
    left_running: [spared(14, :unmarked, "cached")],
  }

  outcome = finished([Straggler { ..straggler(11, "sleep 8"), has_ended: true }], survey)
  expect lines(outcome, false) == [
    "1 straggler found, none survived",
    "  pid 11 exited by itself: sleep 8",
    "2 processes kept",
    "  pid 13 kept: cached --port 9000",
    "  pid 12 kept: a\u{fffd}{"x".repeat(198)}...",
    "1 other descendant LEFT RUNNING",
    "  pid 14 has no marker: cached",
    note,
  ]
}

test "every report admits its survivors and its blind spot" (outcome: Outcome, has_failed: Bool) {
  report = lines(outcome, has_failed)
  for index, each_one in outcome.stragglers {
    expect report[index + 1].starts_with("  pid {each_one.process.pid} SURVIVED")
      == not each_one.has_ended
  }

  expect report.last() == note
  expect (report[report.size - 2] == "FAILED: the suite left processes behind") == has_failed
  expect report.all(line => not line.contains("\n"))
}

expect shown("a\nb\r") == "a\u{fffd}b\u{fffd}"
expect shown("é".repeat(101)) == "{"é".repeat(100)}..."

test "labels are cut and cleaned as command lines are, but an empty one stays empty" {
  labels: List<Label> = [
    Label { name: "A\n", value: ['a', '\n', 0xff] },
    Label { name: "B", value: [] },
    Label { name: "C", value: "x".repeat(201).bytes },
  ]

  expect straggler_line(Straggler {
    ..straggler(11, "sleep 8"),
    labels,
    pressure: :killed,
    has_ended: true,
  }) == "  pid 11 killed: sleep 8 [A\u{fffd}=a\u{fffd}\u{fffd}] [B=] [C={"x".repeat(200)}...]"
}

test "the record, the printed lines and the verdict agree" (outcome: Outcome, ending: Ending?) {
  has_failed = verdict.has_failed(:survivors, outcome, none)
  printed = lines(outcome, has_failed)
  saved = json.decode<Record>(json.encode(record(outcome, has_failed, ending, none)))

  expect saved.failed == printed.any(line => line.starts_with("FAILED: "))
  expect saved.gave_up == printed.any(line => line.starts_with("WARNING: "))
  expect (saved.uninspected > 0)
    == printed.any(line => line.starts_with("{saved.uninspected.with_commas()} new "))
  listed = printed.filter(line => line.starts_with("  pid "))
  expect listed.size == saved.stragglers.size + saved.kept.size + saved.left_running.size
  for index, one in saved.stragglers {
    words = match one.fate {
      :exited => "exited by itself"
      :asked => "exited when asked"
      :killed => "killed"
      :survived => "SURVIVED"
    }

    expect listed[index].starts_with("  pid {one.pid} {words}")
      and listed[index].contains(": {one.command}")
  }

  for index, one in saved.kept + saved.left_running {
    line = listed[saved.stragglers.size + index]
    expect line.starts_with("  pid {one.pid} ") and line.ends_with(": {one.command}")
    expect line.starts_with("  pid {one.pid} kept: ") == (index < saved.kept.size)
  }

  has_survivor = saved.stragglers.any(one => one.fate == :survived)
  expect saved.failed == (has_survivor or saved.gave_up or not saved.left_running.is_empty())
  expect (saved.status == 0) == (saved.suite_status == 0 and not saved.failed)
}

test "a suite that survived has no status" {
  expect json.encode(record(given_up(), false, none, :term))
    .starts_with(`{"suite_status":null,"status":125,"interrupted":"SIGTERM",`)
}
