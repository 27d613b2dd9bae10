# sweep

`sweep` runs a test suite on Linux, and then stops the background processes that the suite left
behind. Such a *straggler* can hold a port or a lock, and make tomorrow's run fail. The sweeper
names each one, and passes along the suite's exit status.

## Getting started
Build it, and put it in front of your test command. This suite leaves a `sleep` behind and fails:

    stet release -o out/sweep
    out/sweep sh -c 'setsid sleep 600 & sleep 1; exit 3'

That exits with 3, and prints this on standard error, with a process number of its own:

    sweep: 1 straggler found, none survived
    sweep:   pid 4711 exited when asked: sleep 600
    sweep: note: a process that wiped or overwrote its environment, or hides it, can slip past

In a CI job, you may want a leak to fail the build, and to know which test caused it. Here the suite
passes, but a test that sets the variable `TEST` leaks:

    out/sweep --fail-on stragglers --label TEST --report sweep.json \
      sh -c 'TEST=test_login setsid sleep 600 & sleep 1'

That exits with 123, saves its findings in sweep.json, and prints this:

    sweep: 1 straggler found, none survived
    sweep:   pid 4711 exited when asked: sleep 600 [TEST=test_login]
    sweep: FAILED: the suite left processes behind
    sweep: note: a process that wiped or overwrote its environment, or hides it, can slip past

## How it works
1. The sweeper starts the suite with one more variable, `SWEEP_RUN_<random id>=1`. This is the
   *marker*, which the suite's processes inherit even if they detach. If your test runner filters
   the environment, as tox and Bazel do, have it pass on `SWEEP_RUN_*`.
2. When the suite ends, the sweeper looks through /proc for new processes with exactly that marker.
   They get SIGTERM (and SIGCONT), a grace period to exit, and then SIGKILL.
3. It looks again until nothing more turns up. Newcomers get a second grace period, and any after
   those are killed on sight. After five seconds of that, it gives up with a `WARNING`.
4. It names each straggler, with `SURVIVED` beside any that's still running. A descendant that has
   no marker is never signaled, and is listed as `LEFT RUNNING`.

Runs can be nested. An inner run sweeps only its own processes, and the outer run covers them too.

**An interrupted run is still swept.** On SIGINT, SIGTERM, SIGHUP or SIGQUIT, the suite gets that
signal and a grace period to shut down. If the signal went to the whole process group, as Ctrl-C
does, the sweeper waits for the group's marked processes too, within that same period.

Each of those signals, and SIGUSR1, SIGUSR2 and SIGALRM, reaches the suite's own process once. To
tell whether the suite already has one, the sweeper keeps a second process in its group, the
*witness*, which `ps -f` shows as `signal-witness`.

**The exit status is the suite's,** or 128 plus the signal that killed it. If that was SIGINT, the
sweeper dies of it too. Its own codes are 123 for a leak under `--fail-on`, 126 if the command
couldn't be run, 127 if it wasn't found, and 125 for any other failure, such as a bad option. They
never replace a failing suite's status.

## Options
The usage is `sweep [OPTION...] COMMAND [ARGUMENT...]`.

**`--grace TIME`** sets the grace period, which is 3s by default.

**`--settle TIME`** waits up to that long after the suite, for its marked processes to exit by
themselves. Those that do aren't listed. By default there's no wait.

**`--fail-on survivors`** fails the run if the report says `SURVIVED`, `LEFT RUNNING` or `WARNING`.
**`--fail-on stragglers`** also fails it if any straggler had to be signaled, apart from an
interrupted suite's own process.

**`--keep TEXT`** leaves a marked process running if its command line contains TEXT, and can be
repeated. Case matters, and there are no wildcards. A kept process is listed in the report, but it
doesn't hold up `--settle` or fail the run. Start such a daemon as in `setsid cached > log 2>&1 &`,
so that it gets no Ctrl-C and doesn't hold the suite's output open.

**`--label NAME`** shows each straggler's value of that variable, and can be repeated.

**`--report FILE`** also writes the report as one JSON object. An old FILE is removed before the
suite starts, and the new one appears whole or not at all. A run that would have passed exits with
125 if it can't write the file. Runs can share FILE, and the last to write wins.

| Field | Value |
|-|-|
| `suite_status` | The suite's code, 128 plus its signal, or null if it survived |
| `status` | The sweeper's, counted likewise |
| `interrupted` | Null, or a name such as "SIGTERM" |
| `failed`, `gave_up` | Whether there's a `FAILED` line, and a `WARNING` |
| `stragglers` | Each has a `pid`, `command`, `labels` and `fate`, which is "exited" (by itself), "asked", "killed" or "survived" |
| `kept`, `left_running` | Each has a `pid` and `command` |
| `uninspected` | How many new processes couldn't be inspected |
| `note` | The closing note |

## Limits
**What it can miss**
- A process that wiped its environment slips past. So does one that overwrote it to set its title,
  as nginx does, or that hides it, as ssh-agent does from all but root. It's only listed if it's a
  descendant of the suite, and `--keep` doesn't apply to it.
- A straggler that keeps forking away can be missed below a kept helper that adopts orphans, such as
  a supervisor. In trials, one that paused a millisecond between forks was stopped in 30 runs of 30.
  One with no pause was still running after all 30, and 22 of those exited 0. **The report can then
  look clean.** A process that lives for only a millisecond or so, and that a kept helper reaps, can
  be missed too.
- A process whose command line can't be read is listed as "(unknown command)".
- /proc shows the environment that a program started with. So a process that a runner only forked
  has no label for a variable that the runner set later.

**What it can harm**
- Without `--settle`, the sweep can cut off a passing suite's log compressor, as in
  `exec > >(gzip > out.gz)`.
- A kept daemon that logs through a pipe dies if the reader is swept. Sweeping its child can upset
  it too, and if it keeps replacing the child, the sweep gives up. Give the reader or the child a
  `--keep` of its own.
- A wrapper that's slow to start a daemon can be swept before `--keep` matches it. Give it time with
  `--settle`.
- In `sweep timeout 600 sh -c ...`, the sweeper can't know of the signal that `timeout` sends, and
  may cut a teardown short. Write `timeout 600 sweep ...`.

**What can fail a clean run under `--fail-on`**
- A kept helper under a sweeper of its own does, since the inner witness is `LEFT RUNNING`.
- So can a kept daemon that keeps leaving orphans, even if they match. They can't be told from a
  straggler that keeps forking away, so the sweep may give up.

**Signals**
- An interruption during the sweep isn't reported.
- A second interruption is ignored. So if a job runner signals the sweeper and later its group, a
  teardown behind a shell can be cut short.
- Other fatal signals, such as SIGABRT, SIGXCPU and SIGKILL, end the sweeper with no sweep or
  report.
- A signal that reaches both the sweeper and the witness within 50 ms counts as one to the group,
  and isn't passed on. So the suite misses one that's sent to just those two, as by
  `kill $(pidof sweep)` or `killall /path/to/sweep`. It also misses one to the sweeper alone that
  comes within 50 ms of the same signal to the group. An interrupted run is still swept.
- A signal arrives twice if it's sent to the sweeper and the suite, but not the witness. So does one
  to the group if the witness couldn't start, was killed or takes over two seconds to answer, and
  then only the suite's own process is waited for.
- A signal can be misjudged on a busy machine, or just as the suite starts or changes its group.

## What's proved, and what's only tested
In short, the compiler proves that the sweeper signals a process that it has found only after
checking that it's still the same process, and has this run's marker. It proves that the report
calls a straggler stopped only if it was seen to be gone, and that the exit code it works out keeps
a suite's failure. That it finds every straggler, and stops it in good time, is only tested.

The proofs go by what the system answers. Reading /proc correctly is only tested, and so is telling
a process with no marker from one that's starting a program or exiting, which "may be marked".

**Who is signaled.** An environment matches if, and only if, one whole entry of it is the marker
that the suite was started with. The start time and environment are read again before each signal of
a sweep, and the system is given that start time along with the number. The only other signals come
from the code for the suite's own process and the witness, and the suite's never go to its group.
That the marker is unique, and lands in the suite's environment, is only tested.

**The report.** Every suite that starts is followed by a sweep and a report, unless the sweeper
panics, hangs or is killed. A pass over /proc checks each new process that it can identify, unless
an earlier pass of the same search saw that number's process to be old or gone. It lists each marked
one as to be swept, as kept or as one that "may be marked". Each that the last search found to sweep
is in the report, and no straggler is ever dropped from it. Unless it has a `WARNING`, every
straggler has ended, and the last search found nothing to sweep and nothing that "may be marked".
The sweep never gives up for lack of time alone, and the report always ends with its note. The rest
of its wording, the summary's count, the `LEFT RUNNING` list and printing it are only tested.

**The exit code.** Only a suite's 0 is replaced: by 123 if the run failed, or else by 125 if the
file couldn't be written. A run fails only with `--fail-on`, and exactly by the rules above. Exiting
with that code, using the level that you chose, recording which stragglers were signaled and telling
which is the suite's own process are only tested.

**The file.** With `--report`, writing it is tried if, and only if, the suite started. It's made
from the same findings as the printed report, and has the same stragglers, survivors and kept
processes, and the exit code. Its other contents, its JSON, that it appears whole and that runs can
share it are only tested.

**Keeping.** With `--keep`, no process but the suite's own is signaled unless its command line was
read and didn't match, though it may have changed since. A process is kept only if its command line
matched, and never once it's a straggler. The rest is only tested, including what counts as a match,
that a matching helper is always named and fails nothing, and that a busy one hides no straggler.

**Labels.** Each label that's read has a name that was asked for, and comes from the environment in
which that very process's marker was found. That none is missed, their order, and carrying them from
the option to the report are only tested.

**Waiting.** The suite is waited for until it ends or is interrupted, and a signal that was found to
be ignored at the start never interrupts it. Nothing is swept during `--settle`, or after an
interruption to the group until the group has been waited for. Each of those waits ends only at its
deadline or after finding nothing to wait for, or for `--settle`, at an interruption. That the
deadlines are right, and that no wait lasts longer than it must, are only tested.

**Passing signals on.** Whether to pass a signal on is decided at most once, by the witness's 50 ms
rule, and up to the first interruption the suite is sent only what was decided. That each signal is
noticed, and so reaches the suite once, is only tested.

**The tests** run generated mixes of simulated processes, with reads of /proc that are late or fail.
The scripts in test/, which need Python 3, try the built program on real ones. Between them they
also cover grace periods, cancelled jobs, floods of signals, reaping, and nested and neighboring
runs. Some things are only simulated: reused process numbers, processes that can't be read, signaled
or killed, reads that never return, running out of threads, an endless flood of orphans, and a
witness that can't start or doesn't answer. Run it all with `stet prove` and `stet test --scripts`.

**Checked as it runs** are the arithmetic and indexes that the compiler couldn't prove safe, that
each process that the sweep signals is in its list, and that the suite is reaped only once. If such
a check fails, the sweeper stops with 101, and may not have swept.
