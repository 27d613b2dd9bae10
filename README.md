# sweep

Runs a test suite, then finds and stops the background processes that it left behind. For Linux.

    stet release -o out/sweep
    out/sweep sh -c 'setsid sleep 600 & sleep 1; exit 3'

That exits with 3, and prints this on standard error:

    sweep: 1 straggler found, none survived
    sweep:   pid 4711 exited when asked: sleep 600
    sweep: note: a process that wiped or overwrote its environment, or hides it, can slip past

The usage is `sweep [OPTION...] COMMAND [ARGUMENT...]`. A bad value gives 125, and starts no suite.

| Option | What it does |
|-|-|
| `--grace TIME` | Sets the grace period, which is 3s by default |
| `--settle TIME` | Lets processes exit by themselves before the sweep |
| `--fail-on survivors` or `stragglers` | Lets a leak fail the run |
| `--keep TEXT` | Leaves a process running if its command line contains TEXT |
| `--label NAME` | Shows each straggler's value of that variable |
| `--report FILE` | Also writes the report as JSON |

## What it does
1. It runs the command with one more variable, `SWEEP_RUN_<random id>=1`. That's the marker. If your
   test runner filters the environment, as tox and Bazel do, have it pass on `SWEEP_RUN_*`.
2. On SIGINT, SIGTERM, SIGHUP or SIGQUIT, the suite gets that signal and a grace period to shut down.
   If it went to the sweeper's process group, or was typed at the terminal, that one grace period
   also covers every marked process in the group, even one that's kept or starts meanwhile. Nothing
   is swept until they and the suite have all ended, or the time is up. Detached helpers aren't
   waited for.
3. Then, or when the suite ends, it looks through /proc for new processes that have exactly that
   entry in their environment. Unless they're kept, they get SIGTERM (and SIGCONT), a grace period,
   and then SIGKILL.
4. It looks again until nothing more turns up, and no descendant is still starting a program or
   exiting. Newcomers get a second grace period, and any after those are killed on sight. If five
   seconds of that don't settle things, it gives up and says so, unless its looks are just slow and
   are finding nothing.
5. It names each straggler, with `SURVIVED` beside any that's still running.

Runs can be nested. An inner run sweeps only its own processes, and the outer run covers them too.

**A process that wiped its environment slips past.** So does one that overwrote it to set its title,
as nginx does, or that hides it, as ssh-agent does from all but root. These are never signaled. Those
that are descendants of the suite are listed as `LEFT RUNNING`.

**The exit status is the suite's,** even if something survived, unless `--fail-on` or `--report`
replaces a 0. If a signal killed the suite, it's 128 plus the signal's number, but for SIGINT the
sweeper dies of that signal too. Its own codes are 127 if the command wasn't found, 126 if it
couldn't be run, 123 for a leak, and 125 for any other failure.

## Options
**`--settle TIME`** waits, after a suite that ends uninterrupted, until no marked process is left or
TIME is over. That covers detached processes, and those that start meanwhile. Nothing is signaled in
the wait, and what exits in it isn't listed. An interruption ends the wait, is reported and leaves
the status alone. If it went to the whole group, the group's marked processes still get their grace
period, as in step 2. Other signals don't end the wait. By default there's none.

**`--fail-on survivors`** fails the run if a straggler `SURVIVED`, a descendant is `LEFT RUNNING` or
the report has a `WARNING`. Processes that "couldn't be inspected" don't count.
**`--fail-on stragglers`** also fails it for any straggler that was signaled, except an interrupted
suite's own process. A failed run prints `sweep: FAILED: the suite left processes behind` just before
the closing note, and a status of 0 becomes 123.

**`--keep TEXT`** keeps a marked process whose command line contains TEXT, and can be repeated.
That's the whole line, with a space between arguments. Case matters, there are no wildcards, and
TEXT may start with a dash but can't be empty. A kept process isn't signaled, doesn't hold up
`--settle` and fails no `--fail-on`. Those still running at the end are listed, oldest first:

    sweep: no marked stragglers found
    sweep: 1 process kept
    sweep:   pid 4711 kept: cached --port 9000

- Each process goes by its own command line at the time, and a straggler stays one. If a wrapper is
  slow to start the daemon, give it time with `--settle`.
- A daemon's child is swept unless it matches too. If the daemon keeps replacing it, the sweep gives
  up with a `WARNING`, so give the child a `--keep` of its own. A daemon whose processes all match
  can be as busy as it likes.
- **But a daemon that keeps leaving orphans may still get the `WARNING`,** even if they match.
  Orphans that keep exiting can't be told from a straggler that keeps forking away.
- A process that lives for only a millisecond or so, and that a kept helper reaps, can be missed. So
  can a straggler that keeps forking away below a kept helper that adopts orphans, such as a
  supervisor.
- A subshell of `sh -c 'cached & ...'` has that whole script as its command line, so it matches
  `cached`. The suite's own process is never kept.
- A descendant with no marker is `LEFT RUNNING`, whatever its command. An outer run goes by its own
  options.
- A helper that hasn't detached still gets a Ctrl-C, and is then waited for as in step 2. If it
  outlasts the grace period, it's kept. One that holds the suite's output keeps a pipe open. So
  start it as in `setsid cached > log 2>&1 &`.

**`--label NAME`** shows a variable as it was when each straggler was first found, and can be
repeated. A missing variable is left out. Values are cut to 200 bytes and cleaned, as commands are.

    sweep:   pid 4711 killed: sleep 600 [TEST=test_login] [SHARD=2]

/proc shows the environment that a program was started with. So a process that a runner only forked,
with no exec, doesn't show a variable that the runner set while it ran.

**`--report FILE`** writes one JSON object after the sweep, with commands and values as printed:

| Field | Value |
|-|-|
| `suite_status` | The suite's code, 128 plus its signal, or null if it survived |
| `status` | The sweeper's, counted likewise |
| `interrupted` | Null, or a name such as "SIGTERM" |
| `failed`, `gave_up` | Whether there's a `FAILED` line, and a `WARNING` |
| `stragglers` | In the printed order, each with `pid`, `command`, `labels` and `fate` |
| `kept` | In the printed order, each with `pid` and `command` |
| `left_running` | Each with `pid` and `command` |
| `uninspected` | How many processes couldn't be inspected |
| `note` | The closing note |

A `fate` is "exited" (by itself), "asked", "killed" or "survived". An old FILE is removed before the
suite starts, and the new one appears whole or not at all. If FILE can't be created, or is anything
but a regular file, such as a link, the sweeper exits with 125 and starts no suite. If writing fails
at the end, it says so, and a status of 0 becomes 125.

Runs can share FILE. None waits for another or fails because of it, and the last to write wins. Each
still removes FILE as it starts, so read it once they've all ended.

## Signals
One SIGINT, SIGTERM, SIGHUP, SIGQUIT, SIGUSR1, SIGUSR2 or SIGALRM reaches the suite's own process
once, whether it's sent to the sweeper alone, sent to its process group or typed at the terminal.
Nothing is passed on to the suite's other processes. The sweep's own signals are separate.

**A SIGINT, SIGQUIT or SIGTERM that was ignored when the sweeper started isn't an interruption,** as
with Ctrl-C after a script's `sweep ... &`. The suite starts with it ignored too. Like SIGUSR1, it
still reaches the suite once, but starts no grace period and no sweep.

A signal doesn't say who else got it. So while the suite runs, the sweeper keeps a second process in
its group, which `ps -f` shows as `signal-witness`. **The rule is that a signal is passed on, 50 ms
later, unless the witness got it too within 50 ms and the suite is in the sweeper's group.** That
also suits `timeout`, `pkill sweep`, and a tool that signals all of a job's processes in quick
succession. Its limits are:
- A signal to the sweeper alone, within 50 ms of the same signal to the group, counts as that one.
  The times are those at which the sweeper notices each, which on a busy machine can be late.
  When the 50 ms are up it asks the witness once more, and that answer counts, however late it is.
- A signal to the sweeper and the witness, but not the suite, looks like one to the group, and isn't
  passed on. `pidof sweep` and `killall /path/to/sweep` go by the program's file, and find both. An
  interrupted run is still swept.
- A signal to the sweeper and the suite, but not the witness, arrives twice. So does one to the
  group, if the witness couldn't start, was killed or takes over two seconds to answer.
- A signal can be misjudged if it comes at the very moment that the suite starts or changes its group.
- A second interruption is ignored, and starts no wait for the group. So if a job runner signals the
  sweeper and later its group, a teardown behind a shell can be cut short.

The witness stays through `--settle`, since it also tells whether an interruption went to the group,
with the same limits. So without a witness, only the suite's own process is waited for.

**The sweeper can't know of signals that the suite sends by itself.**
In `sweep timeout 600 sh -c ...`, `timeout` signals a group of its own and
exits with the shell, and the sweep may then cut a teardown short. Write `timeout 600 sweep ...`.

**Other fatal signals, such as SIGABRT, SIGXCPU and SIGKILL, end the sweeper with no sweep and no
report.**

## What's proved
The proofs go by what the system answers. None says that /proc is read or parsed correctly.

A *look* is a pass over /proc, and up to two quick ones more if a process ended before it could be
read. A process that's starting a program or exiting shows no environment, so a look should wait a
little for it, and then list it as one that "may be marked". Telling it from a process that has no
marker is only tested, with each read of /proc at any stage of an exec.

**Who is signaled**
- An environment matches if, and only if, one whole entry of it is the marker. The sweep goes by the
  same marker that the suite is started with. That it's unique, and lands in the suite's
  environment, is only tested.
- Before each signal of a sweep, the process's start time and environment have been read again, and
  both matched. The system is given that start time along with the number, and the signal counts as
  sent only if the system says so.
- The only other signals come from the code for the suite's own process and the witness, which are
  the sweeper's children. The suite's never go to its group.

**What's reported**
- Every suite that starts is followed by a sweep and a report, unless the sweeper panics, hangs or
  is killed first. The last sweep comes after the suite has ended, or couldn't be killed.
- A pass checks the environment of each new process that it can identify, unless an earlier pass saw
  that number's process to be old or gone. Each that it finds marked is to be swept, is kept or "may
  be marked". Without `--keep`, all that a look finds marked are to be swept.
- Each process that a look's last pass listed stays listed, unless it's then seen to have ended. One
  that "may be marked" is called unmarked or hidden only after another read of its environment.
- Each process that the last look found to sweep has a line in the report, and a straggler that has
  been listed is never dropped.
- Unless the report warns that the sweep gave up, every straggler has ended, and the last look found
  nothing to sweep and nothing that "may be marked".
- The sweep doesn't give up for lack of time alone. If it gives up, its last look failed, or found a
  process to sweep, one that "may be marked", a straggler that hadn't ended or an orphan that had.
- A straggler counts as stopped only if it was checked, and its number was free, a zombie's or
  another process's. Any other counts as a survivor.
- The report ends with the note on what can slip past. The proofs stop at the report's lines, so
  their wording, the summary's count and printing them are only tested.

**The exit code**
- The code that's computed is the one that the system gave for the suite, or 128 plus its signal.
  Only a 0 is replaced: by 123 if the run failed, or else by 125 if the file couldn't be written. If
  the suite never started or wasn't seen to end, it's 125, 126 or 127. Exiting with it is only
  tested.
- A run fails only with `--fail-on`, and exactly by the rules above. With it, the code is never 0 if
  the sweep ended with a survivor, a descendant listed as `LEFT RUNNING` or a cause for a warning.
  That the level you chose is the one that's used, recording which stragglers were signaled, and
  telling which is the suite's own process are only tested.

**The file**
- With `--report`, writing the file is tried if, and only if, the suite started. It's made from the
  same findings and verdict as the printed report. If it's written, its `status` is the exit code
  that's computed.
- It has each straggler in order, as "survived" exactly when that's classed as a survivor. Its other
  contents, its JSON, that it appears whole and that runs can share it are only tested.

**Keeping**
- With `--keep`, the sweep signals no process, apart from the suite's own, unless its command line
  has been read and didn't match. It may have changed since.
- A look keeps a process only if its command line matched, and never one that was a straggler
  already. One that shows a command line that doesn't match is to be swept.
- Each process that the last look kept has its line just after the stragglers, and its entry in the
  file, in the same order.
- It isn't proved that a helper that matches is always named as kept, isn't waited for and fails no
  `--fail-on`, or that a busy one hides no straggler. Those are only tested, on generated and real
  helpers that keep forking or starting a program, and have the limits that `--keep` lists.
- What counts as a match, carrying the texts from the option, that the oldest comes first and that
  the suite's own process is never kept are only tested.

**Labels**
- Each label that's read has a name that was asked for, and is one whole entry of the environment in
  which that process's marker was found. The process still had its start time after that read. A
  later sighting doesn't replace a straggler's labels. That none is missed, their order, and carrying
  them from the option to the report are only tested.

**Settling**
- No process that was found in /proc is signaled during the wait. Unless it's interrupted, it ends
  only at a deadline, or after a look that found nothing to sweep and nothing that "may be marked".
  That the deadline is TIME away, and that the wait lasts no longer than it must, are only tested.

**Passing signals on**
- Whether to pass a signal on is decided at most once. It's withheld exactly when the suite was seen
  in the sweeper's group, and the witness last got that signal after the sweeper did, or up to 50 ms
  before. None is passed on within 50 ms, and the first check after that decides it.
- Up to the first interruption, the suite is sent a signal only if the last decision was to pass that
  one on. Noting each signal, checking on time and acting on each decision once are only tested.

**Interruptions**
- The suite is waited for until it's seen to have ended, unless a signal interrupts that. One that
  was found to have been ignored at the start never does. Finding which were is only tested.
- An interruption counts as one to the group exactly when the witness last got that signal after the
  sweeper did, or up to 50 ms before. After one, the sweep signals nothing until the group has been
  waited for, and no other run has that wait.
- That wait ends only at the deadline that it's given, or after a look in which no new process of
  the group was found that's marked, kept or not, or "may be marked". That the deadline is one grace
  period away, that the looks miss nothing, and that the wait lasts no longer than it must are only
  tested.

## What's only tested
- Reading and parsing /proc, and sending a signal through a pidfd, which closes the gap between the
  check and the signal on Linux 5.3 and later.
- That every straggler is found, gets its grace period and is then stopped, and that the sweep ends,
  but doesn't give up early. Generated mixes of simulated processes test those, and so do the
  scripts in test/, on real ones. The scripts need Python 3. A simulation also makes reads of /proc
  late or fail.
- That a signal reaches the suite once. A script tries each signal by each route on real processes,
  and generated sequences test the timing on simulated ones.
- That a cancelled job's teardown finishes, and that a run with an ignored signal goes on. Generated
  jobs test when the sweep begins, and a script cancels real ones.
- That a daemon that the suite stops is soon reaped, whatever signals come with it.
- That the exit status holds under a flood of any of the seven signals, and that the witness is gone
  by the end.
- The `LEFT RUNNING` list, the default grace period and `--grace`, the rest of what an interruption
  does, and nested and neighboring runs.

Some things are only simulated: reused process numbers, unkillable processes and suites, those that
we may not read or signal, reads that never return, having no thread to read with, an endless flood
of orphans, and a witness that can't start, answers late or never answers.

## What's checked at run time
Arithmetic and indexes that the compiler couldn't prove safe are checked as they run. So are two
assumptions: that each process that the sweep signals is in its list, and that the suite is reaped
only once. If one fails, the sweeper stops with 101, and may not have swept.
