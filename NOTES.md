# Notes

## Rules that must always hold
README.md gives the limits of these, under "Limits".

1. Nothing is swept unless its environment has this run's exact marker, and no signal reaches a
   stranger who got a straggler's process number. Identity and marker are checked again just before
   every signal. The one exception is an interrupted suite's own process, which is killed if it's
   still running after the sweep, even with no marker.
2. No marked process is left running unless the report says so, even if it detached, ignored the
   request to exit, was spawned during the sweep or ran beside a busy kept helper. That goes for an
   interrupted run too.
3. A straggler gets its grace period to clean up before it's killed, unless stragglers keep being
   replaced.
4. The report names each straggler, never calls a running one stopped, and always says that a
   process that wiped its environment can slip past.
5. A failing suite's exit status is passed along, whatever the sweep finds, and however many of the
   signals that README.md lists keep coming. So is a 0, unless `--fail-on` fails the run or the
   `--report` file can't be written. With `--fail-on`, a run whose report admits a survivor never
   exits 0.
6. The sweep always ends, and so does an interrupted run, even if something can't be killed. The
   sweeper leaves nothing of its own running.
7. One interruption reaches the suite's own process once: never twice, and never not at all. A
   signal that was ignored at the start never makes the sweeper stop the suite.
8. After an interruption to the whole group, even during `--settle`, the sweep signals nothing while
   a marked process in that group, kept or not, is still running within its grace period. That's the
   sweeper's group, even if the suite has left it. A process that exits in that wait isn't listed.
9. None of the suite's processes is signaled during the `--settle` wait.
10. The `--report` file, the printed report and the exit status agree. The file appears whole or not
    at all, and never for a suite that didn't start. Runs that share it don't fail each other, and
    leave one run's whole report and no draft.
11. A label comes from that straggler's own environment, and no variable is shown unless `--label`
    named it.
12. A marked helper that `--keep` matches outlives the sweep, and the report names it. It isn't
    signaled, fails no `--fail-on`, and is waited for only by rule 8. No other process is kept, and
    nor is the suite's own, or one that's already a straggler.
13. A suite that waits for its own stopped daemons to go always sees them go, since the sweeper
    adopts the suite's orphans and reaps them as they exit.

## Other rules

### What counts as a straggler
- A process that's handed the marker during the run is a target, even if it isn't a descendant. One
  that was already running before the suite started never is, and nor is a zombie.
- The witness has no marker, so an outer run doesn't sweep it. It's gone before its own run's sweep.
- If the sweeper takes over from a shell by `exec`, what that shell's background jobs leave behind
  during the run is listed as `LEFT RUNNING` too.
- Where the system won't let the sweeper adopt orphans, unmarked ones and ones that keep forking may
  go unreported.
- The suite isn't started if /proc is missing or belongs to another PID namespace.

### Processes that can't be read
- A process in the middle of an exec or an exit shows no environment or command line, and nor does
  an orphan that has exited. Such a process may be marked, so a descendant like that, or orphans
  that keep exiting, hold up `--settle` and the sweep. The wait for the group goes by the group's
  members in the same way. Both waits also go on while /proc can't be listed, but not for a process
  that hides its environment or its stat.
- A survey of /proc that finds nothing to stop waits up to half a second for such descendants, and
  doesn't count one that has ended by then. It looks for that one's successor instead, up to twice.
  An interruption during `--settle` is noticed only after that.
- If the sweep runs out of time first, the process is `LEFT RUNNING` as one that may be marked. With
  `--keep`, so is a marked process whose command line can't be read, even if it isn't a descendant.
  It's waited for, and isn't signaled.
- An environment counts as empty only if the process's stat says so. Where an emulator leaves that
  out, a descendant with no variables at all is listed as one that may be marked.
- A process that's stuck in the kernel holds up each read of it for a second, and then counts as
  unreadable. It can still hang the sweep if no thread can be started, or if it gets stuck within
  10 ms of its birth or just as it's signaled.

### Signals and timing
- A signal is passed on 50 ms after the sweeper notices it, unless the witness got it too within
  50 ms and the suite is in the sweeper's group. When the 50 ms are up, the witness is asked once
  more, and that answer counts, however late it is. Nothing is passed on to the suite's other
  processes, and the sweep's own signals are separate.
- SIGUSR1, SIGUSR2 and SIGALRM aren't interruptions. Nor is a SIGINT, SIGQUIT or SIGTERM that was
  ignored when the sweeper started, as with Ctrl-C after a script's `sweep ... &`. The suite starts
  with it ignored too, and still gets it once. Under nohup, SIGHUP is ignored.
- The wait for the group covers members that start meanwhile, but not helpers that have detached. A
  kept member that outlasts it is kept.
- The grace period of an interrupted suite starts once it has the signal. If the suite has died of
  it, that can be 50 ms later, when the witness has had its time.
- If an interrupted suite's own process has to be killed, what it started meanwhile is swept too. If
  the kill fails, the exit code is 125.
- `--settle` only follows a suite that ended uninterrupted, and covers processes that have detached
  or that start meanwhile. An interruption ends it, is reported and leaves the status alone. Other
  signals don't end it.
- During `--settle`, the witness is only asked once an interruption comes. So an earlier copy that
  went to the witness alone makes that one count as sent to the group.
- After the first interruption, or once the sweep has begun, further signals are ignored, since job
  runners repeat theirs. So an interrupted run can take three grace periods to end, and some seconds
  more, and only a fatal signal such as SIGKILL hurries it. The suite's own process then dies with
  the sweeper.
- What a straggler starts while it cleans up is left alone until the stragglers that were asked have
  exited, or their grace period is over.
- The sweep ends after four quiet looks in a row. Once its five seconds are up, it gives up at the
  first look that isn't quiet. So on a busy machine it can take longer, but a clean run doesn't
  warn.

### Keeping
- `--keep` compares bytes with the whole command line, before it's trimmed or cleaned for the
  report. A space comes between arguments, but not after the last, and a program that has no
  arguments matches nothing. TEXT may start with a dash, but can't be empty.
- Each process goes by its own command line at the time. So a daemon's child is swept unless it
  matches too, and a subshell of `sh -c 'cached & ...'` matches `cached`. A daemon whose processes
  all match can be as busy as it likes.
- An outer run goes by its own options, so it sweeps what only the inner run keeps.

### The report
- The report is printed only after the sweep. It shows the first 200 bytes of each command line,
  with control characters replaced.
- A straggler that "exited by itself" wasn't signaled, so it doesn't fail `--fail-on stragglers`.
  Nor do processes that "couldn't be inspected" fail either level.
- The kept processes are those of the sweep's last look, oldest first. If /proc couldn't be listed,
  none is named.
- A label is the variable as it was when the straggler was first found, cut and cleaned as a command
  line is. One that's missing is left out.
- If an environment has a variable twice, the label is the first. A straggler has no labels if its
  identity couldn't be confirmed just after its environment was read.
- A label's name is printed with control characters replaced. In the file it's as it was given.
- The file has commands and values as they're printed, and in that order. Its `note` is the closing
  note without `sweep: note: `.
- No suite is started if an option is bad, or if FILE can't be created or is anything but a regular
  file, such as a link. An old FILE is removed even if the suite then can't start, but not if an
  option is bad.
- Runs that share FILE don't wait for each other. Each removes it as it starts, so it's only sure to
  be there once they've all ended.
- If the suite itself makes a regular file at FILE, the report replaces it. Anything else there is
  left alone, and counts as a failure to write. That failure is printed after the closing note.
- A run that can't write FILE leaves another run's report there, but removes any other regular file.
  If FILE has the whole report, and only the sync of its folder failed, it counts as written.
