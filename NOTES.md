# Notes

## Open questions about the spec
- **Should survivors fail the run?** The spec says to pass along the suite's exit status, so they
  don't. They only show in the report.
- **Is a process that was handed the marker a target, if it isn't a descendant?** It is if it
  started during the run, as when the suite has a job server start a helper with the suite's
  environment. A process that was already running before the suite started never is.
- **Should other fatal signals start a sweep?** Only those in README.md do. After SIGABRT, as from
  `timeout -s ABRT`, or SIGXCPU, the sweeper dies with nothing swept and nothing reported.
- **Should a second interruption hurry things?** It's ignored. So only SIGKILL ends a sweeper that
  has a long grace period, or whose report is stuck in a pipe that nobody reads.
- **Are the limits on signals in README.md acceptable?** The likeliest to be met is
  `kill -INT $(pidof sweep)`. The suite never gets that SIGINT, but only SIGTERM after a grace
  period.

## Rules that must always hold
1. Nothing is swept unless its environment has this run's exact marker. A neighboring run's
   processes are safe, and so is one that only mentions the marker.
2. A signal never reaches a stranger who got a straggler's process number. Identity and marker are
   checked again just before every signal.
3. No marked process is left running unless the report says so, even if it detached, ignored the
   request to exit or was spawned during the sweep. That goes for an interrupted run too.
4. A straggler gets its grace period to clean up before it's killed, unless stragglers keep being
   replaced.
5. The report names each straggler, never calls a running one stopped, and always says that a
   process that wiped its environment can slip past.
6. The suite's exit status is passed along, whatever the sweep finds, and however many of the
   signals that README.md lists keep coming.
7. The sweep always ends, and so does an interrupted run, even if something can't be killed.
8. One interruption reaches the suite's own process once: never twice, and never not at all.
   README.md gives the limits, where one way of sending a signal can't be told from another.
9. The sweeper leaves nothing of its own running.
10. After an interruption to the whole group, the sweep signals nothing while a marked process in
    that group is still running within its grace period.
11. A signal that was ignored at the start never makes the sweeper stop the suite.

## Other rules
- The suite's own process is the one exception to rule 1. If it was interrupted and is still running
  after the sweep, it's killed, even with no marker, and what it started meanwhile is swept too. If
  the kill fails, the exit code is 125.
- The grace period of an interrupted suite starts once it has the signal. If the suite has died of
  it, that can be 50 ms later, when the witness has had its time.
- The wait for the group follows only if the first interruption went to the group, and does so even
  if the suite has left it. A process that exits during the wait isn't listed.
- That wait goes on while a member of the group is in an exec or an exit, or orphans keep exiting
  there, since those may be marked. A member that hides its environment or its stat isn't waited for.
- The witness has no marker, so an outer run doesn't sweep it. It's gone before its own run's sweep.
- After the first interruption, or once the sweep has begun, further signals are ignored. So an
  interrupted run can take three grace periods to end, and some seconds more.
- SIGUSR1, SIGUSR2 and SIGALRM aren't interruptions. Under nohup, SIGHUP is ignored.
- If the sweeper is killed outright, as by SIGKILL, the suite's own process dies with it, and nothing
  is swept.
- What a straggler starts while it cleans up is left alone until the stragglers that were asked have
  exited, or their grace period is over.
- A descendant that's in the middle of an exec or an exit shows no environment, so the sweep waits
  for it. If it runs out of time first, the report says that the process may be marked.
- A process that's stuck in the kernel holds up each read of it for a second, and then counts as
  unreadable. It can still hang the sweep if no thread can be started, or if it gets stuck within
  10 ms of its birth or just as it's signaled.
- If the sweeper takes over from a shell by `exec`, what that shell's background jobs leave behind
  during the run is listed as `LEFT RUNNING` too.
- A zombie isn't a straggler. The sweeper adopts the suite's orphans, and reaps them as they exit.
  Where the system refuses that, unmarked orphans and ones that keep forking may go unreported.
- The suite isn't started if /proc is missing or belongs to another PID namespace.
- The report is printed only after the sweep. It shows the first 200 bytes of each command line, with
  control characters replaced.
