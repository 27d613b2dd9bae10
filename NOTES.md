# Notes

## Open questions about the spec
- **Can rule 19 hold below a kept helper that adopts orphans?** Not always. A straggler that forks
  away every millisecond there looks just like the helper's own brief children, which mustn't fail
  the run. It's caught in most runs, and README.md gives the limit.

## Rules that must always hold
1. Nothing is swept unless its environment has this run's exact marker. A neighboring run's
   processes are safe, and so is one that only mentions the marker.
2. A signal never reaches a stranger who got a straggler's process number. Identity and marker are
   checked again just before every signal.
3. No marked process is left running unless the report says so, even if it detached, ignored the
   request to exit or was spawned during the sweep. That goes for an interrupted run too.
4. A straggler gets its grace period to clean up before it's killed, unless stragglers keep being
   replaced.
5. The report names each straggler, never calls a running one stopped, and always says that a
   process that wiped its environment can slip past.
6. A failing suite's exit status is passed along, whatever the sweep finds, and however many of the
   signals that README.md lists keep coming. So is a 0, unless `--fail-on` fails the run or the
   `--report` file can't be written.
7. The sweep always ends, and so does an interrupted run, even if something can't be killed.
8. One interruption reaches the suite's own process once: never twice, and never not at all.
   README.md gives the limits, where one way of sending a signal can't be told from another. The
   witness's answer that closes the 50 ms counts, however late it is.
9. The sweeper leaves nothing of its own running.
10. After an interruption to the whole group, the sweep signals nothing while a marked process in
    that group, kept or not, is still running within its grace period. That goes for an
    interruption during `--settle` too. README.md gives the limits.
11. A signal that was ignored at the start never makes the sweeper stop the suite.
12. With `--fail-on`, a run whose report admits a survivor never exits 0.
13. The `--report` file, the printed report and the exit status agree. The file appears whole or not
    at all, and never for a suite that didn't start. Runs that share it don't fail each other, and
    leave one run's whole report and no draft.
14. A label comes from that straggler's own environment, and no variable is shown unless `--label`
    named it.
15. None of the suite's processes is signaled during the `--settle` wait.
16. A helper that `--keep` matches outlives the sweep, and the report names it. It isn't signaled,
    fails no `--fail-on`, and is waited for only by rule 10. The suite's own process is never kept.
17. A process that matches no `--keep` is treated as it is without the option. So is one that has no
    marker, or is already a straggler.
18. A suite that waits for its own stopped daemons to go always sees them go.
19. Keeping a busy helper never lets a real straggler go unswept and unreported. README.md gives the
    limit, for processes that are too brief to be seen.

## Other rules
- A process that's handed the marker during the run is a target, even if it isn't a descendant. One
  that was already running before the suite started never is.
- The suite's own process is the one exception to rule 1. If it was interrupted and is still running
  after the sweep, it's killed, even with no marker, and what it started meanwhile is swept too. If
  the kill fails, the exit code is 125.
- The grace period of an interrupted suite starts once it has the signal. If the suite has died of
  it, that can be 50 ms later, when the witness has had its time.
- The sweeper's group is waited for even if the suite has left it. A process that exits during that
  wait isn't listed.
- The wait goes on while a member of the group is in an exec or an exit, or orphans keep exiting
  there, as those may be marked. A member that hides its environment or its stat isn't waited for.
- The witness has no marker, so an outer run doesn't sweep it. It's gone before its own run's sweep.
- `--settle` also waits while a descendant is in an exec or an exit, orphans keep exiting or /proc
  can't be listed. It doesn't wait for a process that hides its environment or its stat.
- During `--settle`, the witness is only asked once an interruption comes. So an earlier copy that
  went to the witness alone makes that one count as sent to the group.
- After the first interruption, or once the sweep has begun, further signals are ignored, since job
  runners repeat theirs. So an interrupted run can take three grace periods to end, and some seconds
  more, and only a fatal signal such as SIGKILL hurries it.
- SIGUSR1, SIGUSR2 and SIGALRM aren't interruptions. Under nohup, SIGHUP is ignored.
- If the sweeper is killed outright, as by SIGKILL, the suite's own process dies with it.
- What a straggler starts while it cleans up is left alone until the stragglers that were asked have
  exited, or their grace period is over.
- A descendant that's in the middle of an exec or an exit shows no environment, so the sweep waits
  for it. If it runs out of time first, the report says that the process may be marked.
- An environment counts as empty only if the process's stat says so. Where an emulator leaves that
  out, a descendant with no variables at all is listed as one that may be marked.
- A look that finds nothing to stop waits up to half a second for those, and doesn't count one that
  has ended by then. It looks for that one's successor instead, up to twice. An interruption during
  `--settle` is noticed only after that.
- The sweep ends after four quiet looks in a row. Once its five seconds are up, it gives up at the
  first look that isn't quiet. So on a busy machine it can take longer, but a clean run doesn't warn.
- A process that's stuck in the kernel holds up each read of it for a second, and then counts as
  unreadable. It can still hang the sweep if no thread can be started, or if it gets stuck within
  10 ms of its birth or just as it's signaled.
- If the sweeper takes over from a shell by `exec`, what that shell's background jobs leave behind
  during the run is listed as `LEFT RUNNING` too.
- A zombie isn't a straggler. The sweeper adopts the suite's orphans, and reaps them as they exit.
  Where the system refuses that, unmarked orphans and ones that keep forking may go unreported.
- The suite isn't started if /proc is missing or belongs to another PID namespace.
- The report is printed only after the sweep. It shows the first 200 bytes of each command line, with
  control characters replaced.
- A straggler that "exited by itself" wasn't signaled, so it doesn't fail `--fail-on stragglers`.
- `--keep` compares bytes, before a command line is trimmed or cleaned for the report. No space
  follows the last argument.
- With `--keep`, a marked process whose command line can't be read, as in an exec, is waited for and
  isn't signaled. If the sweep runs out of time first, it's `LEFT RUNNING` as one that may be marked,
  even if it isn't a descendant. A program that just has no arguments matches nothing.
- An orphan that has exited shows no command line. So orphans that keep exiting hold up the waits and
  the sweep, for rule 3, even if `--keep` would have matched them.
- The kept processes are those of the sweep's last look. If /proc couldn't be listed, none is named.
- If an environment has a variable twice, the label is the first. A straggler has no labels if its
  identity couldn't be confirmed just after its environment was read.
- A label's name is printed with control characters replaced. In the file it's as it was given.
- The file's `note` is the closing note without `sweep: note: `.
- An old `--report` file is removed even if the suite then can't start, but not if an option is bad.
- If the suite itself makes a regular file at FILE, the report replaces it. Anything else there is
  left alone, and counts as a failure to write. That failure is printed after the closing note.
- A run that can't write FILE leaves another run's report there, but removes any other regular file.
  If FILE has the whole report, and only the sync of its folder failed, it counts as written.
