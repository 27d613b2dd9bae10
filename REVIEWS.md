# Reviews

## 2027-01-07, of 765f113
I tried the built program on real processes:
- kept daemons that fork, exec, set their title or start on the suite's last line, on an idle
  machine and a loaded one
- 5,000 stubborn stragglers (10 s, all killed), odd process names, and labels that aren't UTF-8
- interruptions to the sweeper and its group, `kill 0`, a paused group and a suite of 130 s
- ignored and blocked signals at the start, low limits, a relative PATH and odd arguments
- a full, closed or non-blocking standard error, and a report whose folder is replaced, locked or
  reached through a link

I didn't try another user, a PID namespace or a reused process number. I found two bugs, both with
`--keep`. Each fails a clean run only now and then, so repeat it, and stop the daemon between runs.

### Bug 1: a busy kept daemon is waited for, and can fail the run
Every process of this daemon matches a `--keep`, as README.md advises. It leaves no orphans.

    echo 'i=0; while [ $i -lt 2000 ]; do i=$((i+1)); sleep 0.01; done' > cached.sh
    sweep --keep cached --keep 'sleep 0.01' --fail-on stragglers --report r.json \
      sh -c 'setsid sh cached.sh >/dev/null 2>&1 & sleep .05'

**Right:** it exits with 0 at once, with no warning. The ticket and rule 16 say that a kept process
isn't waited for, and fails no `--fail-on`.

**Seen:** of 600 runs on an idle machine, 24 passed after 1.5 to 5 s, and 10 exited with 123 after
5 s:

    sweep: no marked stragglers found
    sweep: 1 process kept
    sweep:   pid 10005 kept: sh cached.sh
    sweep: 1 other descendant LEFT RUNNING
    sweep:   pid 10445 may be marked, but was starting, exiting or stuck: (unknown command)
    sweep: WARNING: the sweep gave up, and more may be running
    sweep: FAILED: the suite left processes behind

A forking server does it too. A Python daemon with 200 MB of memory and four workers, each of which
kept forking a child that exited at once and waiting for it, failed 1 run of 10. With `sleep 0.1` in
the loop above, none of 800 failed. NOTES.md allows for a process that stays unreadable until the
time is up, but here each lives for milliseconds.

### Bug 2: a kept helper that execs is said to have no marker, and fails the run
This helper has the marker and matches all along. It execs often only to make the moment easy to hit.

    echo '[ $1 -lt 20000 ] && exec sh cached.sh $(($1+1))' > cached.sh
    sweep --keep cached --fail-on stragglers --report r.json \
      sh -c 'setsid sh cached.sh 0 >/dev/null 2>&1 & sleep .05'

**Right:** it exits with 0, and names the helper as kept (rule 16). NOTES.md says that a process in
the middle of an exec is waited for, or at worst is listed as one that "may be marked".

**Seen:** 5 runs of 750 exited with 123 at once, with no warning, and with an empty `kept` in the
file:

    sweep: no marked stragglers found
    sweep: 1 other descendant LEFT RUNNING
    sweep:   pid 6308 has no marker: sh cached.sh 238
    sweep: FAILED: the suite left processes behind

Without `--keep`, the same helper was stopped in all of 200 runs.

### For the owner to decide
README.md or NOTES.md names each of these gaps. I saw each, and each could hurt a user.
- **A kept daemon's short-lived orphans fail the run.** One that double-forked a job every 30 ms got
  the `WARNING` and 123 after 5 s, in both of two runs, though all its processes matched. No
  `--keep` can help.
- **Sweeping a kept daemon's child can wreck the daemon.** With `while :; do sleep 1; done` kept,
  the sweep found 280 `sleep`s in 5 s, so the loop ran 50 times too fast, and then it gave up. With
  `set -e` the daemon died, and the report didn't mention it.
- **A daemon that sets its title can't be kept.** After Perl's `$0 = "cached: ready"`, it was
  `LEFT RUNNING` with no marker, and the run exited with 123 despite `--keep cached`. The ticket
  asks for that, but some cache daemons do set their title.
- **A teardown can be cut short with no grace period of its own.** A shell's one-second `TERM` trap
  never finished when SIGTERM went to the sweeper and then, 200 ms later, to its group. Nor did it
  under `sweep timeout .5 sh -c ...`. The report said "exited when asked".
- **A cancellation during the sweep leaves no trace.** After a SIGTERM in a straggler's grace
  period, the run exited with 0 and didn't say that it was interrupted.
