# Reviews
Bugs 1 to 5 below have since been fixed.

## 2027-01-07, of 765f113
I tried the built program on real processes:
- kept daemons that fork, exec, set their title or start on the suite's last line, on an idle
  machine and a loaded one
- 5,000 stubborn stragglers (10 s, all killed), odd process names, and labels that aren't UTF-8
- interruptions to the sweeper and its group, `kill 0`, a paused group and a suite of 130 s
- ignored and blocked signals at the start, low limits, a relative PATH and odd arguments
- a full, closed or non-blocking standard error, and a report whose folder is replaced, locked or
  reached through a link

I didn't try another user, a PID namespace or a reused process number. I found two bugs, both with
`--keep`. Each fails a clean run only now and then, so repeat it, and stop the daemon between runs.

### Bug 1: a busy kept daemon is waited for, and can fail the run
Every process of this daemon matches a `--keep`, as README.md advises. It leaves no orphans.

    echo 'i=0; while [ $i -lt 2000 ]; do i=$((i+1)); sleep 0.01; done' > cached.sh
    sweep --keep cached --keep 'sleep 0.01' --fail-on stragglers --report r.json \
      sh -c 'setsid sh cached.sh >/dev/null 2>&1 & sleep .05'

**Right:** it exits with 0 at once, with no warning. The ticket and rule 16 say that a kept process
isn't waited for, and fails no `--fail-on`.

**Seen:** of 600 runs on an idle machine, 24 passed after 1.5 to 5 s, and 10 exited with 123 after
5 s:

    sweep: no marked stragglers found
    sweep: 1 process kept
    sweep:   pid 10005 kept: sh cached.sh
    sweep: 1 other descendant LEFT RUNNING
    sweep:   pid 10445 may be marked, but was starting, exiting or stuck: (unknown command)
    sweep: WARNING: the sweep gave up, and more may be running
    sweep: FAILED: the suite left processes behind

A forking server does it too. A Python daemon with 200 MB of memory and four workers, each of which
kept forking a child that exited at once and waiting for it, failed 1 run of 10. With `sleep 0.1` in
the loop above, none of 800 failed. NOTES.md allows for a process that stays unreadable until the
time is up, but here each lives for milliseconds.

### Bug 2: a kept helper that execs is said to have no marker, and fails the run
This helper has the marker and matches all along. It execs often only to make the moment easy to hit.

    echo '[ $1 -lt 20000 ] && exec sh cached.sh $(($1+1))' > cached.sh
    sweep --keep cached --fail-on stragglers --report r.json \
      sh -c 'setsid sh cached.sh 0 >/dev/null 2>&1 & sleep .05'

**Right:** it exits with 0, and names the helper as kept (rule 16). NOTES.md says that a process in
the middle of an exec is waited for, or at worst is listed as one that "may be marked".

**Seen:** 5 runs of 750 exited with 123 at once, with no warning, and with an empty `kept` in the
file:

    sweep: no marked stragglers found
    sweep: 1 other descendant LEFT RUNNING
    sweep:   pid 6308 has no marker: sh cached.sh 238
    sweep: FAILED: the suite left processes behind

Without `--keep`, the same helper was stopped in all of 200 runs.

### For the owner to decide
README.md or NOTES.md names each of these gaps. I saw each, and each could hurt a user.
- **A kept daemon's short-lived orphans fail the run.** One that double-forked a job every 30 ms got
  the `WARNING` and 123 after 5 s, in both of two runs, though all its processes matched. No
  `--keep` can help.
- **Sweeping a kept daemon's child can wreck the daemon.** With `while :; do sleep 1; done` kept,
  the sweep found 280 `sleep`s in 5 s, so the loop ran 50 times too fast, and then it gave up. With
  `set -e` the daemon died, and the report didn't mention it.
- **A daemon that sets its title can't be kept.** After Perl's `$0 = "cached: ready"`, it was
  `LEFT RUNNING` with no marker, and the run exited with 123 despite `--keep cached`. The ticket
  asks for that, but some cache daemons do set their title.
- **A teardown can be cut short with no grace period of its own.** A shell's one-second `TERM` trap
  never finished when SIGTERM went to the sweeper and then, 200 ms later, to its group. Nor did it
  under `sweep timeout .5 sh -c ...`. The report said "exited when asked".
- **A cancellation during the sweep leaves no trace.** After a SIGTERM in a straggler's grace
  period, the run exited with 0 and didn't say that it was interrupted.

## 2027-01-07, a second review, of c722923
The code is the same as above, so I looked elsewhere. I tried the built program on:
- suites that stop their own daemons, and helpers that watch for the suite's number to vanish
- a straggler's number really being reused during the sweep (the stranger was left alone)
- runs at the same time, with their own report files and with one between them
- what the suite inherits: odd and huge environments, 180 descriptors, limits and ignored signals
- a suite that dies of each fatal signal, and times from 0 to centuries
- a real terminal: Ctrl-Z and `fg`, killing a paused job, a hangup and an inner interactive shell
- stragglers that are traced, are in a vfork or have 8,000 threads, and 1,000 with 1.8 MB of
  environment each (6 s)
- 50,000 orphans in one suite, and 10,000 unrelated processes (2.6 s for a clean run)

I didn't try another user or a PID namespace. I found three more bugs, numbered on from those above.
Each shows only in some runs, so repeat it.

### Bug 3: a suite that stops its own daemons, and waits for them to go, can hang for good
This needs no option. `suite.sh` is an ordinary teardown:

    for i in 1 2 3 4 5; do pids="$pids $(setsid sleep 60 >/dev/null & echo $!)"; done
    sleep .1; kill $pids
    for p in $pids; do while kill -0 $p 2>/dev/null; do sleep .1; done; done

Run it as `timeout 3 sweep sh suite.sh`.

**Right:** it exits with 0 at once. NOTES.md says that the sweeper reaps the suite's orphans as they
exit. Without the sweeper, the suite ended in all of 60 runs.

**Seen:** 19 of 200 runs on an idle machine hung until the timeout. I let another go on for a minute,
and it was still waiting for a zombie whose parent was the sweeper:

      PID  PPID STAT     ELAPSED COMMAND
    25211 25209 Sl         00:55 signal-witness
    25214 25209 S          00:55 sh suite.sh
    25220 25209 Zs         00:55 [sleep] <defunct>

Two daemons are enough. When a Python suite signaled two of them 0.4 ms apart, one stayed in 21 of
30 tries. With no gap, or one of 1 ms, none did.

### Bug 4: two runs that share a report file can leave none, though one says that it wrote it

    sweep --report r.json sleep .1 & sweep --report r.json sleep .1; wait

Parallel jobs in one folder can do this, if they use the same wrapper script.

**Right:** `r.json` holds one run's whole report. One run may replace the other's file, or be refused.
But a run that exits with 0 has written its report (rules 6 and 13), so there has to be one.

**Seen:** in 65 of 100 pairs there was no `r.json` at the end. One run exited with 0 and no warning.
The other exited with 125, and said that the file was there:

    sweep: the report couldn't be written: r.json: it already exists

In the other 35, both exited with 0 and left a file. With a file each, 24 runs at once were fine.

### Bug 5 (minor): a straggler that execs can be reported with no name
This helper execs often only to make the moment easy to hit.

    echo '[ $1 -lt 3000 ] && exec sh ex.sh $(($1+1))' > ex.sh
    sweep sh -c 'setsid sh ex.sh 0 >/dev/null 2>&1 & sleep .05'

**Right:** its line shows `sh ex.sh` and a number. The spec and rule 5 say that each straggler is
named, and once it's gone its number tells the user nothing.

**Seen:** in 3 runs of 600, it was stopped, but its line ended in
`exited when asked: (unknown command)`.

### For the owner to decide
Each of these follows from what README.md or NOTES.md says. I saw each, and each could hurt a user.
- **The sweep can cut off a passing suite's own log.** A bash suite of `exec > >(gzip -9 > out.gz)`
  and `seq 300000` left a broken `out.gz` in 15 of 100 runs, and exited with 0. The report said that
  `gzip` "exited when asked". None broke without the sweeper, or with `--settle 5s`, but by default
  there's no wait.
- **A kept daemon that logs through a pipe dies after it's reported as kept.** With
  `setsid python3 cached.py | cat > log &` in the suite's script, `cat` was swept. The daemon died
  of a broken pipe at its next line, just after the report.
- **A kept helper that's wrapped in a sweeper of its own fails `--fail-on`.** Both were kept, but the
  inner `signal-witness` was `LEFT RUNNING` with no marker, and the run exited with 123. No `--keep`
  can help.
- **A signal to the sweeper and its witness skips the suite's handler.** That's whom
  `kill -HUP $(pidof sweep)` picks. The suite's HUP trap never ran, and it died of the sweep's
  SIGTERM 3 s later.
