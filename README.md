# sweep

Runs a test suite, then finds and stops the background processes that it left behind. For Linux.

    stet release -o out/sweep
    out/sweep sh -c 'setsid sleep 600 & sleep 1; exit 3'

That exits with 3, and prints this on standard error:

    sweep: 1 straggler found, none survived
    sweep:   pid 4711 exited when asked: sleep 600
    sweep: note: a process that wiped or overwrote its environment, or hides it, can slip past

The usage is `sweep [--grace TIME] COMMAND [ARGUMENT...]`. The grace period is 3s by default.

## What it does
1. It runs the command with one more variable, `SWEEP_RUN_<random id>=1`. That's the marker. If your
   test runner filters the environment, as tox and Bazel do, have it pass on `SWEEP_RUN_*`.
2. On SIGINT, SIGTERM, SIGHUP or SIGQUIT, the suite gets that signal and a grace period to shut down.
3. Then, or when the suite ends, it looks through /proc for new processes that have exactly that
   entry in their environment. They get SIGTERM (and SIGCONT), a grace period, and then SIGKILL.
4. It looks again until nothing more turns up. Newcomers get a second grace period, and any after
   those are killed on sight. If five seconds of that don't settle things, it gives up and says so.
5. It names each straggler, with `SURVIVED` beside any that's still running.

Runs can be nested. An inner run sweeps only its own processes, and the outer run covers them too.

**A process that wiped its environment slips past.** So does one that overwrote it to set its title,
as nginx does, or that hides it, as ssh-agent does from all but root. These are never signaled. Those
that are descendants of the suite are listed as `LEFT RUNNING`.

**The exit status is the suite's,** even if something survived. If a signal killed the suite, it's
128 plus the signal's number, but for SIGINT the sweeper dies of that signal too. Its own codes are
127 if the command wasn't found, 126 if it couldn't be run, and 125 for any other failure.

## Signals
One SIGINT, SIGTERM, SIGHUP, SIGQUIT, SIGUSR1, SIGUSR2 or SIGALRM reaches the suite's own process
once, whether it's sent to the sweeper alone, sent to its process group or typed at the terminal.
Nothing is passed on to the suite's other processes. The sweep's own signals are separate.

A signal doesn't say who else got it. So while the suite runs, the sweeper keeps a second process in
its group, which `ps -f` shows as `signal-witness`. **The rule is that a signal is passed on, 50 ms
later, unless the witness got it too within 50 ms and the suite is in the sweeper's group.** That
also suits `timeout`, `pkill sweep`, and a tool that signals all of a job's processes in quick
succession. Its limits are:
- A signal to the sweeper alone, within 50 ms of the same signal to the group, counts as that one.
- A signal to the sweeper and the witness, but not the suite, looks like one to the group, and isn't
  passed on. `pidof sweep` and `killall /path/to/sweep` go by the program's file, and find both. An
  interrupted run is still swept.
- A signal to the sweeper and the suite, but not the witness, arrives twice. So does one to the
  group, if the witness couldn't start, was killed or takes over two seconds to answer.
- A signal can be misjudged if it comes at the very moment that the suite starts or changes its group.

## What's proved
- An environment matches if, and only if, one whole entry of it is the marker.
- Before each signal of a sweep, the process's start time and environment have been read again, and
  both matched. Signals to the suite's own process and to the witness aren't covered: they go to
  the sweeper's children, whose numbers can't be reused yet.
- The check for whether a straggler has ended says yes only if its number is free, a zombie's or
  another process's. A straggler is classed as a survivor exactly when it isn't recorded as ended.
- The code computed from the suite's ending is the suite's own, or 128 plus its signal.

## What's only tested
- Reading /proc, and sending a signal through a pidfd, which closes the gap between the check and the
  signal on Linux 5.3 and later.
- That every straggler is found, gets its grace period and is then stopped or admitted, and that the
  sweep ends. Generated mixes of simulated processes test those, and so do the scripts in test/, on
  real ones. The scripts need Python 3.
- That a signal reaches the suite once. A script tries each signal by each route on real processes,
  and generated sequences test the timing on simulated ones.
- The report's text, interruptions, nested and neighboring runs, and exiting with the computed code.

Reused process numbers, unkillable processes and those that we may not read or signal are only
simulated.
