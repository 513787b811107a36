# Reviews

## 2027-01-08, at a6df560

Three bugs, each seen in the built program. `model.sh` below is test/model.sh.

### 1. A running slot writes its ledger over another run's, if DIR comes to name that run

    longrun init a --until 100; longrun init b --until 50
    while longrun run b --slot 3s --margin 1s -- demo/reservoir.sh; [ $? = 75 ]; do :; done
    ln -s a current
    longrun run current --slot 5s --margin 1s -- demo/reservoir.sh &
    sleep 1; ln -sfn b current; wait
    longrun status b

**Right:** `b` is still finished at 50, with its three slots and five saves, since no command was run
on it (rules 7 and 14). The slot carries on with `a`, or ends with an error.

**Seen:** `b` is "at time 20 of 100", with one slot and one save. Its record is gone, and its end has
changed. The slot gave no warning, and exited with 75. `a` has none of the slot's saves. Also:

- With both ends at 30, `b` finished, and `sh model.sh save` as the slot's model, `run` exited with 0
  and listed `b`'s three output files. Its own model had only reached 10.
- With `--keep 1`, the slot deleted three of the other run's four restart files.
- It needs no link. During a slot of `r`, do `mv r r.old; longrun init r --until 30`. The new run
  gets the old one's ledger, and its end. When the new run had finished meanwhile, it went back to
  "at time 10 of 100", with two of its three saves abandoned.

### 2. Two runs whose `attempts` lead to one folder can list each other's output

    mkdir far
    for r in x y; do longrun init $r --until 10; ln -s ../far $r/attempts; done
    longrun run x --slot 3s --margin 1s -- sh model.sh save &
    longrun run y --slot 3s --margin 1s -- sleep 9

`cp -a` of a run whose `attempts` was moved, as README.md allows, shares the folder in the same way.
The slots have to start together, as two lines of one job script do. Otherwise they get a folder each.

**Right:** each model gets "a new folder", as README.md says, or one slot is refused. `y`'s model
never loads, so `y` lists nothing, and doesn't exit with 0.

**Seen:** in 9 tries of 10, `y` exited with 0 and listed `y/attempts/1/o10`, which `x`'s model wrote.
With a `cp -a` copy and two working models, 8 tries of 10 lost the slot, as with "the model reported
loading twice". In one, the copy finished with the other's output, and `segments --verify` passed.

### 3. Backing up over a long pruned history takes minutes

    longrun init big --until 100000
    longrun run big --slot 9m --margin 10s -- MODEL   # saves at 1, 2, … 17520: two years, hourly
    longrun prune big --keep 2
    echo x > big/attempts/1/r17520; echo x > big/attempts/1/r17519
    longrun run big --slot 9m --margin 10s -- MODEL

**Right:** the model is started within seconds, since no restart file is left to read. `status` takes
0.02 s on this run, and deleting the 17,518 files took 1.2 s.

**Seen:** the model was started after 4 min 9 s, and 17,520 lines of "passing over". With `--slot 1m`
it was never started, and three such slots ended the chain, with "time was up while a restart file was
being checked".

### For the owner to decide

I saw each of these. README.md or NOTES.md allows them, but they could hurt a user.

- **Moving the end can finish a run on a branch that crashed.** Saves at 10, 20 and 30 all crashed the
  model on loading, and a new branch reached 20. `run --until 20` then exited with 0, and listed the
  old branch in place of the new one, with no warning. SPEC.md has such branches abandoned.
- **A disk that isn't mounted costs its saves for good.** With `attempts/2` a link that led nowhere,
  the model loaded an older save, and both of that folder's saves were abandoned. They stayed so once
  the disk was back, and `prune --keep 5` deleted their intact restart files.
- **Pruning can keep a damaged file, and delete the good ones.** With the furthest of three changed
  at the same size, `prune --keep 1` sent the run back to its start.
- **`run` checks its list by size alone.** It exited with 0 over an output file that had changed at
  the same size. Only `segments --verify` noticed.
- **A second save at the same time loses something.** With new file names, its output is left out of
  the list in silence, which matters if the model's steps are finer than its unit of time. With the
  same names, as when files are named by time and the signal comes just after a save, the good save
  is abandoned.
- **`run --until` with the same end doesn't revive a chain that has given up,** though the ticket
  makes no exception. This is the open question in NOTES.md.
- **A save that's slow to crash the model ends the chain,** though an older one would load.

Neither file mentions this: after `cp -a` of a run with a linked `attempts`, pruning the copy deletes
restart files that the original needs. `abandon` and `prune` on the copy sent the original to its start.

### Also tried, with nothing found

- Odd names for DIR and the model's files: spaces, colons, backslashes, control characters, other
  scripts, bytes that aren't UTF-8, links and `..`.
- Negative times, both ends of Int, and malformed values of `--until` and `--slot`.
- Each of the six warning signals, sent to the wrapper's group, to it and its helper, and to every
  process. An ignored SIGCHLD. A kill just after a move of the end, and four moves at once.
- The model's arguments, variables and limits, in a first and a second attempt.
- Full and closed output streams, a ledger that's cut short or is a link, and DIR moved away during a
  slot, with nothing in its place.

Not tried: a second user, a real scheduler, NFS or a real power cut.

## 2027-01-08, a second review, at f318c65

Two more bugs, each seen in the built program. I didn't try the first review's three again.

### 1. Without `--`, the model's own options move the run's end, and delete restart files

    longrun init a --until 100
    longrun run --slot 9s --margin 1s a demo/reservoir.sh --until 50 --keep 1

**Right:** the model gets `--until 50 --keep 1`, or the line is refused with 2. The end stays at 100,
and nothing is deleted (rules 11 and 14). README.md shows a `--`, but `longrun run --help` doesn't. It
gives just this form, `run [options] DIR MODEL [ARGUMENTS...]`.

**Seen:** the wrapper took both options for itself. It moved the end to 50 for good, deleted two of the
three restart files, and exited with 0. Likewise, `… a MODEL -h 0.5` prints the help and exits with 0,
which a job script takes for a finished run. An option that the wrapper doesn't have is refused with
2, so this only hits a model whose options all share their names with the wrapper's.

### 2. Saves that crashed on loading become usable again, without being tried

    cat > picky <<'END'
    case $LONGRUN_RESTART in */attempts/1/*) exit 9; esac
    exec sh test/model.sh "$1"
    END
    slot() { longrun run b --slot 6s --margin 1s -- sh picky "$1"; }
    longrun init b --until 100
    slot 'save; save; save'   # saves at 10, 20 and 30
    slot 't=15; save'         # all three crash the model, which begins again and saves at 25
    slot 't=90; save'         # 30 crashes it again, 25 loads, and the run finishes
    longrun status b

**Right:** the saves at 10, 20 and 30 are all abandoned. SPEC.md has a branch that crashes on loading
abandoned, and NOTES.md says that suspects go once the model loads another restart file. They do if the
new branch gets to 35 in place of 25.

**Seen:** only the save at 30 is abandoned. Those at 10 and 20 are "on a side branch", with no sign that
they crashed, and were never loaded again. `prune --keep 1` leaves their restart files. After
`abandon b 3`, `segments` lists their output as the history, and says "at time 20 of 100".

A third slot with a mistyped model (`-- ./typo`) does the same to all three, though it loads nothing.
`segments` then lists the crashed branch, from 0 to 30, in place of the good one.

### For the owner to decide

I saw each of these too.

- **Moving the end can cost a finished run its list.** I deleted a finished run's restart files, as
  NOTES.md allows, and ran `--until 60`. It began again from the start, and the next slot abandoned
  all the old saves. `--until 30` then couldn't bring the list back, though the output was intact.
- **Pruning slows the recording of saves that are waiting,** though README.md says it gives way to
  them. With 3,000 old saves, and 1,000 more reported at once, a slot of 8 s recorded 493 without
  `--keep`, and 287 with it. The rest were dropped. At about 45 saves a second, neither dropped any.
- **If only the wrapper's helper is killed,** what the model started outlives `run`, which exits with
  75, and says only that the model "was killed by signal 9".
- **Deleting DIR/lock during a slot loses work in silence.** A second slot finished the run and exited
  with 0, and the first then put it back to time 10. README.md warns of it, but a cleaner of old
  files on a scratch disk might do it.
- **The model doesn't get the job script's open descriptors,** which neither file mentions. So
  `-- MODEL <(zcat rain.gz)` fails to load, with "/dev/fd/63: No such file or directory".

### Also tried, with nothing found

- A save that took 100 s after three SIGTERMs, repeated SIGINTs, a wrapper that was suspended for 40 s,
  and SIGKILL to its group.
- A list of 2 MB after SIGTERM, to a slow reader and a closed pipe, and a shorter one to a full disk.
- 94 attempts in one slot, with pruning, under a limit of 40 descriptors.
- Bytes that aren't UTF-8, and control characters, in the explanations that the ledger keeps.
- A run inside another's attempt folder, `longrun run` as its own model, and a `cp -al` copy.
- The tiniest slot, and ones too long to count.

Not tried, as before: a second user, a real scheduler, NFS or a real power cut.
