# Reviews

## 2027-01-08, at a6df560

Three bugs, each seen in the built program. `model.sh` below is test/model.sh.

### 1. A running slot writes its ledger over another run's, if DIR comes to name that run

    longrun init a --until 100; longrun init b --until 50
    while longrun run b --slot 3s --margin 1s -- demo/reservoir.sh; [ $? = 75 ]; do :; done
    ln -s a current
    longrun run current --slot 5s --margin 1s -- demo/reservoir.sh &
    sleep 1; ln -sfn b current; wait
    longrun status b

**Right:** `b` is still finished at 50, with its three slots and five saves, since no command was run
on it (rules 7 and 14). The slot carries on with `a`, or ends with an error.

**Seen:** `b` is "at time 20 of 100", with one slot and one save. Its record is gone, and its end has
changed. The slot gave no warning, and exited with 75. `a` has none of the slot's saves. Also:

- With both ends at 30, `b` finished, and `sh model.sh save` as the slot's model, `run` exited with 0
  and listed `b`'s three output files. Its own model had only reached 10.
- With `--keep 1`, the slot deleted three of the other run's four restart files.
- It needs no link. During a slot of `r`, do `mv r r.old; longrun init r --until 30`. The new run
  gets the old one's ledger, and its end. When the new run had finished meanwhile, it went back to
  "at time 10 of 100", with two of its three saves abandoned.

### 2. Two runs whose `attempts` lead to one folder can list each other's output

    mkdir far
    for r in x y; do longrun init $r --until 10; ln -s ../far $r/attempts; done
    longrun run x --slot 3s --margin 1s -- sh model.sh save &
    longrun run y --slot 3s --margin 1s -- sleep 9

`cp -a` of a run whose `attempts` was moved, as README.md allows, shares the folder in the same way.
The slots have to start together, as two lines of one job script do. Otherwise they get a folder each.

**Right:** each model gets "a new folder", as README.md says, or one slot is refused. `y`'s model
never loads, so `y` lists nothing, and doesn't exit with 0.

**Seen:** in 9 tries of 10, `y` exited with 0 and listed `y/attempts/1/o10`, which `x`'s model wrote.
With a `cp -a` copy and two working models, 8 tries of 10 lost the slot, as with "the model reported
loading twice". In one, the copy finished with the other's output, and `segments --verify` passed.

### 3. Backing up over a long pruned history takes minutes

    longrun init big --until 100000
    longrun run big --slot 9m --margin 10s -- MODEL   # saves at 1, 2, … 17520: two years, hourly
    longrun prune big --keep 2
    echo x > big/attempts/1/r17520; echo x > big/attempts/1/r17519
    longrun run big --slot 9m --margin 10s -- MODEL

**Right:** the model is started within seconds, since no restart file is left to read. `status` takes
0.02 s on this run, and deleting the 17,518 files took 1.2 s.

**Seen:** the model was started after 4 min 9 s, and 17,520 lines of "passing over". With `--slot 1m`
it was never started, and three such slots ended the chain, with "time was up while a restart file was
being checked".

### For the owner to decide

I saw each of these. README.md or NOTES.md allows them, but they could hurt a user.

- **Moving the end can finish a run on a branch that crashed.** Saves at 10, 20 and 30 all crashed the
  model on loading, and a new branch reached 20. `run --until 20` then exited with 0, and listed the
  old branch in place of the new one, with no warning. SPEC.md has such branches abandoned.
- **A disk that isn't mounted costs its saves for good.** With `attempts/2` a link that led nowhere,
  the model loaded an older save, and both of that folder's saves were abandoned. They stayed so once
  the disk was back, and `prune --keep 5` deleted their intact restart files.
- **Pruning can keep a damaged file, and delete the good ones.** With the furthest of three changed
  at the same size, `prune --keep 1` sent the run back to its start.
- **`run` checks its list by size alone.** It exited with 0 over an output file that had changed at
  the same size. Only `segments --verify` noticed.
- **A second save at the same time loses something.** With new file names, its output is left out of
  the list in silence, which matters if the model's steps are finer than its unit of time. With the
  same names, as when files are named by time and the signal comes just after a save, the good save
  is abandoned.
- **`run --until` with the same end doesn't revive a chain that has given up,** though the ticket
  makes no exception. This is the open question in NOTES.md.
- **A save that's slow to crash the model ends the chain,** though an older one would load.

Neither file mentions this: after `cp -a` of a run with a linked `attempts`, pruning the copy deletes
restart files that the original needs. `abandon` and `prune` on the copy sent the original to its start.

### Also tried, with nothing found

- Odd names for DIR and the model's files: spaces, colons, backslashes, control characters, other
  scripts, bytes that aren't UTF-8, links and `..`.
- Negative times, both ends of Int, and malformed values of `--until` and `--slot`.
- Each of the six warning signals, sent to the wrapper's group, to it and its helper, and to every
  process. An ignored SIGCHLD. A kill just after a move of the end, and four moves at once.
- The model's arguments, variables and limits, in a first and a second attempt.
- Full and closed output streams, a ledger that's cut short or is a link, and DIR moved away during a
  slot, with nothing in its place.

Not tried: a second user, a real scheduler, NFS or a real power cut.
