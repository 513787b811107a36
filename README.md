# longrun

longrun carries one long simulation across many short slots of machine time, on Linux. It's a wrapper
around your simulation program, the *model*. In each slot it chooses a restart file, runs the model,
and asks it to save before time runs out. If a restart file fails, it backs up to an older one. At
the end it lists the output files that form one continuous history.

## Try it

demo/reservoir.sh is a toy model. From the top of a fresh checkout, these lines build the program,
and take that model through 100 simulated hours in slots of 4 seconds:

    stet build
    tmp/main init tmp/flood --until 100
    while tmp/main run tmp/flood --slot 4s --margin 1s -- demo/reservoir.sh; [ $? = 75 ]; do :; done

Exit code 75 asks for another slot. The loop prints something like this, though the hour at which
each slot stops depends on your machine:

    longrun: running the model from the start, at time 0
    longrun: save 0 is at time 24
    longrun: save 1 is at time 30
    longrun: time was up, and the model exited with code 0 (see attempts/1.log)
    longrun: at time 30 of 100, and needs another slot
    longrun: running the model from save 1, at time 30
    …
    0	24	tmp/flood/attempts/1/levels-0.csv
    24	30	tmp/flood/attempts/1/levels-24.csv
    …
    96	100	tmp/flood/attempts/4/levels-96.csv
    longrun: finished at time 100

The last slot lists the output files, each after its two times. Joined in that order, they always
have each hour once:

    $ tmp/main segments tmp/flood | cut -f3 | xargs cat > tmp/levels.csv
    longrun: finished at time 100
    $ tail -n 2 tmp/levels.csv
    99,1552
    100,1797

For real work, copy `tmp/main` to a folder on your PATH as `longrun`. Put one `longrun run` in your
job script, and submit the job again if it exits with 75.

## Words used here

- A *run* is one simulation, kept in a folder DIR. Its record is the *ledger*, DIR/ledger.json.
- A *chain* is the series of slots that a run takes, and an *attempt* is one start of the model.
- A *save* is a restart file, with a *segment* that holds the output since the save before it.
- To *seal* a save is to sync its files to disk, and record their sizes and checksums.
- A save that fails to load is *suspect*, and one that's given up for good is *abandoned*. Any other
  is *usable*, even if it has never been tried.
- The *history* is the furthest usable save, and all that it descends from. Any other usable save is
  on a *side branch*, and isn't listed.

## Commands

| Command | What it does |
|-|-|
| `init DIR --until TIME` | It begins a run. Times are whole numbers, in the model's own unit. `--from` is 0 and `--max-stalls` is 3, unless you give them. |
| `run DIR --slot 4h --margin 10m -- MODEL ARGS…` | It uses one slot, and prints the segments once the run has finished. With `--keep N`, and perhaps `--every T`, it prunes as it goes. With `--until TIME`, it first moves the run's end. |
| `status DIR` | It shows each slot, and each save with its parent and its fate. |
| `segments DIR` | It prints FROM, TO and PATH for each segment so far, between tabs. It prints none if one is missing or has changed size, or with `--verify`, has changed at all. |
| `prune DIR --keep N` | It deletes old restart files, and prints SAVE, BYTES and PATH for each, between tabs. It takes `--every T`, and `--dry-run` to print the list and change nothing. |
| `abandon DIR SAVE` | It abandons a save and all that descend from it, as when its results are wrong. |
| `resume DIR` | It lets a chain that has given up go on. |

`run` and `segments` exit with 0 if the run has finished, 75 if it needs another slot, and 3 if the
chain has given up. Any command exits with 1 for an error, and 2 for a wrong command line.

The wrapper's options go before MODEL, and the `--` may be left out. Every word after MODEL, even
`--`, goes to the model unchanged. DIR can't have a tab or a newline, which would split the lists.

## What the model has to do

It gets these variables, and what it prints goes to DIR/attempts/N.log.

| Variable | Holds |
|-|-|
| `LONGRUN_RESTART` | The restart file to load, or nothing to begin at the start |
| `LONGRUN_FROM`, `LONGRUN_UNTIL` | The simulated time to begin at, and the time to reach |
| `LONGRUN_FOLDER` | A new folder for its restart files and output |
| `LONGRUN_REPORT` | Its *report*, a file to append lines to, flushing each one |

1. Once it has loaded, and can handle the signal, it appends `loaded TIME`, with the time that it
   found itself at. If a bad state only shows in the first step, it should take that step first.
2. To save, it writes a restart file, closes a file with its output since the last save, and *then*
   appends `saved TIME RESTART OUTPUT`. Those are names in its folder, with no spaces. It never
   touches either file again, or uses either name again.
3. It saves as often as it likes. At the signal, and on reaching the end, it saves and exits.

Only the command itself gets the signal, so a script around the model has to `exec` it, or pass the
signal on and wait. The model inherits the signals that the job script ignores, and a shell script
can't trap those. So to shield the job script, write `trap : USR1`, and not `trap '' USR1`. The
model's standard input is empty, and it doesn't get the job script's open descriptors, so an argument
such as `<(zcat rain.gz)` won't work.

## What happens in a slot

- **Stopping.** At `--margin` before the end, the model gets SIGUSR1, or what `--signal` names. If
  it's still running after three quarters of the margin, it's killed, with all that it started. The
  last quarter is for syncing and reading its last save, so allow for that. SIGTERM, SIGINT, SIGHUP,
  SIGUSR1, SIGUSR2 or SIGXCPU to the wrapper brings all this forward, so that the slot ends at most
  one margin later.
- **Exiting in time.** `run` exits by the slot's end, and drops a save that can't be sealed by then,
  with any after it. If you see that, use a larger `--margin`. A single read or sync that the disk is
  slow to answer can still make `run` late, and so can output that nobody reads.
- **Disk trouble.** A running model isn't stopped if its report can't be read, or the ledger can't be
  written. The wrapper keeps trying. It exits with 1 if the trouble is still there 30 seconds after
  the model and the sealing have ended, or at the slot's end if that's sooner.
- **Backing up.** A save becomes suspect if its restart file can't be read or has changed, or the
  model ends while loading it. The next best is then tried in the same slot.
  - If the model loads any restart file, all the other suspects are abandoned.
  - If it only gets going from the start, the suspects outlast the slot. But if it then fails even
    from the start in that slot, the saves that the slot made suspect are all usable again, which can
    leave a side branch.
  - If the slot ends in any way with nothing loaded since a usable save failed, the model may be
    what's broken, so that save is usable again. If the wrapper was killed, or couldn't write to DIR,
    `status` and `segments` show this only after the next `run`, `prune`, `abandon` or `resume`.
- **Retrying suspects.** One that outlasts its slot stays suspect, and unlisted, until the model loads
  it or a descendant, or it's abandoned. Whenever a restart is chosen, those that are further on than
  every usable save are retried first, furthest first, and once each in a slot.
- **Giving up.** A slot *stalls* if it saves nothing, or ends no further on than it began. The chain
  ends after `--max-stalls` of those, and says why each one stalled. Getting further than ever
  before clears the count.

Backing up has two limits:

- A crash on loading isn't remembered by a slot that loads nothing afterward. So if a bad save takes
  so long to crash the model that there's no time to load another, every slot stalls, and the chain
  ends. Each such slot's explanation names the furthest save that failed. `abandon` it, and `resume`.
- A fault that clears up in the middle of a slot looks like bad saves. Those that failed while it
  lasted are abandoned when the model loads an older one, and their stretch is computed again.

## Moving the end of a run

If the water is still rising at hour 100, add `--until 150` to your `longrun run`. The new end holds
for every later slot and command, and a run that had finished goes on from where it got to.

- **The end may be earlier than before,** but has to be past the run's `--from`.
- **Stalls still count,** whatever end each slot gives. Only `resume` revives a chain.
- **Extending a run with no restart files left begins again** from the start, and gives up its old
  list, even though the output is intact. Moving the end back doesn't restore it.

## Pruning old restart files

The wrapper deletes nothing unless you ask. `prune DIR --keep N` deletes the restart files of
abandoned saves, and of saves in the history, except for:

- the N furthest in the history;
- the one that the model loaded in the attempt that made the furthest, since it's known to load;
- with `--every T`, the first at or past each of the times `--from` + T, `--from` + 2T, and so on.

`run --keep N` does the same after each save in that slot, and leaves what there's no time for to a
later pruning. Neither touches a save that's suspect or on a side branch. After a kill or a power
cut, prune again to finish the job.

A pruned save keeps its segment. Backing up passes over it, so both a failed save and `abandon` can
set the run back further than they seem to.

Pruning has two limits:

- **Contents aren't read.** A damaged file of the right size counts among the N, so good ones may go
  while it's kept. A larger N, or `--every`, leaves more to back up to.
- **It writes the ledger before it deletes anything.** If your quota is too full even for that, delete
  by hand one of the files that `--dry-run` lists, and prune again.

## Moving saves to another disk

Between slots, you can move DIR/attempts, or one attempt's folder in it, anywhere at all, and leave a
symbolic link in its place. Every command follows such a link, and prints paths through it. A restart
or output file that's itself a link is turned down, so move whole folders. Have the other disk
mounted wherever a slot runs, since saves behind a link that leads nowhere count as missing.

Two runs may share an `attempts` folder, and each attempt still gets a folder, report and log of its
own. But a copy of a run that shares `attempts` with it, as after `cp -a`, shares its saves too.
**Pruning the copy deletes the original's files.**

## If DIR comes to name another run

A command keeps to the run that DIR named when it began. If you repoint a link, a slot carries on
with its own run, but no list or status is printed through that link. If you put another run in
DIR's place, the slot takes no more saves, and exits with 1 unless its own is put back in time.

Three gaps remain, so stop a slot before you move its run:

- **The model writes by the paths that it was given.** After a move, those lead into the other run. If
  that has an attempt with the same number, the model can overwrite its files and add to its report,
  and a slot that's running that attempt can take those saves for its own.
- **A check and a step aren't one instant.** If two runs change places in between, the other may get
  an empty lock file or `attempts` folder, or the model's log. It can lose its ledger only if that's
  copied into DIR during a write, or the first run's ledger.json is itself a link. A swap that's undone
  before the next check isn't noticed, and a list is right only as DIR was just before it was printed.
- **Only DIR and its ledger are checked.** Nothing notices if `attempts`, or a folder in it, is pointed
  at another run's.

## Handing a run over

DIR/lock is made with mode 0600, so at first a colleague can use only `status` and `segments`. To let
them take over, wait until no slot is running, and give a group that you're both in the right to
write everything, including that file:

    chgrp -R GROUP DIR
    chmod -R g+rwX DIR

Do the same for any folder that you've moved, since those commands don't follow links. Never delete
the lock file while a slot is running, or a second wrapper could start beside it.

## What's proved

The compiler proves these for every input, assuming that a run has its folders to itself. The numbers
are those of the rules in NOTES.md, and `stet prove --list-claims` lists the finer points.

**The list of segments (rules 1 and 2)**
- The list is exactly the history, with no gap or overlap, and each file in it has its sealed size.
- Apart from `--help`, `run` and `segments` exit with 0 only once they've printed a list that reaches
  the run's current end.
- Abandoning a save abandons just that save and its descendants, and nothing brings one back.

**Restart files (rule 3)**
- A save is recorded only once both its files are sealed, and is used only once that record is on disk.
- The model gets the furthest usable save, or a suspect that's further on, and only after its restart
  file has shown its sealed size and checksum. That assumes that the file doesn't change as it's read.

**Stopping (rule 4)**
- At the deadline, the model is sent its signal before it's killed, unless its report is empty. It's
  allowed the first three quarters of the margin to save.
- Trouble reading the report or writing the ledger doesn't stop a running model.
- An attempt isn't over until the system says that the model and all that it started have ended.

**Backing up (rules 2 and 5)**
- A slot loses a usable save only if that very save failed, or the model used a file name twice.
- A slot in which the model never loads costs no usable save, however it ends.
- A slot abandons suspects, or clears an earlier slot's, only once the model has reported loading a
  restart file.

**Giving up (rule 6)**
- Each slot that starts a model is judged exactly once, even if it's killed. A stall is always counted,
  and only getting further than ever before, or `resume`, clears the count.
- No model is started for a run that has finished, or a chain that has ended.

**The ledger (rules 7 and 10)**
- After `init`, the ledger is written only under the lock, and with every save and judged slot in it.
- The end changes only to the time that you gave to `run --until`, and that move changes nothing else.

**Pruning (rule 9)**
- Only `prune` and `run --keep` delete anything, and only restart files that your numbers let go.
- Unless its save is abandoned, a file goes only if that of a usable save further on is kept.
- Wherever it's killed, pruning doesn't change the history. `prune` and `run` do first judge any killed
  slot, which may give saves back.

## What's only tested

- A run with a working model gets to its end. No proof says that a usable save will load.
- The report's lines are parsed rightly, and each save is recorded once.
- Waits end on time, signals arrive and are noticed, backing up is quick, and `run` exits in time.
- Huge files, unread messages and pruning don't hold up the request to save, and the model dies with a
  killed wrapper (rule 4).
- The wrapper tells how an attempt ended, gives each suspect its one retry, abandons the others at a
  load, and measures a killed slot from the right place.
- The ledger outlasts a kill or a power cut, and reads back as it was written. The lock keeps other
  commands out (rule 7).
- Pruning finds which files are there and which save the model last loaded, deletes all that should
  go, and holds up no save.
- Links are followed, and the wrapper keeps to its own run and attempts (rules 8, 11 and 12).
- The command line is read rightly (rule 13), and the messages, explanations and status are true.

The tests in src/ play whole runs on a simulated machine, with kills, power cuts and failing disks.
The scripts in test/ use real processes. `stet test --thorough --scripts` runs them all.

## What nothing guarantees

- longrun hasn't been tried under a real scheduler, with MPI, or on a network file system.
- A disk that hangs can hold up the request to save.
- If the wrapper's helper process, stet-exec, gets SIGKILL, what the model started may live on.
- The ledger's rules, and a restart file's checksum, are checked before each use, but a segment's
  checksum is compared only by `segments --verify`. A checksum notices accidents, and not forgery.
- That a reported file is complete, and covers the time that its line says, rests on the model's word.
