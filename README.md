# longrun

Carries one long simulation across many short slots of machine time, on Linux. In each slot it
chooses a restart file, runs the model, and asks it to save before time runs out. If a restart file
fails, it backs up to an older one. At the end it lists the output segments that form one
continuous history.

Build it with `stet build`, and copy `tmp/main` to a folder on your PATH as `longrun`.

## Try it

demo/reservoir.sh is a toy model. This takes it through 100 simulated hours, in slots of 4 seconds:

    longrun init flood --until 100
    while longrun run flood --slot 4s --margin 1s -- demo/reservoir.sh; [ $? = 75 ]; do :; done
    longrun status flood
    longrun segments flood | cut -f3 | xargs cat > levels.csv

Under a scheduler, put one `longrun run` in the job script, and submit the job again if it exits
with 75.

## Commands

| Command | What it does |
|-|-|
| `init DIR --until TIME` | Begins a run. Times are whole numbers, in the model's own unit. Options: `--from` (0) and `--max-stalls` (3) |
| `run DIR --slot 4h --margin 10m -- MODEL ARGS…` | Uses one slot. Once the run has finished, it prints the segments. With `--keep N`, and perhaps `--every T`, it prunes as it goes. With `--until TIME`, it first moves the run's end |
| `status DIR` | Shows each slot, and each save with its parent and its fate |
| `segments DIR` | Prints FROM, TO and PATH for each segment so far, between tabs. It prints none if one is missing or has changed size, or with `--verify`, has changed at all |
| `prune DIR --keep N` | Deletes old restart files, and prints SAVE, BYTES and PATH for each, between tabs. Options: `--every T`, and `--dry-run` to print the list and change nothing |
| `abandon DIR SAVE` | Abandons a save and all that descend from it, as when its results are wrong |
| `resume DIR` | Lets a chain that has given up go on |

`run` and `segments` exit with 0 if the run has finished, 75 if it needs another slot, and 3 if the
chain has given up. Any command exits with 1 for an error, and 2 for a wrong command line.

The wrapper's options go before MODEL, and the `--` may be left out. Every word after MODEL, even
`--`, goes to the model unchanged. DIR can't have a tab or a newline, which would split the lists.

## What happens in a slot

- **Stopping.** At `--margin` before the end, the model gets SIGUSR1, or what `--signal` names. If
  it's still running after three quarters of the margin, it's killed, with all that it started. The
  last quarter is for syncing and reading its last save, so allow for that. SIGTERM, SIGINT, SIGHUP,
  SIGUSR1, SIGUSR2 or SIGXCPU to the wrapper brings all this forward, so that the slot ends at most
  one margin later.
- **Exiting in time.** `run` exits by the slot's end. A save that can't be sealed by then is dropped,
  with any that were reported after it. The slot is judged by the earlier ones, and its explanation
  gives the time of the first that it dropped. If you see that, use a larger `--margin`. A single
  read or sync that the disk is slow to answer can still make `run` late, and so can output that
  nobody reads.
- **Disk trouble.** Once the model has been started, it isn't stopped by a report that can't be read,
  or a ledger that can't be written. The wrapper says what's wrong, once for each spell, and keeps
  trying. When the trouble clears, it records the saves that were reported meanwhile. If it's still
  there 30 seconds after the model has ended and its saves have been sealed, or at the slot's end if
  that's sooner, `run` exits with 1.
- **Backing up.** A save becomes *suspect* if its restart file can't be read or has changed, or the
  model ends while loading it. The next best is then tried in the same slot, and if the model loads
  any restart file, all the other suspects are *abandoned*. If the slot ends in any way with nothing
  loaded since a usable save failed, the model may be what's broken. So that save is back in the
  history, and the next slot tries it again. If the wrapper was killed, or couldn't write to DIR,
  `status` and `segments` show this only after the next `run`, `prune`, `abandon` or `resume`.
- **Retrying suspects.** If the model gets going from the start, the suspects outlast the slot. Each
  then stays suspect, and unlisted, until the model loads it or a descendant, or it's abandoned.
  Whenever a restart is chosen, those that are further on than every usable save are retried first,
  furthest first, and once each in a slot. But if the model then fails even from the start in that
  same slot, every save that the slot made suspect is usable again. An earlier slot's suspects stay so.
- **Giving up.** A slot *stalls* if it saves nothing, or ends no further on than it began. The chain
  ends after `--max-stalls` of those, and says why each one stalled. Getting further than ever
  before clears the count.

Backing up has two limits:

- A crash on loading isn't remembered by a slot that loads nothing afterward. So if a bad save takes
  so long to crash the model that there's no time to load another, every slot stalls, and the chain
  ends. Each such slot's explanation names the furthest save that failed. `abandon` it, and `resume`.
- A fault that clears up in the middle of a slot looks like bad saves. Those that failed while it
  lasted are abandoned when the model loads an older one, and their stretch is computed again.

## Moving the end of a run

If the water is still rising at hour 100, add `--until` to the line in your job script, and submit it:

    longrun run flood --slot 4s --margin 1s --until 150 -- demo/reservoir.sh

The new end is recorded before the model starts, and holds for every later slot and command, even if
this slot is killed. Nothing else changes. A run that had finished goes on from where it got to.

- **The end may be earlier than before,** but has to be past the run's `--from`, or `run` changes
  nothing and exits with 1. If the history already reaches it, no model is started, the whole history
  is listed, even what lies past the end, and `run` exits with 0.
- **Stalls still count,** whatever end each slot gives. A chain that has given up records the new end,
  starts no model, and exits with 3, or with 0 if its history reaches that end. Only `resume` revives it.
- **Extending a run with no restart files left begins again** from the start, and gives up its old
  list, even though the output is intact. Moving the end back doesn't restore it.

## What the model has to do

It gets these variables, and what it prints goes to DIR/attempts/N.log.

| Variable | Holds |
|-|-|
| `LONGRUN_RESTART` | The restart file to load, or nothing to begin at the start |
| `LONGRUN_FROM`, `LONGRUN_UNTIL` | The simulated time to begin at, and the time to reach |
| `LONGRUN_FOLDER` | A new folder for its restart files and output |
| `LONGRUN_REPORT` | A file to append lines to, flushing each one |

1. Once it has loaded, and can handle the signal, it appends `loaded TIME`, with the time that it
   found itself at. If a bad state only shows in the first step, it should take that step first.
2. To save, it writes a restart file, closes a file with its output since the last save, and *then*
   appends `saved TIME RESTART OUTPUT`. Those are names in its folder, with no spaces. It never
   touches either file again, or uses either name again.
3. It saves as often as it likes. At the signal, and on reaching the end, it saves and exits.

Only the command itself gets the signal, so a script around the model has to `exec` it, or pass the
signal on and wait. The model inherits the signals that the job script ignores, and a shell script
can't trap those. So to shield the job script, write `trap : USR1`, and not `trap '' USR1`. The
model's standard input is empty, and it doesn't get the job script's open descriptors, so an argument
such as `<(zcat rain.gz)` won't work.

## Pruning old restart files

The wrapper deletes nothing unless you ask. `prune DIR --keep N` deletes the restart files of
abandoned saves, and of saves in the history, except for:

- the N furthest in the history;
- the one that the model loaded in the attempt that made the furthest, since it's known to load;
- with `--every T`, the first at or past each of the times `--from` + T, `--from` + 2T, and so on.

Saves that are suspect or on a side branch are left alone. So is a file that's missing, isn't a plain
file or has changed size, and it doesn't count among the N. `prune` is refused while a slot is running.
If a file can't be deleted, it says so, does the rest, and exits with 1. After a kill or a power cut,
prune again to finish the job.

`run --keep N` does the same as it records each save, for that slot alone. Pruning gives way to new
saves, and stops when a tenth of the margin is left. What there's no time for waits for a later
pruning. A file that can't be deleted is mentioned once in a slot.

A pruned save keeps its standing and its segment, and `status` shows `pruned` for its restart file.
Backing up passes over it, so both a failed save and `abandon` can set the run back further than they
seem to. If `abandon` leaves a pruned save as the furthest, it says where the next slot restarts.

Pruning has two limits:

- **Contents aren't read.** A damaged file of the right size counts among the N, so good ones may go
  while it's kept. A larger N, or `--every`, leaves more to back up to.
- **It writes the ledger before it deletes anything.** If your quota is too full even for that, delete
  by hand one of the files that `--dry-run` lists, and prune again.

## Moving saves to another disk

Between slots, you can move DIR/attempts, or one attempt's folder in it, anywhere at all, and leave a
symbolic link in its place. Every command follows such a link, and prints paths through it. A restart
or output file that's itself a link is turned down, so move whole folders. Have the other disk
mounted wherever a slot runs, since saves behind a link that leads nowhere count as missing.

Two runs may share an `attempts` folder, and each attempt still gets a folder, report and log of its
own. But a copy of a run that shares `attempts` with it, as after `cp -a`, shares its saves too.
**Pruning the copy deletes the original's files.**

## If DIR comes to name another run

A command keeps to the run that DIR named when it began.

- **If you repoint a link,** the slot carries on with its own run. A command that has a list or a status
  to print exits with 1 instead, since the paths would lead to the other run. Use `segments` with the
  run's real folder.
- **If you move DIR away and put another run there,** or replace its ledger, the slot takes no more
  saves, and says why. As in other disk trouble, its model is still asked to save, and `run` exits
  with 1 unless the run is back by then.

Three gaps remain, so stop a slot before you move its run:

- **The model writes by the paths that it was given.** After a move, those lead into the other run. If
  that has an attempt with the same number, the model can overwrite its files and add to its report,
  and a slot that's running that attempt can take those saves for its own.
- **A check and a step aren't one instant.** If two runs change places in between, the other may get
  an empty lock file or `attempts` folder, or the model's log. It can lose its ledger only if that's
  copied into DIR during a write, or the first run's ledger.json is itself a link. A swap that's undone
  before the next check isn't noticed, and a list is right only as DIR was just before it was printed.
- **Only DIR and its ledger are checked.** Nothing notices if `attempts`, or a folder in it, is pointed
  at another run's.

## Handing a run over

DIR/lock is made for its first user alone, so at first a colleague can use only `status` and
`segments`. To let them take over, wait until no slot is running, and give a group that you're both
in the right to write everything, including that file:

    chgrp -R GROUP DIR
    chmod -R g+rwX DIR

Do the same for any folder that you've moved, since those commands don't follow links. Never delete
the lock file while a slot is running, or a second wrapper could start beside it.

## What's proved

The numbers are those of the rules in NOTES.md. The *ledger* is the run's record, DIR/ledger.json. An
*attempt* is one start of the model. To *seal* a file is to record its size and checksum. A save is
*usable* if it's neither suspect nor abandoned.

Two gaps apply throughout:

- **The proofs assume that a run has its folders to itself.** Keeping to its own run when DIR comes to
  name another, or when `attempts` is shared, is only tested (11, 12).
- **Usable doesn't mean that it loads.** A save is usable before it has been tried, and is so again if
  it fails in a slot that loads nothing afterward.

**The list (1, 2)**
- What `run` or `segments` prints is one line for each save from the start to the furthest usable
  one. There's no gap or overlap, each carries on from the one before, and all are usable.
- Each listed file has its sealed size. Its checksum is compared only by `segments --verify`.
- If either exits with 0, other than for `--help`, it has printed that list, and the list reaches
  the run's current end, which for `run --until` is the one that you gave.
- Abandoning a save abandons just that save and its descendants, and no later command brings one back.

**Restart files (3)**
- A save is recorded only after both its files have been synced and sealed. The checksum is the XXH64
  of the whole file, provided that it didn't change as it was read.
- A model is started only from a save that's in the ledger on disk, and `run` lists only such saves.
- Each attempt is given the furthest usable save's restart file, or that of a suspect that's further
  on, and only after that has been found to have its sealed size and checksum. A plain, readable file
  that has both always passes.
- Splitting the report into lines holds back a last line that's cut short. An attempt records no save
  after one that it couldn't seal. Parsing the lines, that every other save is recorded once, and the
  explanation of a dropped one are only tested.

**Stopping (4)**
- The deadline is `--margin` before the slot's end, and the wrapper never sets out to wait past it.
  The model then gets the first three quarters of the margin to save.
- At the deadline, a model is sent its signal before it's killed, unless its report has been
  read and found to be empty, as it is while the model loads.
- Trouble reading the report or writing the ledger doesn't stop a running model. Its report gets it
  killed only for a line that breaks the rules, or a file that can't be sealed. Once it has been
  started, its attempt ends with an error only after the wait for trouble to clear has run out.
- The time allowed for sealing, or for that wait, never runs past the slot's end. The wait is allowed
  30 seconds from when the model and its sealing ended, or until the slot's last second if that's
  sooner. Noticing those endings and each signal promptly, and exiting in time, are only tested.
- An attempt doesn't end, even with an error, until the system says that the model and all that it
  started have ended.
- That waits end on time, that signals arrive, that neither a huge file nor unread messages hold up
  the request to save, and that the model dies with a killed wrapper are only tested. If the wrapper's
  helper process, stet-exec, gets SIGKILL too, what the model started may live on.

**Backing up (2, 5)**
- Each ledger that a slot writes keeps every usable save usable, and every new one, unless that very
  save failed its check or the model failed to load it. The one other exception is for the slot's own
  saves, if the model used a file name twice.
- A check that the slot's end cuts short isn't held against its save.
- Suspects are abandoned only once the model has reported loading a restart file.
- A slot in which the model never loads costs no usable save, even after an error. After a kill, the
  next command that changes the run gives back those that had failed.
- No change to the saves makes a suspect of an earlier slot usable, but one. That's made only once the
  model has reported loading the save that it was given, and is just to that save and its ancestors.
- Choosing a restart saves the ledger at most once, apart from retries, however many files fail their
  checks. How long it takes is only tested.
- Telling how an attempt ended, that each suspect gets its one retry, that a load abandons all the
  others, and which save an explanation names are only tested.

**Giving up (6)**
- A slot that finds the run finished, or the chain ended, after any move of its end, starts no model.
- Any other slot is recorded on disk before it starts a model. It's judged exactly once: as it ends,
  or if it was killed, by the next command that changes the run.
- A slot that stalls is counted, and one that saves and leaves the run further on than it found it
  isn't. For a slot whose wrapper was killed, that it's measured from the right place is only tested.
- A slot clears the count only by getting further than any has since `init` or the last `resume`, even
  on a branch that was given up. Neither `abandon` nor a move of the end clears it.
- The explanation of why the chain ended is only tested.

**The ledger (7)**
- After `init`, a command changes the ledger only once it has taken the lock, and then read the ledger.
- What it writes keeps the start, `--max-stalls`, and every save and judged slot that it read. Of an
  old save, it may change only whether that's usable, suspect or abandoned, and whether it's pruned.
- The ledger is written by the library's atomic, durable save. That this outlasts a kill or a power
  cut, that the lock keeps others out, and that a ledger reads back as it was written are only tested.

**Pruning (4, 9)**
- Only `prune` and `run --keep` delete anything, and they go by the numbers that you gave. A dry run
  neither deletes nor writes the ledger.
- A file is deleted only if it's a restart file that the rules let go, going by the ledger on disk. It
  has to have its sealed size, and be marked there as pruned first.
- The rules let go just the files that "Pruning old restart files" says. Unless its save is abandoned,
  a file goes only if that of a usable save further on is kept. The kept file isn't read, so it may be
  damaged. Finding which files are there, and which save the model last loaded, are only tested.
- Wherever it's killed, pruning has changed nothing in the ledger but those marks, and they change
  neither the history nor its furthest save. Before that, `prune` judges any killed slot.
- The time allowed for a slot's last pruning leaves a tenth of the margin.
- That all that should go does go, what's printed and shown, and that pruning holds up no request, save
  or exit are only tested.

**Moving the end (6, 10)**
- Once a run has begun, each ledger that's written has the end that was read, or else the one that you
  gave to `run --until`. The model is told the end that you gave, and only once that's on disk.
- An end that isn't past the start never gets as far as taking the lock, or writing the ledger.
- A move changes nothing in the ledger but the end. Before that, `run` judges any killed slot.
- That any end past the start is accepted, and a refusal's message, are only tested.

## What's only tested

All the rest, including that a run with a working model gets to its end, that links are followed (8),
and reading the command line (13). src/faults.tests plays whole runs with simulated kills, power cuts,
failing disks and moved folders. It checks that the listed files hold each step once, and that no good
save is thrown away or computed again. src/trouble.tests checks that a slot whose disk trouble clears
goes just as an untroubled one does. src/pruning.tests kills prunings, and hangs the disk that holds
the old files. src/suspects.tests compares drawn slots with a plain version of the rules on backing
up, and src/other_runs.tests puts another run in DIR's place at each moment of a command.
src/main.tests and src/moving_end.tests run pairs of commands at the same time. The scripts in test/
use real processes. It hasn't been tried under a real scheduler, with MPI, or on a network file
system. A disk that hangs can hold up the request to save.

The ledger's rules, and a restart file's checksum, are checked at run time before each use. The
checksum notices accidents, and not forgery. That a reported file is complete, and covers the time
that its line says, rests on the model's word.
