# Notes

## Rules that must always hold
1. The segments that I'm given cover simulated time from the start, with no gap and no overlap, and each carries on from the one before it. `run` and `segments` report a finished run only if their list reaches its current end.
2. None of my segments comes from an abandoned branch, and a branch that's abandoned stays so. A suspect that outlasts its slot isn't listed until my model has loaded it or a descendant.
3. A save that a kill interrupted, or that wasn't wholly sealed and recorded, is never used or listed. My model is never restarted from one that has changed since.
4. My model is asked to save before the slot ends, and nothing of it is left running afterward. Trouble with the report or the ledger never costs it that request, and pruning never holds up the request or the exit.
5. When a restart file fails, the run carries on from the newest one that's left. A slot in which my model never loads costs me no good save, however that slot ends.
6. Slots that get nowhere don't burn machine time for ever: the chain ends, and tells me why, whatever `--until` they give. Only `resume` revives it.
7. A kill, a power cut or a second copy of the wrapper never damages the record of my run.
8. A save whose files are intact is never given up because its folder is reached through a link.
9. Nothing is deleted unless I ask for pruning. That deletes only recorded restart files, and never one that its rules keep, going by the ledger that's on disk at that moment. Even if it's killed halfway, it changes neither my list of segments nor the save that the next slot restarts from, so long as the kept files are intact.
10. A run's end changes only when I give `--until`, and only to the time that I gave. That changes nothing else, so it costs me no good save.
11. The wrapper never writes, deletes or lists anything of another run, or takes another run's saves for its own. This doesn't bind my model, which keeps its plain paths, so I stop a slot before I move its run. README.md gives the gaps, under "If DIR comes to name another run".
12. Each attempt has a folder, a report and a log of its own.
13. Every word after MODEL goes to my model unchanged.

## Other rules that a user would notice

### The model and its report
- A model that ends early, having made a new save, is started again in the same slot, once any pruning for its saves is over. One that made none ends the slot.
- A save at the same time as the one before is ignored. One that's at or past the run's end finishes the run, and its segment is listed whole. A model that doesn't exit then uses the rest of the slot, and its later segments are listed too.
- A report that breaks the rules, or names a missing file, kills the model and ends the slot. Its earlier saves are kept, apart from any from the first whose file name it used again. That holds for the lines after a dropped save too.
- Saves are numbered from 0, and slots and attempts from 1. An attempt takes the next number that has no folder, report or log, so runs that share `attempts` have gaps in their numbers.

### Backing up
- Of two usable saves at the same time, the newer is chosen.
- A model that reports `loaded` at the wrong time has failed to load. One that's still loading when time is up is killed, and its save isn't blamed. Nor is a save whose check is cut short, or one that loads and then crashes the model. If that keeps happening the chain ends, and the operator can `abandon` the save.
- A suspect is retried even if it's past the run's end, and loading it then finishes the run. A run that its usable saves have finished retries none.
- Usable saves are left on a side branch when the model gets going from the start, saves, and then fails even from the start in that slot, since both branches are given back. An earlier release's ledger may have some too. Nothing records that they once failed, so they stay usable, and join the history if the other branch is abandoned.
- When several saves in a row fail their checks, `status` shows the furthest as suspect at once, and the rest when the checking is over.
- A slot's explanation names the furthest save that failed after the model last loaded. If the slot stalled, it also names the furthest that it backed up from. It gives the reasons too, which may be that the scheduler killed the model as it loaded.

### Giving up
- Redone work neither counts against the chain nor clears the count.
- A slot that ends with an error, or whose wrapper was killed, counts like any other, by the saves that it recorded. A killed one is judged by the next command that changes the run. One that retries the suspects is still judged from where the last one left the run.
- After `resume`, progress is measured from where the run now is. Otherwise the furthest time ever saved has to be passed, even if its branch was given up.

### Disk trouble and the slot's end
- The report and the ledger each have their own spells of trouble, and each spell gets one message. Nothing is said when one clears, but the saves that were reported meanwhile are recorded. A save is announced only once it's on disk.
- A slot that drops a save is judged by the earlier ones, and its explanation gives the time of the first that it dropped.
- The 30 seconds for trouble to clear begin afresh for each attempt, and time spent pruning doesn't use them up. They cover every write of the ledger, including those between attempts and the one that judges the slot. The model isn't started again meanwhile, but saves go on being sealed, and the 30 seconds don't cut a seal short.
- Sealing, and waiting for trouble to clear, stop a second before the slot's end, or a tenth of the margin if that's less, so that `run` has time to judge the slot and exit.
- If the report can't be read when time is up, the model is asked to save, even though it may still be loading.
- While the model runs, messages that nobody reads are kept for later, up to 1 MB, and then dropped. At other times the wrapper waits for its reader.

### Pruning, and files that are removed by hand
- Old restart files may be deleted by hand, which only leaves fewer to back up to. Output may be moved away during a run. It's looked for only when the segments are listed, and its loss never makes the wrapper redo work unasked.
- No other save stands in for one that `--every` keeps but that has lost its file. So pruning with one T and then another keeps only the saves that suit both.
- A restart file that's missing, isn't a plain file or has changed size is left alone, and doesn't count among the N.
- If `prune` can't delete a file, it says so, does the rest, and exits with 1.
- A restart file that can't be looked at, as in a folder that's closed to this user, doesn't count among the N. If it's due to go, it counts as one that can't be deleted, even in a dry run.
- `status` shows `pruned` for a pruned restart file. One that's back at its right size is like any other: `status` names it, the model may be restarted from it, and it may be pruned again.
- A slot that records no save prunes nothing. A file that it can't delete is mentioned once, and tried again at each later save. Its pruning gives way to new saves, and stops when a tenth of the margin is left.
- After a killed slot, `--dry-run` prints the list that `prune` would, as if that slot had been judged.
- If `abandon` leaves a pruned save as the furthest, it says where the next slot restarts. It goes by the usable saves alone, even if the next slot will first retry a suspect, or the run is still finished.

### Moving the end
- The new end is recorded before the model starts, and holds even if that slot is killed. If the history already reaches it, no model is started, the whole history is listed, even what lies past the end, and `run` exits with 0.
- A chain that has given up records the new end, starts no model, and exits with 3, or with 0 if its history reaches that end.
- An end that isn't past the start is refused with 1, even if a slot is running. That `run` doesn't judge a killed slot, or make the lock file.

### Other commands and other runs
- While a slot is running, `status` and `segments` work, and `run`, `prune`, `abandon` and `resume` are refused.
- If a link to DIR is repointed, a command that has a list or a status to print exits with 1 instead. `segments` still works with the run's real folder.
- If another run takes DIR's place, the slot says so, as in other disk trouble. The model is asked to save at the usual time, since its own run may yet be put back. A save whose sealing ends while the run is out of its place is dropped even so, with the attempt's later ones.
- A ledger that's replaced during a slot counts as another run's, unless it has that very slot as its latest, or can't be read.
- If DIR is reached through a link, a message about one of the run's files gives its real path.
