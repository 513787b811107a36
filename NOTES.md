# Notes

## Open questions
- **Should the model be given paths that stop working once its run is moved?** It's still given DIR/attempts/N. So if another run takes DIR's place, the model can write into that run, whose own slot may then take those saves for its own, against rule 18. The wrapper can't redirect a model. Closing this would take a path that's special to each slot, such as a link with a random name, in the three variables that hold paths. README.md gives the gap.

## Rules that must always hold
1. The segments that I'm given cover simulated time from start to end, with no gap and no overlap, and each carries on from the one before it.
2. None of my segments comes from an abandoned branch, and a branch that's abandoned stays so.
3. My model is never restarted from a save that a kill interrupted, or that has changed since.
4. My model is asked to save before the slot ends, and nothing of it is left running afterward.
5. When a restart file fails, the run carries on from the newest one that's left. A slot in which my model never loads costs me no good save, however that slot ends.
6. Slots that get nowhere don't burn machine time for ever: the chain ends, and tells me why, whatever `--until` they give. Only `resume` revives it.
7. A kill, a power cut or a second copy of the wrapper never damages the record of my run.
8. A save whose files are intact is never given up because its folder is reached through a link.
9. Trouble with the report or the ledger never costs my running model its request to save.
10. A save that wasn't wholly sealed and recorded is never used or listed.
11. Nothing is deleted unless I ask for pruning. Pruning deletes only recorded restart files, and never one that its rules keep, going by the ledger that's on disk at that moment.
12. Pruning, even if it's killed halfway, never changes my list of segments, or the save that the next slot restarts from, so long as the kept files are intact.
13. Pruning never holds up the request to save, or the exit.
14. A run's end changes only when I give `--until`, and only to the time that I gave.
15. Moving the end changes nothing else, so it costs me no good save.
16. `run` and `segments` report a finished run only if their list reaches its current end.
17. A suspect that outlasts its slot is never listed until my model has loaded it or a descendant.
18. A command never writes, deletes or lists anything of another run, or takes another run's saves for its own.
19. Each attempt has a folder, a report and a log of its own.
20. Every word after MODEL goes to my model unchanged.

## Other rules that a user would notice
The owner has settled these:
- **The report lines.** The model gets its restart file in a variable, is asked to save by a signal, and appends a line to a report file when it has loaded and after each save. A model that can't do that needs a small script around it.
- **The exit codes.** One `longrun run` is one slot, and its exit code tells the job script whether to submit another.
- **Redone work** neither counts against the chain nor clears the count. Only passing the furthest time ever saved clears it, so a run that keeps falling back to one place does end.
- **Three stalls** end the chain, unless `--max-stalls` says otherwise.
- **A save that was reported, but not recorded,** is never rescued, since its files may not have reached the disk.
- **A model that has saved at the run's end** is trusted to exit. One that doesn't uses the rest of the slot, and its later segments are listed too.
- **An ignored signal** is left alone, so the model inherits it from the job script.
- **The lock file** is made with mode 0600, and the wrapper never changes that.
- **The 30 seconds for trouble to clear** count from the model's end, or from the end of sealing its saves if that's later.
- **`prune` judges a killed slot first,** as `run`, `abandon` and `resume` do. That gives back the saves that had failed in it, so `segments` may then list more. `--dry-run` prints the same list, but writes nothing.
- **No other save stands in** for one that `--every` keeps but that has lost its file. So pruning with one T and then another keeps only the saves that suit both.

The rest:
- Old restart files may be deleted by hand, which only leaves fewer to back up to.
- Output may be moved away during a run. It's looked for only when the segments are listed, and its loss never makes the wrapper redo work unasked.
- A slot that retries the suspects is still judged from where the last one left the run, and stalls if it loads one but saves nothing.
- A model that ends early, having made a new save, is started again in the same slot. One that made none ends the slot.
- A model that loads and then crashes isn't held against its save. If it keeps doing so the chain ends, and the operator can `abandon` that save.
- A model that reports `loaded` at the wrong time has failed to load. One that's still loading when time is up is killed, and its save isn't blamed. Nor is a save whose check is cut short.
- If the model fails even from the start, every save that was usable at some point in that slot and then failed is given back, even if the model had got going from the start earlier in the slot. An earlier slot's suspects stay so.
- A suspect is retried even if it's past the run's end, and loading it then finishes the run. A run that its usable saves have finished retries none.
- Only an earlier release leaves usable saves on a side branch. Nothing shows whether they once crashed, so they stay usable.
- When several saves in a row fail their checks, `status` shows the furthest as suspect at once, and the rest when the checking is over.
- A slot's explanation names the furthest save that failed after the model last loaded. If the slot stalled, it also names the furthest that it backed up from. It gives the reasons too, which may be that the scheduler killed the model as it loaded.
- `resume` changes no save, and measures progress from where the run now is.
- A report that breaks the rules, or names a missing file, kills the model and ends the slot. Its earlier saves are kept, apart from any from the first whose file name it used again.
- A save at the same time as the one before is ignored. One that's past the run's end finishes the run, and its segment is listed whole.
- The report and the ledger each have their own spells of trouble. Nothing is said when one clears, and a save is announced only once it's on disk.
- The 30 seconds for trouble to clear begin afresh for each attempt, and time spent pruning doesn't use them up. They cover every write of the ledger, including those between attempts and the one that judges the slot. The model isn't started again meanwhile.
- Sealing, and waiting for trouble to clear, stop a second before the slot's end, or a tenth of the margin if that's less, so that `run` has time to judge the slot and exit.
- Saves go on being sealed while the ledger can't be written, and the 30 seconds don't cut a seal short.
- The lines after a dropped save still have to keep the rules, so one that uses an earlier save's file name again still has that save abandoned.
- If the report can't be read when time is up, the model is asked to save, even though it may still be loading.
- While the model runs, messages that nobody reads are kept for later, up to 1 MB, and then dropped. At other times the wrapper waits for its reader.
- A slot that ends with an error, or whose wrapper was killed, counts like any other, by the saves that it recorded.
- Of two usable saves at the same time, the newer is chosen. Saves are numbered from 0, and slots and attempts from 1.
- An attempt takes the next number that has no folder, report or log, so runs that share `attempts` have gaps in their numbers.
- While a slot is running, `status` and `segments` work, and `run`, `prune`, `abandon` and `resume` are refused.
- A restart file that can't be looked at, as in a folder that's closed to this user, doesn't count among the N. If it's due to go, it counts as one that can't be deleted, even in a dry run.
- A pruned file that's back at its right size is like any other: `status` names it, the model may be restarted from it, and it may be pruned again.
- A slot that records no save prunes nothing. A file that it can't delete is tried again at each later save.
- A model that ends early is started again only once its saves' pruning is over.
- `abandon` names the restart by the usable saves alone, even if the next slot will first retry a suspect, or the run is still finished.
- A chain that has given up is still so if you move its end back to finish the run, and then on again.
- A `run` whose `--until` is refused doesn't judge a killed slot, or make the lock file. It gives that reason even if a slot is running.
- If another run takes DIR's place, the model is asked to save at the usual time, and not at once, since its own run may yet be put back.
- A save whose sealing ends while the run is out of its place is dropped, with the attempt's later ones, even if the run is put back.
- A ledger that's replaced during a slot counts as another run's, unless it has that very slot as its latest, or can't be read.
- If DIR is reached through a link, a message about one of the run's files gives its real path.
