// Where an attempt's files are. It has a folder attempts/N for its saves, and beside that its
// report N.report and its log N.log.
import io
import ./backlog
import ./deadline { Deadline }
import ./ledger { Run }

pub table Entry | suffix: Str {
  folder        | ""
  report        | ".report"
  log           | ".log"
}

pub type AttemptFiles { number: Size }

fn file_name(number: Size, entry: Entry) -> Text { "{number}{entry.suffix}" }

// Its name below the run's folder, as the ledger and messages give it.
pub fn AttemptFiles.name(self, entry: Entry) -> Text { "attempts/{file_name(@number, entry)}" }

pub fn AttemptFiles.path(self, run: Run, entry: Entry) -> Path {
  "{attempts_folder(run)}/{file_name(@number, entry)}"
}

// This may be a link to another disk.
fn attempts_folder(run: Run) -> Path {
  folder: Path = "{run.home.root}/attempts"
  folder.any_links()
}

// Makes a new attempt's folder, report and log. A number may be taken by another run that shares
// the attempts folder, or be ahead of a ledger that was restored from a backup.
pub fn create(edit run: Run, edit limit: Deadline) -> AttemptFiles {
  run.writing(() => io.make_folders(attempts_folder(run)))

  // The run may have been swapped since that check. Once this folder is open, it can't be.
  attempts = run.reading(() => io.Folder.open_to_edit(attempts_folder(run)))
  run.ledger.attempts += 1
  while not try_to_claim(attempts, run.ledger.attempts) { run.ledger.attempts += 1 }
  backlog.commit(edit run, edit limit)
  AttemptFiles { number: run.ledger.attempts }
}

// Of several slots that want one number, only one can create its report.
fn try_to_claim(attempts: io.Folder, number: Size) -> Bool {
  if Entry.all.any(entry => attempts.exists(file_name(number, entry))) { return false }
  _ = attempts.create_new(file_name(number, :report), none) catch io.Error { reason: :exists, .. } {
    return false
  }

  // If the child's start made the log, colleagues couldn't read it.
  _ = attempts.create_new(file_name(number, :log), none)
  attempts.make_folders(file_name(number, :folder))
  true
}
