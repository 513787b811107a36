// The file that the model appends its report to. reports.stet has what the lines mean.
import io
import ./home { Home }
import ./ledger { Run }

// Polling works on a cluster's shared disks, where inotify doesn't.
pub const poll_interval = 500ms

// It has its own copy of the home, so that one task can look at it while another changes the run.
pub type ReportFile { home: Home, path: Path }

pub fn ReportFile.new(home: Home, path: Path) -> ReportFile { ReportFile { home, path } }

type Reading = rest(List<u8>) | unreadable(io.Error)

// Returns all that it has from byte `at` on. If the run is out of its place, that's the error.
pub fn ReportFile.read_from(self, run: Run, at: Size) -> List<u8> {
  match take run.reading(() => @try_to_read(at)) {
    :rest(bytes) => bytes
    :unreadable(error) => fail error
  }
}

// The file is opened afresh each time, which is what makes NFS show another machine's writes.
fn ReportFile.try_to_read(self, at: Size) -> Reading {
  :rest(io.open(@path).reader(at: at).read_all() catch error { return :unreadable(error) })
}

// Whether it has nothing from byte `at` on. This asks the file, since the task that follows it may
// be far behind. If that can't be read, it's better to ask the model to save than to kill it.
pub fn ReportFile.is_silent(self, at: Size) -> Bool {
  claim before io.open(path) { path == @path }
  claim if result { io.File.read_exact(_, at, 1) returned none }

  @home.reading(() => io.open(@path).read_exact(at, 1) is none) catch _ { false }
}
