// The file that the model appends its report to. reports.stet has what the lines mean.
import io
import ./home { Home }

// Polling works on a cluster's shared disks, where inotify doesn't.
pub const poll_interval = 500ms

// It has its own copy of the home, so that one task can look at it while another changes the run.
pub type ReportFile { home: Home, pub readonly path: Path }

pub fn ReportFile.new(home: Home, path: Path) -> ReportFile { ReportFile { home, path } }

// Whether it has nothing from byte `at` on. This asks the file, since the task that follows it may
// be far behind. If that can't be read, it's better to ask the model to save than to kill it.
pub fn ReportFile.is_silent(self, at: Size) -> Bool {
  claim before io.open(path) { path == @path }
  claim if result { io.File.read_exact(_, at, 1) returned none }

  is_empty = (io.open(@path).read_exact(at, 1) is none) catch _ { return false }
  @home.confirm() catch _ { return false }
  is_empty
}
