// Helpers that run the real main on a simulated machine. The tests are in command/, by subject.
import server/scenarios { CommandResult }

const reports = embed "../test/reports/"

pub type Files = List<(Text, Text)>  // Each one's name and text.

// Runs a scene on a machine that has just these files.
pub fn with_files(files: Files, scene: fn()) {
  on_disk = files.map(((name, text)) => (name[..], text.bytes))
  scenarios.run(main, autostart: false, files: on_disk, scene)
}

// Returns the text of test/reports/NAME.out.
pub fn saved(name: Str) -> Text {
  (_, bytes) =
    reports.first_where(((file, _)) => file == "{name}.out") else panic("no report has that name")
  bytes.utf8_lossy()
}

// The result of a command that prints that report, and nothing else.
pub fn prints(name: Str) -> CommandResult { CommandResult { stdout: saved(name) } }

// This is enough to find the best plan for one intersection.
pub const full_search = "-q --rounds 40 --plans 128"
