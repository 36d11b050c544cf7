// Runs the real main on a simulated machine.
import csv
import server/scenarios { CommandResult, run_command }
import ../main
import ./viewer { headline_in }

// The machine starts with `files`, each of which is a name and its contents.
pub fn with_tool(files: [(Str, [u8])] = [], scene: fn()) {
  scenarios.run(main.main, autostart: false, files: files, scene)
}

pub fn refusal(exit_code: u8, message: Str) -> CommandResult {
  CommandResult { exit_code, stderr: "polltrend: {message}\n" }
}

pub fn headline_of(polls: Str, options: Str = "") -> Text {
  headline_in(run_command("- {options}", input: polls).stdout)
}

// The table for the file called "in", without its headings.
pub fn table_rows(options: Str) -> List<List<Text>> {
  copy csv.rows(run_command("in --table {options}").stdout, ',')[1..]
}
