// Helpers that run the real main on a simulated machine, with the real C module. Each of the files
// beside this one tests a command, or something that several share.
import server/scenarios { CommandResult, read_file_bytes, run_command }
import ../main
import ./made_up { two_parts }

pub fn with_tool(scene: fn()) {
  scenarios.run(main.main, autostart: false, files: [("sheet", two_parts)], scene)
}

pub fn refused(message: Str) -> CommandResult {
  CommandResult { exit_code: 1, stderr: "defectmap: {message}\n" }
}

pub fn bytes_of(path: Str) -> List<u8> { read_file_bytes(path) else panic("the file was written") }

pub fn report_on(sheet: Str, options: Str) -> Text {
  expect run_command("pack - -o maps", input: sheet) == CommandResult {}
  result = run_command("report maps {options}")
  expect result.exit_code == 0
  result.stdout
}

pub fn comparison_of(before: Str, after: Str, options: Str) -> Text {
  expect run_command("pack - -o before", input: before) == CommandResult {}
  expect run_command("pack - -o after", input: after) == CommandResult {}
  result = run_command("compare before after {options}")
  expect result.exit_code == 0 and result.stderr == ""
  result.stdout
}
