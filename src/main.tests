// These helpers run the real main on a simulated machine. The tests that use them are in scenes/,
// with a file for each subject.
import server/scenarios { CommandResult, run_command }
import ./scenes/samples { memo }

// The machine starts with one file, docs/memo.txt.
pub fn with_tool(scene: fn()) {
  scenarios.run(main, autostart: false, files: [("docs/memo.txt", memo)], scene)
}

pub fn decode_text(text: Str) -> CommandResult { run_command("decode --into out", input: text) }

pub fn damaged(line: Str) -> CommandResult {
  CommandResult { exit_code: 1, stdout: "damaged: {line}\n" }
}
