// These helpers run the real main on a simulated machine. The tests that use them are in scenes/,
// with a file for each subject.
import server/scenarios { CommandResult, main_host, run_command }
import ./scenes/samples { memo }

// The machine starts with one file, docs/memo.txt.
pub fn with_tool(scene: fn()) {
  scenarios.run(main, autostart: false, files: [("docs/memo.txt", memo)], scene)
}

pub fn decode_text(text: Str) -> CommandResult { run_command("decode --into out", input: text) }

pub fn damaged(line: Str) -> CommandResult {
  CommandResult { exit_code: 1, stdout: "damaged: {line}\n" }
}

// Lists every file on the machine. The fake disk remembers removed ones, under keys with a NUL.
pub fn file_paths() -> List<Text> {
  main_host().edit_disk(disk => disk.files.keys()).filter(key => not key.has(0)).sorted()
}
