import cli
import file_changes
import io
import system
import ./decode { Decoder }
import ./encode { Sending, SpareCount }
import ./report
import ./selection

// A file is only ever saved by the function that checks its block first.
claim never uses file_changes.save_many except [decode.recover]

// That's the only way in which it changes a file that has a name, and it never asks to replace one.
claim never uses files except [
  files.read,
  io.Folder.open_or_create,
  io.Folder.lock,
  io.Folder.sync_all,
  file_changes.save_many,
  file_changes.SaveBatch.stage,
  file_changes.SaveBatch.commit,
  file_changes.create_unnamed,
  io.File.write_at,
]

claim before file_changes.SaveBatch.stage(_, _, _, options, _) { options.overwrite == :nothing }

// Turns files into lines that survive mail and chat, and recovers them.
data Options { command: Command }

type Command =
  | encode(file: cli.File, Encode)  // print a file as a block of lines
  // recover the files in messages, or in standard input
  | decode(messages: List<cli.FileOrDash>, Decode)

data Encode {
  spare: SpareCount?,  // add N spare lines to each 200 sections
  only: Text?,         // print just these sections, such as "0, 3-4, 7-"
} where spare is none or only is none, "--spare and --only can't be used together"

data Decode {
  into: cli.File?,  // where to save them, if not in the current folder
}

Options is cli.Cli { command as "COMMAND" }
Encode is cli.Cli { spare as "--spare N", only as "--only LIST" }
Decode is cli.Cli { into as "--into FOLDER" }

const exit_damaged: u8 = 1
const exit_trouble: u8 = 2

fn Encode.sending(self) -> Sending {
  if @spare is some(count) { return :with_spares(count) }
  if @only is some(list) { :only(selection.parse(list)) } else { :plain }
}

fn print_block(file: cli.File, sending: Sending) -> u8 {
  path = system.raw_name_bytes(file.setting().path_text())
  (before, after) = path.cut_last('/')
  opened = io.open(file.path())
  io.with_stdout(add => encode.encode(opened, after else before, sending, add))
  0
}

fn recover_files(messages: [cli.FileOrDash], into: cli.File?) -> u8 {
  var decoder = Decoder.new(if into is some(folder) { folder.path() } else { "." })
  if messages.is_empty() { decoder.read(io.stdin()) }
  for message in messages { decoder.read(io.reader_or_stdin(message.path())) }

  // The report is printed last, so that a closed pipe can't stop a file from being saved.
  var lines = "", has_damage = false
  decoder.finish((id, heading, outcome) => {
    lines.add("{report.line(id, heading, outcome)}\n")
    if outcome is :damaged(_) { has_damage = true }
  }) catch e {
    io.with_stdout(add => add(lines))
    fail e
  }

  if lines.is_empty() { return io.report(exit_damaged, "armor: no block was found") }
  io.with_stdout(add => add(lines))
  if has_damage { exit_damaged } else { 0 }
}

fn run(command: Command) -> u8 {
  match command {
    :encode(file, options) => print_block(file, options.sending())
    :decode(messages, options) => recover_files(messages, options.into)
  }
}

fn main() -> u8 {
  options = cli.read<Options>("armor") catch e { return cli.report(e) }
  run(options.command) catch e { io.report(exit_trouble, "armor: {e}") }
}
