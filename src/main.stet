import cli
import file_changes
import io
import system
import ./decode { Decoder }
import ./encode { Sending, SpareCount }
import ./links
import ./piped
import ./report
import ./save
import ./selection

// A file is only ever saved by the function that checks its block first.
claim never uses file_changes.save_many except [save.recover]

// That's the only way in which it changes a file that has a name, and it never asks to replace one.
claim never uses files except [
  files.read,
  io.Folder.open_or_create,
  io.Folder.lock,
  io.Folder.sync_all,
  file_changes.save_many,
  file_changes.SaveBatch.stage,
  file_changes.SaveBatch.commit,
  file_changes.create_unnamed,
  io.File.write_at,
]

claim before file_changes.SaveBatch.stage(_, _, _, options, _) { options.overwrite == :nothing }

// Turns files into lines that survive mail and chat, and recovers them.
data Options { command: Command }

type Command =
  // print a file, or - for standard input, as a block of lines
  | encode(file: cli.FileOrDash, Encode)
  // recover the files in messages, or in standard input
  | decode(messages: List<cli.FileOrDash>, Decode)

data Encode {
  name: cli.AnyText?,  // name the block, in place of the file's name or "stdin"
  spare: SpareCount?,  // add N spare lines to each 200 sections
  only: Text?,         // print just these sections, such as "0, 3-4, 7-"
}
  where spare is none or only is none, "--spare and --only can't be used together",
    is_name_allowed(name), "--name can't be empty or have a /"

data Decode {
  into: cli.File?,  // where to save them, if not in the current folder
}

Options is cli.Cli { command as "COMMAND" }

Encode is cli.Cli {
  name as "--name NAME", spare as "--spare N", only as "--only LIST"
}

Decode is cli.Cli { into as "--into FOLDER" }

const exit_damaged: u8 = 1
const exit_trouble: u8 = 2

fn is_name_allowed(name: cli.AnyText?) -> Bool {
  text = name?.text() else return true
  not text.is_empty() and not text.has('/')
}

fn Encode.sending(self) -> Sending {
  if @spare is some(count) { return :with_spares(count) }
  if @only is some(list) { :only(selection.parse(list)) } else { :plain }
}

fn Encode.name_for(self, input: cli.FileOrDash) -> List<u8> {
  if @name is some(name) { return system.raw_name_bytes(name.text()) }
  file = input.file() else return copy "stdin".bytes
  (before, after) = file.setting().path_text().cut_last('/')
  system.raw_name_bytes(after else before)
}

fn print_block(input: cli.FileOrDash, options: Encode) -> u8 {
  // Apart from copying standard input, encoding only reads files.
  claim never uses files except [files.read, piped.copy_stdin]

  // No line is printed for a pipe until it's been copied.
  claim before io.with_stdout(_) { (io.open returned _) or (piped.copy_stdin returned _) }
  claim never uses Stdout except [io.with_stdout]

  sending = options.sending()
  file = if input.path() is some(path) { io.open(path) } else { piped.copy_stdin() }
  io.with_stdout(add => encode.encode(file, options.name_for(input), sending, add))
  0
}

fn recover_files(messages: [cli.FileOrDash], into: cli.File?) -> u8 {
  var decoder = if into is some(folder) {
    links.open_unless_linked(folder, path => Decoder.new(path))
  } else {
    Decoder.new(".")
  }

  if messages.is_empty() { decoder.read(io.stdin()) }
  for message in messages { decoder.read(io.reader_or_stdin(message.path())) }

  // The report is printed last, so that a closed pipe can't stop a file from being saved.
  var lines = "", has_damage = false
  decoder.finish((id, heading, outcome) => {
    lines.add("{report.line(id, heading, outcome)}\n")
    if outcome is :damaged(_) { has_damage = true }
  }) catch e {
    io.with_stdout(add => add(lines))
    fail e
  }

  if lines.is_empty() { return io.report(exit_damaged, "armor: no block was found") }
  io.with_stdout(add => add(lines))
  if has_damage { exit_damaged } else { 0 }
}

fn run(command: Command) -> u8 {
  match command {
    :encode(file, options) => print_block(file, options)
    :decode(messages, options) => recover_files(messages, options.into)
  }
}

fn main() -> u8 {
  options = cli.read<Options>("armor") catch e { return cli.report(e) }
  run(options.command) catch e { io.report(exit_trouble, "armor: {e}") }
}
