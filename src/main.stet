import cli
import io
import system
import ./encode

// Turns files into lines that survive mail and chat.
data Options { command: Command }

type Command =
  | encode(file: cli.File)  // print a file as a block of lines

Options is cli.Cli { command as "COMMAND" }

const exit_trouble: u8 = 2

fn print_block(file: cli.File) {
  path = system.raw_name_bytes(file.setting().path_text())
  (before, after) = path.cut_last('/')
  opened = io.open(file.path())
  io.with_stdout(add => encode.encode(opened, after else before, add))
}

fn run(command: Command) -> u8 {
  match command {
    :encode(file) => print_block(file)
  }

  0
}

fn main() -> u8 {
  options = cli.read<Options>("armor") catch e { return cli.report(e) }
  run(options.command) catch e { io.report(exit_trouble, "armor: {e}") }
}
