import cli
import io
import ./tags

// Prints both spellings of each tag in a capture file.
data Options { file: cli.File? }

Options is cli.Cli { file as "FILE" }

fn main() -> u8 {
  options = cli.read<Options>("trout") catch e { return cli.report(e) }
  io.reader_or_stdin(options.file?.path()).each_line(f: line => {
    if tags.parse(line) is some(tag) { Console.print("{tag.spell(:decimal)} {tag.spell(:hex)}") }
  }) catch e {
    return io.report(2, "trout: {e}")
  }

  0
}
