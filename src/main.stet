// salvage --photos FILE --file PATTERN...
import cli
import io
import ./request { Request }

// Prints the files that each photograph's set needs.
data Options {
  photos: cli.File,    // the photographs' names, one on each line
  patterns: Patterns,  // a file of each set, with {} for the name. Give one for each file
}

Options is cli.Cli {
  photos as "--photos FILE"
  patterns as "--file PATTERN"
}

type Patterns = List<Text> where it.size > 0, "is needed at least once"

fn main() -> u8 {
  options = cli.read<Options>("salvage") catch e { return cli.report(e) }
  wanted = Request.parse(io.read_text(options.photos.path()), options.patterns) catch e {
    return io.report(2, "salvage: {e}")
  }

  for file in wanted.files() { Console.print(wanted.path_of(file)) }
  0
}
