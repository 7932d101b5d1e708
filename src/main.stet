// sofa-fit SURVEY
//
// Says whether each item of a survey can be carried to its destination, and how.
import cli
import io
import ./survey

// Finds a way to carry furniture through a floor plan.
data Options {
  file: cli.FileOrDash,  // the floor plan and the items, as JSON, or - for standard input
}

Options is cli.Cli { file as "SURVEY" }

fn main() -> u8 {
  options = cli.read<Options>("sofa-fit") catch e { return cli.report(e) }
  source = io.reader_or_stdin(options.file.path()).read_all() catch e {
    return io.report(2, "sofa-fit: {e}")
  }

  surveyed = survey.parse(source) catch e { return io.report(2, "sofa-fit: {options.file}: {e}") }
  for item in surveyed.items {
    io.write_stdout("{item.name}\n") catch e {
      return io.report(3, "sofa-fit: output was lost: {e}")
    }
  }

  0
}
