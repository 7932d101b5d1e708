// sofa-fit SURVEY
//
// Says whether each item of a survey can be carried to its destination, and how.
import cli
import io
import ./job { Job }
import ./repeats { Entry, Repeats }
import ./report
import ./search { Effort }
import ./survey
import ./verdict

// Finds a way to carry furniture through a floor plan.
data Options {
  file: cli.FileOrDash,  // the floor plan and the items, as JSON, or - for standard input
  effort: Effort = 10,   // give up on each pass of the search after roughly N seconds
  brief: Bool,           // say how each item is carried, in place of its steps
  skip_repeats: Bool,    // for an item of the same size as an earlier one, just name that one
}

Options is cli.Cli { file as "SURVEY", effort as "--effort N" }

fn main() -> u8 {
  options = cli.read<Options>("sofa-fit") catch e { return cli.report(e) }
  source = io.reader_or_stdin(options.file.path()).read_all() catch e {
    return io.report(2, "sofa-fit: {e}")
  }

  surveyed = survey.parse(source) catch e { return io.report(2, "sofa-fit: {options.file}: {e}") }
  var exit_code: u8 = 0, seen = Repeats()
  for index, item in surveyed.items {
    entry: Entry = if options.skip_repeats {
      seen.enter(surveyed, item, options.effort)
    } else {
      :full(verdict.assess(Job(surveyed, item), options.effort))
    }

    if not entry.has_route() { exit_code = 1 }
    separator = if index == 0 { "" } else { "\n" }
    io.write_stdout(separator + report.entry_text(item.name, entry, options.brief)) catch e {
      return io.report(3, "sofa-fit: output was lost: {e}")
    }
  }

  exit_code
}
