// sofa-fit SURVEY
//
// Says whether each item of a survey can be carried to its destination, and how.
import cli
import io
import ./job { Job }
import ./report
import ./search { Effort }
import ./survey
import ./verdict

// Finds a way to carry furniture through a floor plan.
data Options {
  file: cli.FileOrDash,  // the floor plan and the items, as JSON, or - for standard input
  effort: Effort = 10,   // give up on each pass of the search after roughly N seconds
  brief: Bool,           // say how each item is carried, in place of its steps
}

Options is cli.Cli { file as "SURVEY", effort as "--effort N" }

fn main() -> u8 {
  options = cli.read<Options>("sofa-fit") catch e { return cli.report(e) }
  source = io.reader_or_stdin(options.file.path()).read_all() catch e {
    return io.report(2, "sofa-fit: {e}")
  }

  surveyed = survey.parse(source) catch e { return io.report(2, "sofa-fit: {options.file}: {e}") }
  var exit_code: u8 = 0
  for index, item in surveyed.items {
    verdicts = verdict.assess(Job(surveyed, item), options.effort)
    if verdicts.new_search is :no_route(_) { exit_code = 1 }
    separator = if index == 0 { "" } else { "\n" }
    io.write_stdout(separator + report.item_text(item.name, verdicts, options.brief)) catch e {
      return io.report(3, "sofa-fit: output was lost: {e}")
    }
  }

  exit_code
}
