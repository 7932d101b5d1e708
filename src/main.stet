// sofa-fit SURVEY
//
// Says whether each item of a survey can be carried to its destination, and how.
import cli
import io
import ./job { Job }
import ./old_module
import ./report
import ./survey
import ./verdict

// Finds a way to carry furniture through a floor plan.
data Options {
  file: cli.FileOrDash,  // the floor plan and the items, as JSON, or - for standard input
}

Options is cli.Cli { file as "SURVEY" }

fn main() -> u8 {
  options = cli.read<Options>("sofa-fit") catch e { return cli.report(e) }
  source = io.reader_or_stdin(options.file.path()).read_all() catch e {
    return io.report(2, "sofa-fit: {e}")
  }

  surveyed = survey.parse(source) catch e { return io.report(2, "sofa-fit: {options.file}: {e}") }
  for item in surveyed.items {
    work = Job(surveyed, item)
    old_verdict = verdict.judge_old(work, old_module.propose_route(work))
    io.write_stdout(report.item_text(item.name, old_verdict)) catch e {
      return io.report(3, "sofa-fit: output was lost: {e}")
    }
  }

  0
}
