// objection-periods FILE [--today DATE] [--for NAME]
import cli
import io
import objection_periods { Catalog, Name, UnknownReviewer, decide, reminders_for }
import system
import time { Date }
import /src/report

// Says when each proposal in a catalog file can close, and who is still awaited.
data Options {
  file: cli.FileOrDash,  // the catalog, as JSON, or - for standard input
  today: Date?,          // decide as on this date, instead of today's at UTC-12
  reviewer: Name?,       // print this reviewer's list, instead of the reports
}

Options is cli.Cli {
  file as "FILE", today as "--today DATE", reviewer as "--for NAME"
}

// Prints the message on standard error, with any control characters escaped, and returns the code.
fn report_error(exit_code: u8, message: Str) -> u8 {
  io.report(exit_code, "objection-periods: {system.unquoted_line(message)}")
}

spec fn report_on(catalog: Catalog, at: Int, today: Date) -> [u8] {
  docket = catalog.dockets.get(at) else return []
  gap = if at > 0 { "\n".bytes } else { "".bytes }
  gap + report.report_lines(docket, decide(catalog.roster, docket.policy, docket.proposal, today))
}

fn print_reports(catalog: Catalog, today: Date) fails io.Error {
  // Each proposal is reported once, in the file's order, with a blank line between reports.
  claim if succeeds {
    io.printed()
      == range_list(0, catalog.dockets.size).flat_map(at => report_on(catalog, at, today))
  }

  io.with_stdout(print => {
    for i, docket in catalog.dockets {
      if i > 0 { print("\n") }
      print(report.describe(docket, decide(catalog.roster, docket.policy, docket.proposal, today)))
    }
  })
}

fn print_reminders(catalog: Catalog, name: Name, today: Date) fails io.Error | UnknownReviewer {
  listed = reminders_for(catalog, name, today)
  io.with_stdout(print => print(report.describe_reminders(name, listed)))
}

fn main() -> u8 {
  // No catalog gets a report or a list unless its names have been checked.
  claim before print_reports(reported, _) { Catalog.from_json returned reported }
  claim before print_reminders(listed, _, _) { Catalog.from_json returned listed }

  options = cli.read<Options>("objection-periods") catch e { return cli.report(e) }
  source = io.reader_or_stdin(options.file.path()).read_all() catch e {
    return report_error(2, "{e}")
  }

  catalog = Catalog.from_json(source) catch e { return report_error(1, e.message) }

  // UTC-12 is the last time zone, so a day that's over there is over for every reviewer.
  today = options.today else time.date(Clock.now() - 12h)
  {
    if options.reviewer is some(name) {
      print_reminders(catalog, name, today)
    } else {
      print_reports(catalog, today)
    }
  } catch e {
    return match e {
      UnknownReviewer(unknown) => report_error(2, "{unknown.name} isn't a reviewer")
      io.Error(lost) => report_error(3, "the output is incomplete: {lost.text()}")
    }
  }

  0
}
