// How the command reads its input and the date, and how it ends. These tests, and the others in
// this folder, run the real main on a simulated machine.
import json
import server/scenarios { CommandResult, move_clock, run_command, start_command, wait }
import ./examples { accepted_on_bobs_silence, listing, refused }
import /src/helpers { date, january }

with scenarios

const demo: Str = embed "../../demo/catalog.json"
const demo_report: Str = embed "../../demo/2027-01-07.txt"

pub fn with_tool(scene: fn()) {
  scenarios.run(main, autostart: false, files: [("demo", demo)], scene)
}

test "the demo is reported, from a file or from standard input" {
  with_tool(() => {
    expect run_command("demo --today 2027-01-07") == CommandResult { stdout: demo_report }
    expect run_command("- --today 2027-01-07", input: demo) == CommandResult { stdout: demo_report }
  })
}

test "a stalled proposal says who could still move it" {
  with_tool(() => {
    on_leave = demo.replace("2027-01-17", "9999-12-31")
    expect run_command("- --today 2027-03-01", input: on_leave).stdout.contains("""
      102 (removal of chess): stalled
        no closing date: too few reviewers will get a turn
        security: 1 counted, 2 needed
          counted: bob
          awaited: cy (1 of 3 days, counts only by responding)
      """)
  })
}

test "a catalog with no proposals prints nothing" {
  with_tool(() => {
    empty = `{"reviewers": [], "kinds": [], "proposals": []}`
    expect run_command("-", input: empty) == CommandResult {}
  })
}

test "each failure has its exit code, and prints no decision" {
  with_tool(() => {
    expect run_command("-", input: demo.replace(`"102"`, `"101"`))
      == refused("proposal 101 is listed twice")
    expect run_command("x") == CommandResult {
      exit_code: 2,
      stderr: "objection-periods: \"x\": no such file or folder\n",
    }

    bad_date = run_command("demo --today 2027-02-30")
    expect bad_date.exit_code == 2 and bad_date.stdout == ""
  })
}

test "a reader that goes away ends the tool with 141" {
  with_tool(() => {
    process = start_command("demo")
    process.close_output()
    expect process.wait_for_exit(1m) == 141
  })
}

test "without --today, a proposal is accepted at noon in UTC, and no sooner" {
  with_tool(() => {
    move_clock(date("2027-01-07").start_of_day() + 11h + 59m - Clock.now())
    input = json.encode(listing())
    expect run_command("-", input).stdout.starts_with("1 (listing of maps): open\n")
    expect listing().run(today: "2027-01-07") == accepted_on_bobs_silence()
    wait(55s)
    expect run_command("-", input).stdout.starts_with("1 (listing of maps): open\n")
    wait(5s)
    expect run_command("-", input) == accepted_on_bobs_silence()
  })
}

test "without --today, a day counts once it's over in every time zone" (minutes: u16) {
  with_tool(() => {
    // It's the middle of a minute, since the clock is only set to the nearest millisecond or so.
    now = january(4).start_of_day() + 1m * Int(minutes) + 30s
    move_clock(now - Clock.now())

    // The world's clocks run from 12 hours behind UTC to 14 ahead.
    local_dates = List.filled_by(27, zone => time.date(now + 1h * (zone - 12)))
    days_over = january(5).through(january(60)).count(day => local_dates.all(local => day < local))

    var catalog = listing()
    catalog.kinds[0].available_days = 99
    expect run_command("-", input: json.encode(catalog)).stdout
      .contains("awaited: bob ({days_over} of 99 days")
  })
}
