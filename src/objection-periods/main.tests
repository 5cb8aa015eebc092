// These tests run the real main on a simulated machine.
import server/scenarios { CommandResult, run_command, start_command, wait }
import /src/helpers { date }

const demo: Str = embed "../../demo/catalog.json"
const demo_report: Str = embed "../../demo/2027-01-07.txt"

fn with_tool(scene: fn()) {
  scenarios.run(main, autostart: false, files: [("demo", demo)], scene)
}

test "the demo is reported, from a file or from standard input" with scenarios {
  with_tool(() => {
    expect run_command("demo --today 2027-01-07") == CommandResult { stdout: demo_report }
    expect run_command("- --today 2027-01-07", input: demo) == CommandResult { stdout: demo_report }
  })
}

test "without --today, a proposal is accepted at midnight in UTC, and no sooner" with scenarios {
  with_tool(() => {
    // The simulated clock starts on March 1, and Ann's two days are the 2nd and the 3rd.
    catalog =
      demo.replace(`["zed"], "announced": "2027-01-04"`, `["zed"], "announced": "2027-03-01"`)
    wait(date("2027-03-04").start_of_day() - Clock.now() - 5s)
    expect run_command("-", input: catalog).stdout.starts_with("101 (listing of maps): open\n")
    wait(5s)
    expect run_command("-", input: catalog).stdout.starts_with("101 (listing of maps): accepted\n")
  })
}

test "a stalled proposal says who could still move it" with scenarios {
  with_tool(() => {
    on_leave = demo.replace("2027-01-17", "9999-12-31")
    expect run_command("- --today 2027-03-01", input: on_leave).stdout.contains("""
      102 (removal of chess): stalled
        no closing date: too few reviewers will get a turn
        security: 1 counted, 2 needed
          counted: bob
          awaited: cy (1 of 3 days, counts only by responding)
      """)
  })
}

test "a catalog with no proposals prints nothing" with scenarios {
  with_tool(() => {
    empty = `{"reviewers": [], "kinds": [], "proposals": []}`
    expect run_command("-", input: empty) == CommandResult {}
  })
}

test "each failure has its exit code, and prints no decision" with scenarios {
  with_tool(() => {
    expect run_command("-", input: demo.replace(`"102"`, `"101"`))
      == CommandResult { exit_code: 1, stderr: "objection-periods: proposal 101 is listed twice\n" }
    expect run_command("x") == CommandResult {
      exit_code: 2,
      stderr: "objection-periods: \"x\": no such file or folder\n",
    }

    bad_date = run_command("demo --today 2027-02-30")
    expect bad_date.exit_code == 2 and bad_date.stdout == ""
  })
}

test "a reader that goes away ends the tool with 141" with scenarios {
  with_tool(() => {
    process = start_command("demo")
    process.close_output()
    expect process.wait_for_exit(1m) == 141
  })
}
