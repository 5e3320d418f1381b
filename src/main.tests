// These tests run the real main on a simulated machine.
import server/scenarios { CommandResult, run_command, write_file }

const totals = "variable,category,enrolled\nyear,First,400\nyear,Senior,600\n"
const answers = "year\nFirst\nFirst\nSenior\n"
const arguments = "responses.csv --totals totals.csv"

fn with_tool(scene: fn()) {
  scenarios.run(
    main,
    autostart: false,
    files: [("totals.csv", totals), ("responses.csv", answers)],
    scene,
  )
}

test "prints the report" with scenarios {
  with_tool(() => {
    expect run_command(arguments) == CommandResult { stdout: "Enrolled: 1,000\nRespondents: 3\n" }
  })
}

test "a mistake in a file exits with 1, and names the file" with scenarios {
  with_tool(() => {
    write_file("totals.csv", totals + "year,First,1\n")
    expect run_command(arguments) == CommandResult {
      exit_code: 1,
      stderr: "weigh: totals.csv: line 4: year \"First\" is listed twice\n",
    }
  })
}

test "a missing file or option exits with 2" with scenarios {
  with_tool(() => {
    expect run_command(arguments.replace("totals.csv", "x"))
      == CommandResult { exit_code: 2, stderr: "weigh: x: no such file or folder\n" }
    expect run_command("").exit_code == 2
  })
}
