// These tests run the real main on a simulated machine.
import server/scenarios { CommandResult, run_command, start_command }

const mugs = """
  id,reviewer,rating,text
  r1,Ann,5,Keeps my coffee hot all day. The green is lovely.
  r2,Bo,4,"It keeps coffee hot. Really, it keeps coffee hot!"
  r3,Cy,5,Coffee stays hot.
  r4,Di,1,The lid leaks in my bag. The paint chipped.
  r5,Ed,2,The lid leaks.
  r6,Flo,3,It keeps coffee hot. The lid leaks.
  """

fn with_tool(scene: fn()) {
  scenarios.run(main, autostart: false, files: [("mugs.csv", mugs)], scene)
}

fn refusal(exit_code: u8, message: Str) -> CommandResult {
  CommandResult { exit_code, stderr: "quotes: {message}\n" }
}

test "reviews come from a file or from standard input" with scenarios {
  with_tool(() => {
    expect run_command("mugs.csv") == CommandResult { stdout: "6 reviews\n" }
    expect run_command("", input: mugs) == run_command("mugs.csv")
    expect run_command("-", input: mugs) == run_command("mugs.csv")
  })
}

test "bad input is refused with its reason" with scenarios {
  with_tool(() => {
    expect run_command("x") == refusal(2, "\"x\": no such file or folder")
    expect run_command("", input: mugs.replace("Cy,5", "Cy,6"))
      == refusal(1, "line 4: the rating must be from 1 to 5, such as 4 or 4.5")
    expect run_command("", input: "reviewer,rating,text\nAnn,5,\"Hot")
      == refusal(1, "a quote isn't closed, on line 2")
  })
}

test "a reader that goes away ends the tool with 141" with scenarios {
  with_tool(() => {
    process = start_command("mugs.csv")
    process.close_output()
    expect process.wait_for_exit(1m) == 141
  })
}
