// These tests run the real main on a simulated machine, to try its options, its input and its exit
// codes. The tests in src/features use the same helpers, and have a file for each subject.
import server/scenarios { CommandResult, run_command, start_command, write_file }

pub const mugs = """
  id,reviewer,rating,text
  r1,Ann,5,Keeps my coffee hot all day. The green is lovely.
  r2,Bo,4,"It keeps coffee hot. Really, it keeps coffee hot!"
  r3,Cy,5,Coffee stays hot.
  r4,Di,1,The lid leaks in my bag. The paint chipped.
  r5,Ed,2,The lid leaks.
  r6,Flo,3,It keeps coffee hot. The lid leaks.
  """

pub fn with_tool(scene: fn()) {
  scenarios.run(main, autostart: false, files: [("mugs.csv", mugs)], scene)
}

pub fn expect_report(options: Str, input: Str, expected: Str) {
  with_tool(() => {
    expect run_command(options, input) == CommandResult { stdout: expected }
  })
}

pub fn expect_by_topic(topics: Str, options: Str, input: Str, expected: Str) {
  with_tool(() => {
    write_file("topics.txt", topics)
    expect run_command("--topics topics.txt {options}", input) == CommandResult { stdout: expected }
  })
}

pub fn refusal(exit_code: u8, message: Str) -> CommandResult {
  CommandResult { exit_code, stderr: "quotes: {message}\n" }
}

test "each option has its effect" with scenarios {
  with_tool(() => {
    expect run_command("mugs.csv").stdout.count("“") == 4
    expect run_command("mugs.csv --max-similarity 1").stdout.count("“") == 8
    expect run_command("mugs.csv --min-words 6").stdout.count("“") == 2
    expect run_command("mugs.csv --words 0").stdout.count("No quotes.") == 2
    expect run_command("mugs.csv --similar 1").stdout.count("no other reviewer") == 4
  })
}

test "an option that's out of range is refused" with scenarios {
  option = each("--words=-1", "--max-similarity=1.01", "--similar=0", "--similar=x")
  with_tool(() => {
    run = run_command("mugs.csv {option}")
    expect run.exit_code == 2 and run.stdout == "" and run.stderr.contains(option.cut('=').0)
  })
}

test "the help has an example of a topic and of avoided terms" with scenarios {
  with_tool(() => {
    help = run_command("--help").stdout
    expect help.contains("--topics FILE") and help.contains("Heat: hot, warm")
    expect help.contains("--avoid TERMS") and help.contains("recommend, waste of money")
  })
}

test "the help has an example of a kept sentence" with scenarios {
  with_tool(() => {
    help = run_command("--help").stdout
    expect help.contains("--keep SENTENCE") and help.contains(`"Love it!"`)
  })
}

test "reviews come from a file or from standard input" with scenarios {
  with_tool(() => {
    expect run_command("", input: mugs) == run_command("mugs.csv")
    expect run_command("-", input: mugs) == run_command("mugs.csv")
  })
}

test "a spreadsheet's export is read, and a rating between 2 and 4 is mixed" with scenarios {
  export = """
    \u{feff}Text;Date;Rating;Reviewer;ID
    It keeps coffee hot, even outside.;May;4.5;Ann;A-7
    It keeps coffee hot.;May;4;Bob;A-8
    It keeps coffee hot.;May;3.99;Cy;A-9
    The lid leaks.;May;2;;A-10
    The lid leaks.;May;2.01;Di;A-11
    My lid leaked.;May;1.5;Ed;A-12

    """
  expected = """
    Praise (2 reviews by 2 reviewers)

      “It keeps coffee hot, even outside.”
        Ann, 4.5/5, review A-7 · 1 other reviewer said something similar

    Complaints (2 reviews by 2 reviewers)

      “The lid leaks.”
        Anonymous, 2/5, review A-10 · 1 other reviewer said something similar

    9 of 120 words used. 2 mixed reviews left out.

    """
  with_tool(() => {
    write_file("export.csv", export.replace("\n", "\r\n"))
    expect run_command("export.csv") == CommandResult { stdout: expected }
  })
}

test "bad input is refused with its reason" with scenarios {
  with_tool(() => {
    expect run_command("x") == refusal(2, "\"x\": no such file or folder")
    expect run_command("", input: mugs.replace("Cy,5", "Cy,6"))
      == refusal(1, "line 4: the rating must be from 1 to 5, such as 4 or 4.5")
    expect run_command(
      "",
      input: "id,reviewer,rating,text\na,Ann,5,It keeps coffee hot.\nb,Bob,6,Easy to clean.\n",
    ) == refusal(1, "line 3: the rating must be from 1 to 5, such as 4 or 4.5")
    expect run_command("", input: "reviewer,rating,text\nAnn,5,\"Hot")
      == refusal(1, "a quote isn't closed, on line 2")
  })
}

test "a reader that goes away ends the tool with 141" with scenarios {
  with_tool(() => {
    process = start_command("mugs.csv")
    process.close_output()
    expect process.wait_for_exit(1m) == 141
  })
}
