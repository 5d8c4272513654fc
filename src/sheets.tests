// What the command makes of each line of a CSV file.
import server/scenarios { CommandResult }
import ./line_model
import ./main { discounts, outcomes, refused, run_rules, total_fee }

const coupons = """
  input coupon: optional text

  table fees: first
  | coupon || fee: number |
  | FREE || 0 |
  | - || 5 |
  """

const zones = """
  input zone: optional text

  table fees: first
  | zone || fee: number |
  | home || 4 |
  | - || 9 |
  """

// What those rules print for a case of this name that goes home.
fn home_report(name: Str) -> Text {
  """
    Case ({name}): zone = home
      fees (first): fee = 4
        decides    row 1, line 5: zone home => fee = 4
        overruled  row 2, line 6: always => fee = 9


    """
}

const empty_line = `this line is empty, so write "" for an empty value, or else remove the line`
const repeated_heading = "this row repeats the heading, so remove it"
const empty_cells = "every cell of this row is empty, so remove it, or name it in a `case` column"
const line_break = "this row has a line break inside a cell, so look for a stray quote"

// What a run over c.csv prints on standard error, if it complains of these lines and no case fails.
fn complaints(lines: [(Int, Str)], decided: Int) -> Text {
  lines.map(((line, message)) => "decide: c.csv:{line}: {message}\n").join("")
    + "{decided} decided, 0 failed, {lines.size} unreadable\n"
}

// Rows that are cases

test "each row of a CSV file is a case, and nothing carries over between them" with scenarios {
  input = "\u{feff}member, total ,case\r\nTRUE, 50 ,\"Ann, B\"\r\n,50,\r\n"
  result = run_rules(discounts, "--cases -", input: input)
  expect outcomes(result) == [
    "Case (Ann, B): total = 50, member = true",
    "  discount (single): percent = 5",
    "Case (line 3): total = 50, member is missing",
    "  discount (single): FAILED, needs member",
  ]
  expect (result.exit_code, result.stderr) == (1, "1 decided, 1 failed, 0 unreadable\n")
}

test "a case with a wrong value is reported, and the others run" with scenarios {
  result = run_rules(discounts, "--cases -", input: "total,member\n1,maybe\n200,\n")
  expect outcomes(result)
    == ["Case (line 3): total = 200, member is missing", "  discount (single): percent = 10"]
  expect result.exit_code == 2
  expect result.stderr.lines() == [
    "decide: -:2: member has to be true or false, but got `maybe`",
    "1 decided, 0 failed, 1 unreadable",
  ]
}

test "a wrong value gives exit code 2, even if another case failed" with scenarios {
  result = run_rules(discounts, "--cases -", input: "case,total\n a ,1\nb,x\n")
  expect outcomes(result)
    == ["Case (a): total = 1, member is missing", "  discount (single): FAILED, needs member"]
  expect result.exit_code == 2
}

test "a row that's only like the heading is a case" with scenarios {
  row = each("case,home", "a,zone", "zone,case", "Case,zone", "case,\u{feff}zone")
  expect run_rules(zones, total_fee, file: "case,zone\n{row}\n").stderr
    == complaints([], decided: 1)
}

// Empty lines

test "in one column, an empty line is unreadable, but two quotes or a line of spaces is a case"
    with scenarios {
  result = run_rules(discounts, "--cases -", input: "total\n\n\"\"\n  \n")
  expect outcomes(result).filter(line => line.starts_with("Case")) == [
    "Case (line 3): total is missing, member is missing",
    "Case (line 4): total is missing, member is missing",
  ]
  expect result.stderr == "decide: -:2: {empty_line}\n0 decided, 2 failed, 1 unreadable\n"
  expect result.exit_code == 2
}

test "each empty line between the rows of one column is unreadable" with scenarios {
  expected = """
    Case (line 2): coupon = FREE
      fees (first): fee = 0
        decides    row 1, line 5: coupon FREE => fee = 0
        overruled  row 2, line 6: always => fee = 5

    Case (line 5): coupon = X
      fees (first): fee = 5
        decides    row 2, line 6: always => fee = 5
        near miss  row 1, line 5: coupon = X, and the test is FREE


    """
  expect run_rules(coupons, total_fee, file: "coupon\nFREE\n\n\nX\n") == CommandResult {
    exit_code: 2,
    stdout: expected,
    stderr: complaints([(3, empty_line), (4, empty_line)], decided: 2),
  }
}

test "empty lines before the heading and after the last row are skipped" with scenarios {
  expected = """
    Case (line 3): coupon = FREE
      fees (first): fee = 0
        decides    row 1, line 5: coupon FREE => fee = 0
        overruled  row 2, line 6: always => fee = 5

    Case (line 4): coupon is blank
      fees (first): fee = 5
        decides    row 2, line 6: always => fee = 5
        near miss  row 1, line 5: coupon is blank, and the test is FREE

    Case (line 5): coupon is blank
      fees (first): fee = 5
        decides    row 2, line 6: always => fee = 5
        near miss  row 1, line 5: coupon is blank, and the test is FREE

    Case (line 6): coupon = X
      fees (first): fee = 5
        decides    row 2, line 6: always => fee = 5
        near miss  row 1, line 5: coupon = X, and the test is FREE

    Total: fee = 15

    """
  expect run_rules(coupons, total_fee, file: "\ncoupon\nFREE\n\"\"\n \nX\n\n\n")
    == CommandResult { stdout: expected, stderr: complaints([], decided: 4) }
}

// Rows that can't be cases

test "the heading of a second export is unreadable" with scenarios {
  heading = each("case,zone", "\u{feff}case,zone", "\u{feff}\"case\",\"zone\"", " case , zone")
  file = "\u{feff}case,zone\r\na,home\r\n{heading}\r\nb,home\r\n"
  expect run_rules(zones, total_fee, file: file) == CommandResult {
    exit_code: 2,
    stdout: home_report("a") + home_report("b"),
    stderr: complaints([(3, repeated_heading)], decided: 2),
  }
}

test "a row of empty cells is unreadable, unless it's named" with scenarios {
  blank_report = """
    Case (b): zone is blank
      fees (first): fee = 9
        decides    row 2, line 6: always => fee = 9
        near miss  row 1, line 5: zone is blank, and the test is home


    """
  expect run_rules(zones, total_fee, file: "case,zone\na,home\n\nb,\n,\n , \n") == CommandResult {
    exit_code: 2,
    stdout: home_report("a") + blank_report,
    stderr: complaints([(5, empty_cells), (6, empty_cells)], decided: 2),
  }
}

test "a line of bare commas is unreadable, however many it has" with scenarios {
  expect run_rules(zones, total_fee, file: "zone\n{each(",", ",,,")}\nhome\n") == CommandResult {
    exit_code: 2,
    stdout: home_report("line 3"),
    stderr: complaints([(2, empty_cells)], decided: 1),
  }
}

test "two stray quotes make one unreadable row, and so does a break at a cell's edge"
    with scenarios {
  file = "case,zone\nbox,home\n\",home\nlamp,home\n\",home\nvase,\"home\n\"\nbook,home\n"
  expect run_rules(zones, total_fee, file: file) == CommandResult {
    exit_code: 2,
    stdout: home_report("box") + home_report("book"),
    stderr: complaints([(3, line_break), (6, line_break)], decided: 2),
  }
}

test "a row with a line break is reported for that, even if it's short, empty or the heading"
    with scenarios {
  row = each("\",home\nlamp,\"", "\"\n\",", "\"case\n\",zone", "\u{feff}case,\"zone\n\"")
  expect run_rules(zones, total_fee, file: "case,zone\n{row}\nbook,home\n") == CommandResult {
    exit_code: 2,
    stdout: home_report("book"),
    stderr: complaints([(2, line_break)], decided: 1),
  }
}

test "every kind of line break is unreadable in a cell, but not in an argument" with scenarios {
  value = "a{each("\n", "\r\n", "\r", "\u{b}", "\u{c}", "\u{85}", "\u{2028}", "\u{2029}")}b"
  expect run_rules(zones, total_fee, file: "zone\n\"{value}\"\n")
    == CommandResult { exit_code: 2, stderr: complaints([(2, line_break)], decided: 0) }
  expect run_rules(zones, "'zone={value}'").exit_code == 0
}

// Broken files

test "a file of cases that can't be understood is refused" with scenarios {
  arguments = "--cases -"
  expect run_rules(discounts, arguments, input: "") == refused("the file of cases is empty")
  expect run_rules(discounts, arguments, input: [0xff]) == refused("-: it isn't UTF-8 text")
  expect run_rules(discounts, arguments, input: "total,membr\n1,yes\n")
    == refused("`membr` isn't an input. The rules have total, member")
  expect run_rules(discounts, arguments, input: "total,percent\n1,5\n")
    == refused("`percent` isn't an input. The rules have total, member")
  expect run_rules(discounts, arguments, input: "total, total\n1,2\n").exit_code == 2

  // An unquoted 1,000 shifts the cells. The cases above it have been printed.
  result = run_rules(discounts, arguments, input: "total,member\n5,no\n1,000,no\n")
  expect (result.exit_code, outcomes(result).size) == (2, 2)
  expect result.stderr
    == "decide: line 3 of the cases: a row has a different number of cells than the header\n"
}

test "a heading that's broken, or names a column twice, is refused at its line" with scenarios {
  repeated = "two columns have the same name"
  (heading, line, reason) = each(
    (each("zone,zone", "zone, zone", "\"zone\n\",case,zone", " , "), 3, repeated),
    ("zone,zone,\"", 3, "a quote isn't closed"),
    ("\"zone\n\",ca\"se", 4, "an unquoted cell contains a quote"),
    ("\r\r", 3, "a CR isn't followed by an LF"),
  )
  expect run_rules(zones, total_fee, file: "\n\r\n{heading}\nhome\n")
    == refused("line {line} of the cases: {reason}")
}

test "a column with no name isn't an input, and nor is one with a late byte order mark"
    with scenarios {
  (file, name) = each(
    (each(",", " ,  ", "zone,,"), ""),
    (each("\n\u{feff}zone", "\u{feff}\u{feff}zone"), "\u{feff}zone"),
  )
  expect run_rules(zones, total_fee, file: file)
    == refused("`{name}` isn't an input. The rules have zone")
}

test "a file of only empty lines has no heading" with scenarios {
  expect run_rules(zones, total_fee, file: each("\n", "\u{feff}", "\u{feff}\r\n\n"))
    == refused("the file of cases is empty")
}

test "broken CSV ends the run at its own line, after the empty lines above it" with scenarios {
  (row, line, reason) = each(
    ("a,b", 3, "a row has a different number of cells than the header"),
    ("\"a", 3, "a quote isn't closed"),
    ("\"a\nb\"c", 4, "there's text after a cell's closing quote"),
    ("\u{feff}\"a\"", 3, "an unquoted cell contains a quote"),
  )
  expect run_rules(coupons, total_fee, file: "coupon\n\n{row}\nFREE\n")
    == refused("c.csv:2: {empty_line}\ndecide: line {line} of the cases: {reason}")
}

// Any file

test "each line of a file is run, reported or skipped as the model says" (file: line_model.File)
    with scenarios {
  expected = file.expected()
  result = run_rules(line_model.rules, total_fee, file: file.text())
  expect outcomes(result).filter(line => line.starts_with("Case")) == expected.cases

  messages = result.stderr.lines()
  expect messages.last()
    == "{expected.cases.size} decided, 0 failed, {expected.complaints.size} unreadable"
  expect messages.size == expected.complaints.size + 1
  for at, complaint in expected.complaints {
    expect messages[at].starts_with("decide: c.csv:{complaint.line}: ")
    expect messages[at].contains(complaint.advice)
  }

  is_readable = expected.complaints.is_empty()
  without = run_rules(line_model.rules, "--cases -", file.text())
  expect without.exit_code == if is_readable { 0 } else { 2 }
  expect result == CommandResult {
    exit_code: without.exit_code,
    stdout: without.stdout + if is_readable { "Total: fee = {expected.total}\n" } else { "" },
    stderr: without.stderr.replace("decide: -:", "decide: c.csv:"),
  }
}

test "wherever its quotes are, a file that gets a total had a case on each line" with scenarios {
  (heading, choices) = each(
    ("zone", ["home", "", `"`, `""`, `"home`, `home"`]),
    ("case,zone", ["a,home", `",home`, `a,"`, `"a",""`, `"a,home`, `a",home`]),
  )
  lines = [choices[each(0..6)], choices[each(0..6)], choices[each(0..6)], choices[0]]
  result = run_rules(zones, total_fee, file: "{heading}\n{lines.join("\n")}\n")
  if result.stdout.contains("Total") {
    expect result.stderr == complaints([], decided: lines.size)
  } else {
    expect result.exit_code == 2
  }
}
