// These tests run the real main on a simulated machine.
import server/scenarios { CommandResult, check_all_or_nothing, read_file, run_command, write_file }

const pooled: Str = embed "../examples/pooled.csv"
const parallel: Str = embed "../examples/parallel.csv"
const separate: Str = embed "../examples/separate.csv"
const separate_report: Str = embed "../examples/separate.txt"

fn with_examples(scene: fn()) {
  scenarios.run(
    main,
    autostart: false,
    files: [("pooled", pooled), ("parallel", parallel), ("separate", separate)],
    scene,
  )
}

test "the whole report, from a file or from standard input" with scenarios {
  with_examples(() => {
    expect run_command(
      "{each("separate", "-")} --limit 1.5 --unit 'N/15 mm' -o plot.svg",
      input: separate,
    ) == CommandResult { stdout: separate_report }
  })
}

// Each case is a study, and the report that the owner asked for. Cases such as pulls.moved and
// pulls.as_logged share the study that's named before the dot.
const cases = embed "../test/cases/"

fn case_file(name: Str) -> Text {
  (_, contents) = cases.first_where(file => file.0 == name) else panic("no such case")
  contents.utf8_lossy()
}

test "the owner's cases, word for word" with scenarios {
  (name, options) = each(
    ("pooled_packages", "--limit 1.5 --coverage 0.99 --unit 'N/15 mm'"),
    ("separate_packages", "--limit 1.5 --confidence 0.9 --coverage 0.95"),
    ("one_lot", "--limit 5.5 --side upper --coverage 0.999 --scatter-alpha 0.05"),
    ("noisy_lot", "--limit 1.5 --scatter-alpha 0.05"),
    ("noisy_upper", "--limit 5 --side upper --coverage 0.99 --scatter-alpha 0.05"),
    ("equal_scatter", "--limit 1.5 --coverage 0.9 --scatter-alpha 0.05"),
    ("pulls.moved", "--limit 1.5 --pull-window 0.25 --unit 'N/15 mm'"),
    ("pulls.as_logged", "--limit 1.5 --unit 'N/15 mm'"),
    ("pulls_alone", "--limit 1.8 --coverage 0.9 --scatter-alpha 0.05 --pull-window 0.2"),
    ("pulls_edge", "--limit 5 --side upper --pull-window 0.25"),
    ("pulls_capped", "--limit 1.5 --pull-window 0.1"),
    ("pulls_unmoved", "--limit 2 --pull-window 0.4999"),
    ("early_one_lot", "--limit 2.15 --pull-window 0.45"),
    ("early_pooled", "--limit 1.51 --pull-window 0.25"),
    ("no_slope", "--limit 1.5"),
    ("no_intercept", "--limit 5 --side upper"),
    ("short_record", "--limit 1.5 --max-extension 6.5 --max-factor 3"),
    ("strict_slopes", "--limit 1.7 --slope-alpha 0.99 --confidence 0.975 --max-factor 1.25"),
    ("outside_window", "--limit 1.5 --pull-window 0.25"),
    ("just_past_data", "--limit 5.079"),
  )
  (study_name, _) = name.cut('.')
  with_examples(() => {
    expect run_command("- {options} -o plot.svg", input: case_file("{study_name}.csv"))
      == CommandResult { stdout: case_file("{name}.txt") }
  })
}

test "a spreadsheet's export gets its report, and replaces an earlier figure" with scenarios {
  export = "\u{feff};;;\r\nValue;Note; LOT ;Month\r\n3.1;\"ok; 1\"\" wide\";A;0\r\n3.0;; A ;3\r\n"
    + ";;;\r\n2.92;;A;6\r\n2.63;;A;12\r\n"
  with_examples(() => {
    write_file("export", export)
    write_file("plot.svg", "<svg>an earlier figure</svg>\n")
    expect run_command("export --limit 1.5 -o plot.svg")
      == CommandResult { stdout: case_file("spreadsheet.txt") }
    expect read_file("plot.svg") == run_command("export --limit 1.5").stdout
  })
}

test "a coverage is above 0.5 and at most 0.9999" with scenarios {
  with_examples(() => {
    refused =
      run_command("pooled --limit 1.5 --coverage {each("99", "1", "0.99991", "0.5", "nan")}")
    expect refused is CommandResult { exit_code: 2, stdout: "", .. }
    expect run_command("pooled --limit 1.5 --coverage 99").stderr.contains("at most 0.9999")
    for share in ["0.5000001", "0.9999"] {
      expect run_command("pooled --limit 1.5 --coverage {share}").exit_code == 0
    }
  })
}

test "a pull window is above 0 and below 0.5, with at most four decimal places" with scenarios {
  with_examples(() => {
    for window in ["0", "0.5", "-0.1", "1", "0.00001", "0.25001", "0.49999", "nan", "week"] {
      refused = run_command("pooled --limit 1.5 --pull-window {window}")
      expect refused is CommandResult { exit_code: 2, stdout: "", .. }
      expect refused.stderr.contains("--pull-window")
    }

    for window in ["0.0001", "0.4999"] {
      expect run_command("pooled --limit 1.5 --pull-window {window} -o plot.svg").stdout
        .ends_with("\nThe pull window of {window} months moved 0 measurements.\n")
    }
  })
}

test "a lot that the pull window leaves with one month is refused by name" with scenarios {
  input = "lot,month,value\nA-2401,0,3.13\nA-2401,6,3.02\nA-2401,12,2.77\n"
    + "B-2412,5.9,2.81\nB-2412,6,2.77\nB-2412,6.1,2.88\n"
  command = "- --limit 1.5 -o plot.svg {each("", "--scatter-alpha 0.05")}"
  with_examples(() => {
    expect run_command("{command} --pull-window 0.25", input: input) == CommandResult {
      exit_code: 1,
      stderr: "shelf-life: lot B-2412 was measured at only one month, so it has no trend\n",
    }

    expect run_command("{command} --pull-window 0.5", input: input).exit_code == 2
    expect run_command(command, input: input).exit_code == 0
  })
}

test "a lot whose scatter can't be tested is refused by name" with scenarios {
  (lot_b, reason) = each(
    ("B-2412,0,3.0\nB-2412,18,2.5", "has only two measurements"),
    ("B-2412,0,3.0\nB-2412,9,2.75\nB-2412,18,2.5", "lies exactly on a straight line"),
  )
  input = "lot,month,value\nA-2401,0,3.1\nA-2401,6,2.9\nA-2401,12,2.85\nA-2401,18,2.6\n{lot_b}\n"
  with_examples(() => {
    expect run_command("- --limit 1.5 --scatter-alpha 0.05 -o plot.svg", input: input)
      == CommandResult {
        exit_code: 1,
        stderr: "shelf-life: lot B-2412 {reason}, so it has no scatter to test\n",
      }

    expect run_command("- --limit 1.5 -o plot.svg", input: input).exit_code == 0
  })
}

test "with a single lot, --scatter-alpha changes nothing, not even a refusal" with scenarios {
  input = "lot,month,value\nA,0,3\nA,6,2\n{each("", "A,3,2.5", "A,3,2.6")}"
  command = "- --limit 1 {each("", "-o plot.svg")}"
  with_examples(() => {
    expect run_command("{command} --scatter-alpha 0.05", input: input)
      == run_command(command, input: input)
  })
}

test "each threshold reaches the analysis" with scenarios {
  (arguments, expected) = each(
    ("pooled --limit 1.5", "Shelf life: 30 months"),
    ("pooled --limit 1.5 --max-extension 6", "Shelf life: 24 months"),
    ("pooled --limit 1.5 --max-factor 1.5", "Shelf life: 27 months"),
    ("pooled --limit 1.5 --slope-alpha 0.26", "Not pooled: separate lines"),
    ("pooled --limit 1.5 --intercept-alpha 0.34", "Not pooled: parallel lines"),
    ("pooled --limit 1.5 --side upper", "No shelf life is supported"),
    ("parallel --limit 1.5", "Shelf life: 26 months"),
    ("parallel --limit 1.5 --confidence 0.999", "Shelf life: 23 months"),
  )
  with_examples(() => {
    expect run_command("{arguments} -o plot.svg").stdout.contains(expected)
  })
}

test "a threshold that's missing or out of range is refused" with scenarios {
  arguments = each(
    "",
    "--limit 1e200",
    "--limit 1 --confidence 95",
    "--limit 1 --confidence 0.05",
    "--limit 1 --slope-alpha 0",
    "--limit 1 --intercept-alpha 1",
    "--limit 1 --scatter-alpha 0",
    "--limit 1 --scatter-alpha 1",
    "--limit 1 --max-extension -1",
    "--limit 1 --max-factor 0.5",
  )
  with_examples(() => {
    expect run_command("pooled {arguments}") is CommandResult { exit_code: 2, stdout: "", .. }
  })
}

test "a number out of range is refused however far out it is, but 0 is always 0" with scenarios {
  exponent = each(-99_999, -400, -323, -101, 103, 400)
  (digits, is_zero) = each(("-2.5", false), ("-0.01", false), ("-0.00", true))
  number = "{digits}{each("e", "E")}{exponent}"
  with_examples(() => {
    exit_codes = [
      run_command("- --limit 1.5", input: "{separate}B-2412,{number},3\n").exit_code,
      run_command("- --limit 1.5", input: "{separate}B-2412,3,{number}\n").exit_code,
      run_command("separate --limit {number}").exit_code,
    ]
    expect exit_codes == if is_zero { [0, 0, 0] } else { [1, 1, 2] }
  })
}

test "bad data is refused with its reason" with scenarios {
  (rows, message) = each(
    ("A,0,3\nA,three,2", "line 3: the month must be a number from 0 to 1200"),
    ("A,0,3\nA,0,2", "lot A was measured at only one month, so it has no trend"),
    (
      "A,0,3.1\n\nA,3,2,9\nA,6,2.8\nA,12,2.6\n",
      "a row has a different number of cells than the header, on line 4",
    ),
    ("", "there are no measurements"),
    ("A,0,3\nA,3,2", "two measurements for each lot leave none to estimate the scatter from"),
    (
      "A,0,3\nA,3,2\nA,6,1",
      "the values lie exactly on straight lines, so they give no confidence bound",
    ),
  )
  with_examples(() => {
    expect run_command("- --limit 1", input: "lot,month,value\n{rows}")
      == CommandResult { exit_code: 1, stderr: "shelf-life: {message}\n" }
  })
}

test "a file that's refused leaves an earlier figure alone" with scenarios {
  (contents, message) = each(
    (concat(["lot,value\nA,1\n"]), "the first row has no column called month"),
    (concat([pooled, [0xc4], ",0,3\n"]), "the data isn't UTF-8"),
  )
  with_examples(() => {
    write_file("bad", contents)
    write_file("plot.svg", "<svg>earlier")
    expect run_command("bad --limit 1.5 -o plot.svg")
      == CommandResult { exit_code: 1, stderr: "shelf-life: {message}\n" }
    expect read_file("plot.svg") == "<svg>earlier"
  })
}

test "ditto marks in a column of notes can't hide a weak package" with scenarios {
  input = "lot,month,value,note\nA,0,9,ok\nA,0,11,ok\nA,4,9,ok\nA,4,8,\"\nA,4,1,\"\n"
  with_examples(() => {
    expect run_command("- --limit 5 -o plot.svg", input: input) == CommandResult {
      exit_code: 1,
      stderr: "shelf-life: line 5: a quote must close on its own line\n",
    }
  })
}

test "ditto marks on a short row are refused, and so is a note of several lines" with scenarios {
  (input, line) = each(
    (
      "lot,month,value,note,operator\nA,0,3.1,ok,JS\nA,3,3.0,\"\nA,6,1.0,\",JS\n"
        + "A,9,2.7,,JS\nA,12,2.6,,JS\n",
      3,
    ),
    (
      "lot,month,value,note\nA,0,3.1,\"ok, 1\"\" wide\"\nA,3,3.0,\nA,6,2.9,\"torn\nat the top\"\n"
        + "A,12,2.6,\n",
      4,
    ),
  )
  with_examples(() => {
    expect run_command("- --limit 1.5 -o plot.svg", input: input) == CommandResult {
      exit_code: 1,
      stderr: "shelf-life: line {line}: a quote must close on its own line\n",
    }
  })
}

test "an invisible character in a pasted name doesn't split a lot" with scenarios {
  input =
    separate.replace("B-2412,0,", "B-2412\u{200b},0,").replace("B-2412,3,", "B-2412\u{200b},3,")
  with_examples(() => {
    expect run_command("- --limit 1.5 --unit 'N/15 mm' -o plot.svg", input: input)
      == CommandResult { stdout: separate_report }
  })
}

test "each label reaches the figure" with scenarios {
  with_examples(() => {
    drawn = run_command("pooled --limit 1.5 --title Pouch --quantity Peel --unit N").stdout
    expect drawn.contains("<title>Pouch. Shelf life: 30 months</title>")
    for label in ["Pouch", "Peel (N)", "Residual (N)", "Lower limit: 1.5 N"] {
      expect drawn.contains(">{label}</text>")
    }
  })
}

test "a missing file is named" with scenarios {
  with_examples(() => {
    expect run_command("x --limit 1")
      == CommandResult { exit_code: 2, stderr: "shelf-life: \"x\": no such file or folder\n" }
  })
}

test "the SVG is printed unless it's saved, and a later one replaces it" with scenarios {
  with_examples(() => {
    printed = run_command("pooled --limit 1.5").stdout
    expect printed.starts_with("<svg ") and printed.ends_with("</svg>\n")
    expect run_command("pooled --limit 1.5 -o plot.svg").exit_code == 0
    expect read_file("plot.svg") == printed

    expect run_command("separate --limit 1.5 -o plot.svg").exit_code == 0
    expect read_file("plot.svg") == run_command("separate --limit 1.5").stdout
  })
}

fn not_replaced() -> CommandResult {
  CommandResult {
    exit_code: 2,
    stderr: "shelf-life: --out would overwrite a file that isn't a figure\n",
  }
}

test "no study is overwritten, in any format, whether or not it's the input" with scenarios {
  (source, out) = (each("pooled", "-"), each("./pooled", "original"))
  utf_16: List<u8> = pooled.bytes.flat_map(byte => [byte, 0])
  original = each(
    concat([pooled]),
    concat([separate]),
    concat([pooled, "A,3,torn\n"]),
    concat([pooled, [0xc4], ",0,3\n"]),
    concat(["\u{feff};;\r\nValue;Month;Lot\r\n2,5;0;A\r\n"]),
    concat([[0xff, 0xfe], utf_16]),
    concat([pooled.replace("\n", "\r")]),
    concat(["lot,month,value,strip (1\" wide)\nA,0,3.1,ok\nA,3,3.0,ok\nA,6,2.9,ok\nA,12,2.6,ok\n"]),
    concat(["Seal strength\n", pooled]),
  )
  with_examples(() => {
    write_file(out, original)
    expect run_command("{source} --limit 1.5 -o {out}", input: pooled) == not_replaced()
    expect scenarios.read_file_bytes(out) == original
  })
}

test "a study that's written while the input is awaited isn't overwritten" with scenarios {
  with_examples(() => {
    if each(false, true) { write_file("raw", "") }
    command = scenarios.start_command("- --limit 1.5 -o raw")
    command.type_text(pooled)
    expect command.wait_for_exit(1s) is none

    write_file("raw", pooled)
    command.close_input()
    expect command.wait_for_exit(1s) == 2 and command.stdout() == ""
    expect read_file("raw") == pooled
  })
}

test "a wrong --out is reported ahead of bad data" with scenarios {
  with_examples(() => {
    expect run_command("- --limit 1.5 -o pooled", input: "lot,value\n").exit_code == 2

    write_file("bad", "lot,value\nA,3.1\n")
    write_file("notes.txt", "Pouch study\n")
    expect run_command("bad --limit 1.5 -o notes.txt") == not_replaced()
    expect read_file("notes.txt") == "Pouch study\n"
  })
}

table Opening | text: Str {
  nothing     | ""
  figure      | "<svg"
  cut_short   | "<sv"
  capitals    | "<SVG"
  indented    | " <svg"
  marked      | "\u{feff}<svg"
  declared    | "<?xml version='1.0'?><svg"
  blank       | "\n"
}

test "a file is replaced exactly when it's empty or a figure, once the input has been read" (
  at_first: Opening?,
  opening: Opening,
  rest: List<u8>,
) with scenarios {
  contents = concat([opening.text, rest])
  with_examples(() => {
    if at_first is some(earlier) { write_file("out", earlier.text) }
    command = scenarios.start_command("- --limit 1.5 -o out")
    command.type_text(pooled)
    expect command.wait_for_exit(1s) is none

    write_file("out", contents)
    command.close_input()
    exit_code = command.wait_for_exit(1s)
    if contents.is_empty() or contents.starts_with("<svg") {
      expect exit_code == 0 and read_file("out") == run_command("pooled --limit 1.5").stdout
    } else {
      expect exit_code == 2 and command.stdout() == ""
      expect command.stderr() == not_replaced().stderr
      expect scenarios.read_file_bytes("out") == contents
    }
  })
}

test "a figure that can't be saved gets no report" with scenarios {
  with_examples(() => {
    expect run_command("pooled --limit 1.5 -o no/plot.svg")
      is CommandResult { exit_code: 3, stdout: "", .. }
  })
}

test "whatever fails, the figure is saved whole or not at all" with scenarios {
  with_examples(() => check_all_or_nothing("pooled --limit 1.5 -o plot.svg"))
}
