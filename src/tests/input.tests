// How `load` and `amend` read their input: its lines, their ends and its comments.
import server/scenarios { CommandResult, run_command, write_file }
import ./helpers/by_hand { files_in, put_files }
import ./helpers/commands { cut_off_at, expect_refusal, output_of }
import ./helpers/stores { with_store }

fn lone_cr_at(line: Int) -> Text {
  "line {line}: the comment goes on after a CR, but lines must end with LF or CR LF"
}

table InputLine | text: Str                 | is_update: Bool {
  update        | "2025-05-01 12 two æg"    | true
  spaced        | " 2025-05-01\t3 one egg " | true
  comment       | " # nørth"                | false
  blank         | " \t"                     | false
}

type Input = List<(InputLine, Bool)> where 1 <= it.size <= 3

table LineEnd | text: Str {
  lf          | "\n"
  cr_lf       | "\r\n"
  cr          | "\r"
  cr_cr_lf    | "\r \r\n"
  lf_cr       | "\n\r"
  missing     | ""
}

type Notebook = List<(InputLine, LineEnd)> where it.size <= 5

test "a file is loaded, and loading it again adds nothing" with scenarios {
  with_store(() => {
    write_file("survey", "\u{feff}# May\r\n2025-05-01 2 egg\r\n\r\n2025-05-02 1 vacant\n")
    expect output_of("load colony survey") == "2 recorded, 0 already there\n"
    expect output_of("load colony survey") == "0 recorded, 2 already there\n"
    expect output_of("load colony -", "2025-05-03 1 egg\n") == "1 recorded, 0 already there\n"
    expect output_of("show colony") == "2025-05-03T00:00:00Z 1 egg\n2025-05-01T00:00:00Z 2 egg\n"
  })
}

test "one bad line refuses the whole load" with scenarios {
  with_store(() => {
    expect_refusal(
      "load colony",
      "line 3: the status is blank",
      "2025-05-02 1 egg\n\n2025-05-02 2\n",
    )
    expect_refusal(
      "load colony",
      "line 2: the store already has a later update, at 2025-05-02T00:00:00Z, so use amend",
      "2025-05-02 1 egg\n2025-05-01 2 egg\n",
    )
    expect_refusal(
      "load colony",
      "line 1: that time is in the future",
      "2205-05-02 1 egg\n2025-05-03 2 eg",
    )
    expect_refusal(
      "load colony",
      "line 2: that time is in the future",
      "2025-05-02 1 egg\n2205-05-03 2 egg\n",
    )
    expect output_of("show colony") == ""
    expect run_command("load colony missing").exit_code == 4
  })
}

test "a load that's cut off in a status is refused, and the whole file then loads" with scenarios {
  with_store(() => {
    expect_refusal("load colony", cut_off_at(2), "2025-05-01 3 vacant\n2025-05-02 12 two")
    whole =
      "2025-05-01 3 vacant\r\n2025-05-02 12 two eggs\r\n2025-05-03 4 chick\r\n# end of the round"
    expect output_of("load colony", whole) == "3 recorded, 0 already there\n"

    // A repeat needs its line end too, and CR alone isn't one.
    write_file("notebook.txt", "2025-05-04 5 one egg\n\n2025-05-03 4 chick\r")
    expect_refusal("load colony notebook.txt", cut_off_at(3))
    expect output_of("show colony") == """
      2025-05-01T00:00:00Z 3 vacant
      2025-05-03T00:00:00Z 4 chick
      2025-05-02T00:00:00Z 12 two eggs

      """
  })
}

test "a notebook whose lines end in CR alone isn't taken for one comment" with scenarios {
  command = "{each("load", "amend")} colony"
  with_store(() => {
    expect_refusal(command, lone_cr_at(1), "# notebook\r2025-05-01 12 one egg\r")
    write_file(
      "notebook.txt",
      "2025-07-01 5 chick\n# second round\r2025-07-02 6 egg\r2025-07-02 7 egg\r",
    )
    expect_refusal("{command} notebook.txt", lone_cr_at(2))
    expect output_of("show colony") == ""
  })
}

test "a comment needn't be UTF-8, but other lines must" with scenarios {
  with_store(() => {
    expect run_command("load colony", concat(["# Sk", [0xf3], "mer\n2025-05-01 3 egg\n"]))
      == CommandResult { stdout: "1 recorded, 0 already there\n" }
    expect run_command("amend colony", concat(["2025-05-01 4 egg\n# Sk", [0xc3]]))
      == CommandResult { stdout: "revision 1: 1 added, 0 withdrawn, 0 passed over\n" }
    expect run_command("{each("load", "amend")} colony", concat(["2025-05-01 5 # ", [0xf3], "\n"]))
      == CommandResult { exit_code: 1, stderr: "burrows: line 1: the line isn't UTF-8\n" }
  })
}

test "wherever its input is cut, a load records whole lines or nothing" (
  input: Input,
  is_file: Bool,
) with scenarios {
  var whole = ""
  for (line, has_cr) in input { whole.add("{line.text}{if has_cr { "\r\n" } else { "\n" }}") }

  with_store(() => {
    empty = files_in("colony")
    _ = output_of("load colony", whole)
    statuses = output_of("show colony").lines().map(line => copy line)
    var start = 0
    for at, (line, has_cr) in input {
      end = start + line.text.size + Int(has_cr) + 1
      for size in start..end {
        put_files("colony", empty)
        part = whole.bytes[..size]
        write_file("part", part)
        result = if is_file {
          run_command("load colony part")
        } else {
          run_command("load colony", part)
        }

        shown = output_of("show colony")
        expect shown.lines().all(status => statuses.has(status))
        if line.is_update and not part[start..].trim().is_empty() {
          expect result == CommandResult { exit_code: 1, stderr: "burrows: {cut_off_at(at + 1)}\n" }
          expect shown == ""
        } else {
          expect result.exit_code == 0
        }
      }

      start = end
    }
  })
}

test "however its lines end, input is refused or has every update taken" (notebook: Notebook)
    with scenarios {
  command = each("load", "amend")
  var input = "", dates = List<Text>(), has_bad_end = false
  for at, (line, end) in notebook {
    // Only the last line can do without an end.
    if end == :missing and at < notebook.size - 1 { continue }
    text = line.text.replace("05-01", "05-0{at + 1}")
    input.add(text + end.text)
    if line.is_update { dates.push(copy text.trim()[..10]) }
    if end == :cr or end == :missing { has_bad_end = true }
  }

  with_store(() => {
    result = run_command("{command} colony", input)
    saved = output_of("history colony 3") + output_of("history colony 12")
    if result.exit_code == 0 {
      expect dates.all(date => saved.contains(date))
    } else {
      expect has_bad_end and result.exit_code == 1 and saved == ""
    }
  })
}
