// These tests run the real main on a simulated machine.
import file_details
import io
import server/scenarios {
  CommandResult, becomes_true, main_host, read_file, read_file_bytes, run_command, start_command,
  write_file,
}

fn with_tool(scene: fn()) {
  scenarios.run(main, autostart: false, files: [("in", "[1]\n[2]\n")], scene)
}

test "a record that fits is untouched" with scenarios {
  record = ` { "a" : 1.50, "a": "\u00e9é" }` + each("", "\r") + "\n"
  with_tool(() => {
    expect run_command("--limit {record.size - 1}", input: record)
      == CommandResult { stdout: record }
  })
}

test "records come from a file or standard input" with scenarios {
  with_tool(() => {
    expect run_command("-l 1K in") == CommandResult { stdout: "[1]\n[2]\n" }
    expect run_command("-l 1K -", input: "[3]") == CommandResult { stdout: "[3]\n" }
    expect run_command("-l 1K", input: "") == CommandResult {}
  })
}

test "blank lines and a byte-order mark are skipped" with scenarios {
  with_tool(() => {
    expect run_command("-l 3", input: "\u{FEFF}[1]\n\n\r\n        \n2\n")
      == CommandResult { stdout: "[1]\n2\n" }
  })
}

test "each rejection is reported, and the other records go on" with scenarios {
  with_tool(() => {
    expect run_command("-l 5", input: "1\n[1,]\n\n[1,2,3]\n[1,2,3\n2\n") == CommandResult {
      exit_code: 1,
      stdout: "1\n2\n",
      stderr: """
        logfit: line 2 rejected: invalid JSON at byte 4
        logfit: line 4 rejected: it can't be shrunk to 5 bytes
        logfit: line 5 rejected: invalid JSON at byte 7

        """,
    }
  })
}

test "a wrong limit or a missing file is an error" with scenarios {
  with_tool(() => {
    result = run_command(each("", "-l 0", "-l x", "-l 99999P"))
    expect result.exit_code == 2 and result.stderr.contains("--limit")
    expect run_command("-l 9 x")
      == CommandResult { exit_code: 2, stderr: "logfit: \"x\": no such file or folder\n" }
  })
}

test "a reader that goes away ends the tool with 141" with scenarios {
  with_tool(() => {
    process = start_command("-l 9 in")
    process.close_output()
    expect process.wait_for_exit(1m) == 141
  })
}

test "fields are protected and ranked, by lists or by repeated options" with scenarios {
  long = "x".repeat(30)
  input = "\{\"a\":\"{long}\",\"b\":\"{long}\",\"c\":\"{long}{long}\"}\n"
  with_tool(() => {
    expect run_command(
      "-l 99 " + each("-p a,b", "-p a -p b", "-r a,b,c", "-r '*' -r c"),
      input: input,
    ) == CommandResult { stdout: "\{\"a\":\"{long}\",\"b\":\"{long}\",\"_omitted_fields\":1}\n" }
    expect run_command("-l 99 -p a,c", input: input) == CommandResult {
      exit_code: 1,
      stderr: "logfit: line 1 rejected: its protected fields don't fit in 99 bytes\n",
    }
  })
}

test "a malformed path is an error" with scenarios {
  with_tool(() => {
    result = run_command("-l 9 -p a..b in")
    expect result.exit_code == 2 and result.stdout == ""
    expect result.stderr.contains("a path in --protect has an empty name")
  })
}

test "a path with an index or a leading $ is refused, with what to write instead" with scenarios {
  option = each("--protect", "--rank")
  (path, plain, escaped) = each(
    ("items.0.id", "items.id", `status.\500`),
    ("body,items.-1", "items.id", `status.\500`),
    ("$.items", "items.id", `\$.id`),
  )

  with_tool(() => {
    result = run_command("-l 150 {option} '{path}' in")
    expect result.exit_code == 2 and result.stdout == ""
    expect result.stderr.contains("a path in {option} ")
    expect result.stderr.contains(" {plain}") and result.stderr.contains(" {escaped}")
  })
}

test "a backslash reaches a field that's named by a number or a $" with scenarios {
  fields = `"status":{"500":"upstream timed out after thirty seconds","5xx":12},`
    + `"$":{"id":"a41f"},"$ref":"#/v2"`
  input = "\{{fields},\"body\":\"{"x".repeat(200)}\"}\n"
  with_tool(() => {
    expect run_command(`-l 121 -p 'status.\500,status.5xx,\$.id,$ref'`, input: input)
      == CommandResult { stdout: "\{{fields},\"_omitted_fields\":1}\n" }
  })
}

test "a record gives one answer wherever it stands, and at once in a live pipe" with scenarios {
  (m, x) = ("m".repeat(70), "x".repeat(each(500, 70_000)))
  record = "\{\"a\":\"{m}\",\"b\":\"{x}\",\"c\":\"{m}\",\"d\":\"short\","
    + "\"e\":\{\"a\":\"{m}\"},\"f\":null}\n"
  with_tool(() => {
    answer = run_command("-l 100", input: record).stdout
    expect answer.starts_with(`{"a":"mmm`)

    copies = 300_000 / record.size
    expect run_command("-l 100", input: record.repeat(copies))
      == CommandResult { stdout: answer.repeat(copies) }

    process = start_command("-l 100")
    for piece in record.bytes.chunks(record.size / 15) {
      process.type_bytes(piece)
      scenarios.wait(1s)
    }

    expect becomes_true(1s, () => process.stdout() == answer)
  })
}

test "a short line doesn't wait for more, however much of a byte-order mark it has" with scenarios {
  first = concat(["\u{FEFF}".bytes[..each(0..=3)], each("", "1", "x")])
  is_blank = first.is_empty() or first == "\u{FEFF}".bytes
  with_tool(() => {
    process = start_command("-l 9")
    process.type_bytes(concat([first, "\n"]))
    scenarios.wait(1s)
    expect (process.stdout() + process.stderr()).count("\n") == if is_blank { 0 } else { 1 }
  })
}

test "--keep can be repeated, and commas and spaces are part of its text" with scenarios {
  filler = "-".repeat(50)
  input = "\"a\\n{filler}\\n a,b\\n{filler}\\na,b\\n{filler}\\n-c\"\n"
  with_tool(() => {
    expect run_command("-l 51 -k ' a,b' --keep=-c -k absent", input: input)
      == CommandResult { stdout: `"[52 chars omitted]\n a,b\n[105 chars omitted]\n-c"` + "\n" }
  })
}

test "a text to keep that's empty or has a line feed is an error" with scenarios {
  with_tool(() => {
    result = run_command("-l 100 -k a {each("-k", "--keep")} '{each("", "\n", "a\nb")}' in")
    expect result.exit_code == 2 and result.stdout == "" and result.stderr.contains("--keep")
  })
}

test "the help describes --keep" with scenarios {
  with_tool(() => {
    expect run_command("--help").stdout.contains("-k, --keep TEXT")
  })
}

const large_id = `{"id": "order-2027-01-07-000000000000000000042", "msg": "caf\u00e9 é"}`

test "rejected lines are saved, and can be run again with a larger limit" with scenarios {
  input = "\{\"id\":1,\"msg\":\"started\"}\n{large_id}\n\{\"id\":3}\npanic: nil map\n"
  with_tool(() => {
    expect run_command("-l 40 -p id --rejects rejects.jsonl", input: input) == CommandResult {
      exit_code: 1,
      stdout: "\{\"id\":1,\"msg\":\"started\"}\n\{\"id\":3}\n",
      stderr: """
        logfit: line 2 rejected: its protected fields don't fit in 40 bytes
        logfit: line 4 rejected: invalid JSON at byte 1

        """,
    }

    expect read_file("rejects.jsonl") == "{large_id}\npanic: nil map\n"
    expect run_command("-l 1K rejects.jsonl") == CommandResult {
      exit_code: 1,
      stdout: "{large_id}\n",
      stderr: "logfit: line 2 rejected: invalid JSON at byte 1\n",
    }
  })
}

const spaced_out = `{ "id" : 4 ,     "msg" :     "spaced out"      }`

test "a saved line is as it came, on a line of its own after what was there" with scenarios {
  last = `  {"id":"order-2027-01-07-000000000000000000043"}` + "\r"
  before = `{"old":true}` + each("\n", "")
  with_tool(() => {
    write_file("rejects.jsonl", before)
    result = run_command(
      "-l 40 -p id --rejects rejects.jsonl",
      input: "\u{FEFF}{large_id}\n{spaced_out}\n \n{last}",
    )
    expect result.exit_code == 1 and result.stdout == `{"id":4,"msg":"spaced out"}` + "\n"
    expect result.stderr.contains("line 4 rejected")

    saved = "\{\"old\":true}\n{large_id}\n{last}\n"
    expect read_file("rejects.jsonl") == saved
    expect run_command("-l 1K rejects.jsonl") == CommandResult { stdout: saved }
  })
}

test "with nothing rejected, the file is created or left as it was" with scenarios {
  before = each(none, some("no line feed"))
  input = "\{\"id\":1,\"msg\":\"started\"}\n\n{spaced_out}\n"
  with_tool(() => {
    if before is some(text) { write_file("none.jsonl", text) }
    expect run_command("-l 40 --rejects none.jsonl", input: input) == CommandResult {
      stdout: "\{\"id\":1,\"msg\":\"started\"}\n\{\"id\":4,\"msg\":\"spaced out\"}\n",
    }

    expect read_file("none.jsonl") == (before else "")
  })
}

test "a file for rejects that can't be opened stops the run" with scenarios {
  path = each("missing/rejects.jsonl", "in/rejects.jsonl", "/tmp")
  with_tool(() => {
    result = run_command("-l 40 --rejects {path}", input: "\{\"id\":1,\"msg\":\"started\"}\n")
    expect result.exit_code == 2 and result.stdout == "" and result.stderr.contains(path)
  })
}

test "the input can't be the file for rejects" with scenarios {
  path = each("app.log", "./app.log", "/here/app.log")
  records = "\{\"id\":1,\"msg\":\"started\"}\npanic: nil map\n"
  with_tool(() => {
    write_file("app.log", records)
    expect run_command("-l 40 --rejects {path} app.log") == CommandResult {
      exit_code: 2,
      stderr: "logfit: \"{path}\": --rejects can't be the input file\n",
    }

    expect read_file("app.log") == records
  })
}

test "a line that can't be saved is reported and leaves no part, and the rest go on"
    with scenarios {
  // The larger line fills the disk after it's been copied, and some of it has been saved.
  (size, room) = each((100, 50), (1_500_000, 2_000_000))
  input = "a\n1\n{"b".repeat(size)}\n2\nc\n"
  with_tool(() => {
    main_host().edit_disk(disk => disk.free_bytes = room)
    expect run_command("-l 9 --rejects out", input: input) == CommandResult {
      exit_code: 2,
      stdout: "1\n2\n",
      stderr: """
        logfit: line 1 rejected: invalid JSON at byte 1
        logfit: line 3 rejected: invalid JSON at byte 1
        logfit: line 3 couldn't be saved: "out": the disk is full
        logfit: line 5 rejected: invalid JSON at byte 1

        """,
    }

    expect read_file("out") == "a\nc\n"
  })
}

test "the help describes --rejects" with scenarios {
  with_tool(() => {
    expect run_command("--help").stdout.contains("--rejects FILE")
  })
}

type InputLine = fits | shrinks | too_large | blank | other(List<u8>)

fn InputLine.bytes(self) -> List<u8> {
  match self {
    :fits => concat([` {"id":1}` + "\r"])
    :shrinks => concat([spaced_out])
    :too_large => concat([large_id])
    :blank => concat([" \t\r"])
    :other(bytes) => bytes.filter(byte => byte != '\n')
  }
}

test "--rejects saves just the reported lines, and changes nothing else" (
  kinds: List<InputLine>,
  has_last_line_feed: Bool,
) with scenarios {
  set_time_limit(120s)
  lines = kinds.map(kind => kind.bytes())
  input = concat(["\u{FEFF}", lines.join("\n"), if has_last_line_feed { "\n" } else { "" }])
  with_tool(() => {
    plain = run_command("-l 40 -p id", input: input)
    expect run_command("-l 40 -p id --rejects out", input: input) == plain

    var expected = List<u8>()
    for index, line in lines {
      if plain.stderr.contains("line {index + 1} rejected") { expected += concat([line, "\n"]) }
    }

    expect read_file_bytes("out") == expected
  })
}

test "whichever disk call fails, each rejected line is saved or reported" with scenarios {
  set_time_limit(120s)
  lines = ["a", "1", "b".repeat(1_100_000), "2", "c"]
  failing_call = each(0..=160)
  with_tool(() => {
    write_file("out", "old")
    process = start_command("-l 9 --rejects out")
    scenarios.wait(1s)
    main_host().edit_disk(disk => disk.failing_calls = [failing_call])
    process.type_text(lines.join("\n"))
    process.close_input()
    exit_code = process.wait_for_exit(1m)

    saved = [1, 3, 5].filter(number => not process.stderr().contains("line {number} couldn't"))
    expect read_file("out") == "old\n" + saved.map(number => "{lines[number - 1]}\n").join("")
    expect process.stdout() == "1\n2\n" and exit_code == if saved.size == 3 { 1 } else { 2 }

    // The last run has no fault left to meet, so every call has been tried.
    if failing_call == 160 {
      expect main_host().edit_disk(disk => disk.failing_calls.size) == 1
    }
  })
}

test "a huge line that can't be copied only matters if it's rejected" with scenarios {
  long = "x".repeat(1_100_000)
  with_tool(() => {
    main_host().edit_disk(disk => disk.free_bytes = 1000)
    expect run_command("-l 25 --rejects out", input: "\"{long}\"\n")
      == CommandResult { stdout: "\"[1100000 chars omitted]\"\n" }

    result = run_command("-l 25 --rejects out", input: "{long}\n1\nshort\n")
    expect result.exit_code == 2 and result.stdout == "1\n"
    expect result.stderr.contains("line 1 couldn't be saved") and read_file("out") == "short\n"
  })
}

test "in a live pipe, a line is saved at once, even if the file has been removed" with scenarios {
  with_tool(() => {
    process = start_command("-l 9 --rejects out")
    for index, line in ["first\n", "second\n"] {
      process.type_text(line)
      expect becomes_true(1s, () => process.stderr().contains("line {index + 1} rejected"))
      expect read_file("out") == line
      scenarios.remove_file("out")
    }
  })
}

test "a lock that's never released doesn't stop the records" with scenarios {
  with_tool(() => {
    lock = main_host().run_function(() => io.lock("out"))
    result = run_command("-l 9 --rejects out", input: "x\n1\n")
    expect result.exit_code == 2 and result.stdout == "1\n"
    expect result.stderr.contains("line 1 couldn't be saved")
    _ = take lock
  })
}

test "two runs can share a file for rejects" with scenarios {
  set_time_limit(120s)
  size = each(1, 1_100_000)
  with_tool(() => {
    command = "-l 9 --rejects out"
    scenarios.check_concurrent(
      command,
      command,
      busy: ["busy"],  // The first may be paused during its turn for longer than the second waits.
      first_input: "a".repeat(size),
      second_input: "b".repeat(size),
    )
  })
}

test "a line that was reported is in the file, even if the run is then killed" with scenarios {
  with_tool(() => {
    var messages = ""
    simulate(except: [:power_loss], () => {  // Saved lines aren't synced.
      messages = run_command("-l 9 --rejects out", input: "first\n1\nthird\n").stderr
    })

    expect run_command("-l 9 --rejects out", input: "later").exit_code == 1
    saved = (read_file("out") else "").lines().map(line => "{line}")
    expect saved.last() == "later"
    for (number, line) in [(1, "first"), (3, "third")] {
      if messages.contains("line {number} rejected") {
        // Both are true if a write seems to fail, and the disk then won't let it be undone.
        expect saved.has(line) or messages.contains("line {number} couldn't be saved")
      }
    }
  })
}

test "a file for rejects that can't be read stops the run too" with scenarios {
  with_tool(() => {
    write_file("out", "old\n")
    main_host().run_function(() => file_details.chmod("out", 0o200))
    expect run_command("-l 9 --rejects out", input: "1\nx")
      == CommandResult { exit_code: 2, stderr: "logfit: \"out\": access is denied\n" }
  })
}
