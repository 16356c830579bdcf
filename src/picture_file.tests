// Which files --svg writes and which it spares, through the whole command.
import json
import tasks
import server/scenarios { read_file, read_file_bytes, run_command, write_file }
import ./main { refused, run_on, with_tool }
import ./pipeline { Pipeline }
import ./samples {
  gate_with_falling_curve, slow_village, textbook, textbook_json, village, village_in_kilometers,
  village_json,
}

const would_overwrite = "--svg would overwrite a description, or another file that isn't a picture"

// Writes a file, and checks that a run on `source` refuses to save its picture there.
fn expect_spared(name: Str, contents: [u8], source: Str = "pipe.json", input: Str = "") {
  write_file(name, contents)
  expect run_command("{source} --svg {name}", input: input) == refused(would_overwrite)
  expect read_file_bytes(name) is some(left) and left == contents
}

// ## Saving a picture

test "--svg saves a picture, and prints the same report" with scenarios {
  with_tool(() => {
    expect run_command("pipe.json --svg out.svg") == run_command("pipe.json")
    expect read_file("out.svg") is some(picture) and picture.count(">Closing in ") == 3
  })
}

test "a picture that can't be saved exits with 3, after the whole report" with scenarios {
  line = Pipeline { ..village(), closing_times_s: [15.0] }
  with_tool(() => {
    result = run_on(line, "--svg missing/plot.svg")
    expect result.exit_code == 3 and result.stderr.starts_with("hammer: the picture wasn't saved: ")
    expect result.stdout == run_on(line).stdout
    expect result.stdout.ends_with("15 s, with the valve's opening shrinking at an even rate.\n")
    expect read_file("missing/plot.svg") is none
  })
}

test "it does so after a rough look too" with scenarios {
  with_tool(() => {
    expect run_command("pipe.json --svg missing/out.svg").exit_code == 3
  })
}

// ## Sparing a description

test "--svg spares the description that's being checked, however it's named" with scenarios {
  with_tool(() => expect_spared("./pipe.json", textbook_json, source: "pipe.json"))
}

test "no run replaces a description, and any run may replace a picture" with scenarios {
  source = each("pipe.json", "other.json", "-")
  input = each(textbook_json, json.encode(Pipeline { ..textbook(), closing_times_s: [9.0] }))
  with_tool(() => {
    write_file("other.json", input)
    expect_spared("pipe.json", textbook_json, source, input)

    write_file("out.svg", each("", "<svg/>"))
    expect run_command("{source} --svg out.svg", input: input).exit_code == 4
    expect read_file("out.svg") is some(picture) and picture.contains(">Closing in ")
  })
}

test "--svg spares a description with a misspelled name, or a missing comma" with scenarios {
  draft = each(
    village_json.replace("flow_l_s", "flow_ls"),
    village_json.replace(`"flow_l_s": 42,`, `"flow_l_s": 42`),
  )
  with_tool(() => expect_spared("draft.json", draft))
}

test "--svg spares an impossible description, which its author will want to mend" with scenarios {
  line = each(village_in_kilometers(), Pipeline { ..village(), valve: gate_with_falling_curve() })
  with_tool(() => expect_spared("draft.json", json.encode(line)))
}

test "--svg spares a description, whatever is cut from it or put in after its start" (
  at: u16,
  cut: u8,
  added: List<u8>,
) with scenarios {
  from = 1 + Int(at) % village_json.size
  to = min(from + Int(cut), village_json.size)
  draft = concat([village_json.bytes[..from], added, village_json.bytes[to..]])
  with_tool(() => expect_spared("draft", draft))
}

test "--svg spares a description that's saved there after the command has started" with scenarios {
  with_tool(() => {
    command = scenarios.start_command("- --svg draft.json")
    _ = tasks.sleep(1s)
    write_file("draft.json", village_json)
    command.type_text(textbook_json)
    command.close_input()
    expect command.wait_for_exit(10s) == 3
    expect command.stdout().contains("Rough look only") and command.stderr().contains("--svg")
    expect read_file("draft.json") == village_json
  })
}

// ## What counts as a picture

type Blank = Int where 0 <= it <= 3
type OtherStart = u8 where it > ' ' and it != '<'
data Preamble { has_mark: Bool, blanks: List<Blank>, is_long: Bool }

// Returns any byte order mark, and then white space, which may be more than is read at once.
fn Preamble.text(self) -> Text {
  blanks = @blanks.map(blank => [" ", "\t", "\r", "\n"][blank]).join("")
  "{if @has_mark { "\u{feff}" } else { "" }}{" ".repeat(if @is_long { 70_000 } else { 0 })}{blanks}"
}

test "--svg replaces a file just if it begins with <, after any mark and white space" (
  preamble: Preamble,
  first: OtherStart,
  rest: List<u8>,
) with scenarios {
  with_tool(() => {
    expect_spared("draft", concat([preamble.text(), [first], "<", rest]))
    write_file("old.svg", concat([preamble.text(), "<", rest]))
    expect run_command("pipe.json --svg old.svg").exit_code == 4
    expect read_file("old.svg") is some(picture) and picture.starts_with("<svg ")
  })
}

test "a description that starts with git's <<<<<<< counts as a picture" with scenarios {
  with_tool(() => {
    write_file("merged.json", "<<<<<<< HEAD\n{village_json}")
    expect run_command("pipe.json --svg merged.json").exit_code == 4
    expect read_file("merged.json") is some(picture) and picture.starts_with("<svg ")
  })
}

test "--svg spares a blank file that isn't empty, and one in UTF-16" with scenarios {
  contents: List<u8> = each([' '], ['\n'], [0xef, 0xbb, 0xbf], [0xff, 0xfe, '{', 0])
  with_tool(() => expect_spared("draft", contents))
}

test "--svg is refused before a slow job's notice, also if its file can't be read" with scenarios {
  with_tool(() => {
    expect_spared("out.svg", "notes", source: "-", input: json.encode(slow_village()))

    scenarios.main_host().edit_disk(disk => disk.denied.push("out.svg"))
    expect run_on(slow_village(), "--svg out.svg")
      == refused(`--svg can't check what it would overwrite: "out.svg": access is denied`)
  })
}
