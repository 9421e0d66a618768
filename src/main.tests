// These tests run the real main on a simulated machine.
import file_details
import io
import server/scenarios { CommandResult, check_concurrent, read_file, run_command, write_file }

const small_form = """
  @code ref
  @text goods
  @first
  No. [ref]
  @items
  |[goods ]|
  @end
  @continuation
  @items
  :[goods]:
  :       :
  @end
  """

const tea = `{"ref": "T1", "items": [{"goods": "Tea"}, {"goods": "Cups"}]}`
const rice = `{"ref": "R2", "items": [{"goods": "Rice"}]}`
const tea_preview = "No. T1\n|Tea     |\n\u{c}:Cups   :\n:       :\n"
const tea_print = "    T1\n Tea\n\u{c} Cups\n\n"
const rice_preview = "No. R2\n|Rice    |\n"
const rice_print = "    R2\n Rice\n"

fn with_tool(scene: fn()) {
  scenarios.run(
    main,
    autostart: false,
    files: [("form", small_form), ("tea", tea), ("rice", rice)],
    scene,
  )
}

test "measure lists each box" with scenarios {
  with_tool(() => {
    expect run_command("measure form") == CommandResult {
      stdout: """
        PAGE          BOX                ROW  COLUMN  WIDTH  HEIGHT
        first         ref                  1       5      5       1
        first         goods (each item)    2       2      8       1
        continuation  goods (each item)    1       2      7       2

        """,
    }
  })
}

test "a form that's wrong or missing is reported" with scenarios {
  with_tool(() => {
    write_file("bad", small_form.replace("[ref]", "[ref"))
    expect run_command("measure bad") == CommandResult {
      exit_code: 1,
      stderr: "formfill: form, line 4: the [ in column 5 has no ]\n",
    }

    expect run_command("measure lost")
      == CommandResult { exit_code: 2, stderr: "formfill: lost: no such file or folder\n" }
  })
}

test "fill writes a preview and a print, and replaces earlier ones" with scenarios {
  with_tool(() => {
    expect run_command("fill form tea --out out")
      == CommandResult { stdout: "Filled the first page and 1 continuation sheet.\n" }
    expect read_file("out/preview.txt") == tea_preview and read_file("out/print.txt") == tea_print

    expect run_command("fill form rice -o out").exit_code == 0
    expect read_file("out/preview.txt") == rice_preview and read_file("out/print.txt") == rice_print
  })
}

test "a refused shipment writes nothing" with scenarios {
  with_tool(() => {
    write_file("bad", tea.replace("Cups", "CUP-1234"))
    expect run_command("fill form bad -o out") == CommandResult {
      exit_code: 1,
      stderr: `formfill: item 2, goods: "CUP-1234" can't be split, and needs 8 columns, `
        + "but its box on page 2 has 7\n",
    }

    expect read_file("out/preview.txt") is none and read_file("out/print.txt") is none
  })
}

test "a refused shipment leaves an earlier preview and print as they were" with scenarios {
  with_tool(() => {
    write_file("bad", tea.replace("Cups", "CUP-1234"))
    expect run_command("fill form rice -o out").exit_code == 0
    expect run_command("fill form bad -o out").exit_code == 1
    expect read_file("out/preview.txt") == rice_preview and read_file("out/print.txt") == rice_print
  })
}

test "an input is never overwritten" with scenarios {
  with_tool(() => {
    write_file("print.txt", tea)
    expect run_command("fill form print.txt -o .").exit_code == 3
    expect run_command("fill form tea -o tea").exit_code == 3
    expect read_file("print.txt") == tea and read_file("tea") == tea

    write_file(".print.txt.draft", tea)
    expect run_command("fill form .print.txt.draft -o .").exit_code == 3
    expect read_file(".print.txt.draft") == tea
  })
}

test "two runs into one folder act as if one ran after the other" with scenarios {
  with_tool(() => check_concurrent("fill form tea -o out", "fill form rice -o out"))
}

test "whatever fails, a print never sits beside another shipment's preview" with scenarios {
  with_tool(() => {
    expect run_command("fill form tea -o out").exit_code == 0
    result = simulate(() => run_command("fill form rice -o out"))

    if result.exit_code == 0 { expect read_file("out/print.txt") == rice_print }
    print = read_file("out/print.txt") else return
    preview = read_file("out/preview.txt")
    expect (print == tea_print and preview == tea_preview)
      or (print == rice_print and preview == rice_preview)
  })
}

test "outputs that are links into another shipment's folder are refused" with scenarios {
  with_tool(() => {
    expect run_command("fill form tea -o out/job").exit_code == 0
    file_details.make_symlink("job/preview.txt", "out/preview.txt")
    file_details.make_symlink("job/print.txt", "out/print.txt")

    result = run_command("fill form rice -o out")
    expect read_file("out/job/preview.txt") == tea_preview
    expect read_file("out/job/print.txt") == tea_print
    expect result == CommandResult {
      exit_code: 3,
      stderr: "formfill: a symbolic link can't be an output: out/preview.txt, out/print.txt\n",
    }
  })
}

// What may be at an output's name. All but the first two are symbolic links.
type Occupant =
  | nothing
  | file
  | into_job
  | out_of_folder
  | to_input
  | to_folder
  | dangling
  | circular

// Returns true if it made a link.
fn put(occupant: Occupant, name: Literal) -> Bool {
  path: Path = "out/{name}"
  if occupant is :file { io.copy_file("out/job/{name}", path) }
  target: Path = match occupant {
    :nothing | :file => return false
    :into_job => "job/{name}"
    :out_of_folder => "../other/{name}"
    :to_input => "../rice"
    :to_folder => "job"
    :dangling => "job/lost.txt"
    :circular => "./{name}"
  }

  file_details.make_symlink(target, path)
  true
}

// Gives everything in the working folder, with each file's identity and time of change.
fn snapshot() -> List<(Text, io.Stat)> {
  io.walk(".", _ => true).map(entry => (entry.name, entry.stat))
}

test "whatever is at the outputs' names, fill replaces just that pair, or nothing" with scenarios {
  at_preview = each(Occupant.all)
  at_print = each(Occupant.all)
  folder = each("out", "linked")
  with_tool(() => {
    for job in ["out/job", "other"] {
      write_file("{job}/preview.txt", tea_preview)
      write_file("{job}/print.txt", tea_print)
    }

    file_details.make_symlink("out", "linked")
    var links = List<Text>()
    if put(at_preview, "preview.txt") { links.push("{folder}/preview.txt") }
    if put(at_print, "print.txt") { links.push("{folder}/print.txt") }

    before = snapshot()
    result = run_command("fill form rice -o {folder}")
    if not links.is_empty() {
      expect result.exit_code == 3 and snapshot() == before
      expect result.stderr.ends_with("link can't be an output: {links.join(", ")}\n")
      return
    }

    expect result.exit_code == 0
    expect read_file("out/preview.txt") == rice_preview and read_file("out/print.txt") == rice_print
    changed = snapshot().filter(entry => not before.has(entry) and entry.1.kind is not :folder)
    expect changed.map(entry => entry.0) == ["out/preview.txt", "out/print.txt"]
  })
}

fn mode_of(path: Path) -> Int? { file_details.metadata(path, follow: false)?.mode }

test "private outputs stay private when they're replaced" with scenarios {
  with_tool(() => {
    expect run_command("fill form tea -o out").exit_code == 0
    expect mode_of("out/preview.txt") == 0o644 and mode_of("out/print.txt") == 0o644
    file_details.chmod("out/preview.txt", 0o600)
    file_details.chmod("out/print.txt", 0o600)

    expect run_command("fill form rice -o out").exit_code == 0
    expect mode_of("out/preview.txt") == 0o600 and mode_of("out/print.txt") == 0o600
  })
}

// A file that has any of a preview, which begins "No.", or of a print gets no new readers.
fn check_readers(name: Str, preview_mode: Int, print_mode: Int) {
  text = read_file("out/{name}") else panic("the file was listed")
  if text.is_empty() { return }
  allowed = if text.starts_with("N") { preview_mode } else { print_mode }
  mode = mode_of("out/{name}") else panic("the file was listed")
  expect (mode & 0o044 & ~allowed) == 0
}

test "wherever a save stops, nothing is more readable, then or after the next one" with scenarios {
  (preview_mode, print_mode) = each((0o600, 0o600), (0o644, 0o400), (0o640, 0o666))
  with_tool(() => {
    expect run_command("fill form tea -o out").exit_code == 0
    file_details.chmod("out/preview.txt", preview_mode)
    file_details.chmod("out/print.txt", print_mode)
    io.sync_tree("out")

    simulate(() => {
      for shipment in ["rice", "tea"] { _ = run_command("fill form {shipment} -o out") }
    })

    for name in io.list_names("out") { check_readers(name, preview_mode, print_mode) }

    expect run_command("fill form rice -o out").exit_code == 0
    expect io.list_names("out") == ["preview.txt", "print.txt"]
    expect read_file("out/preview.txt") == rice_preview and read_file("out/print.txt") == rice_print
    expect mode_of("out/preview.txt") == preview_mode and mode_of("out/print.txt") == print_mode
  })
}

const indented_form = """
  @code ref
  @text goods
  @number kg 0
  @first
      DECLARATION
      -----------
      No. [ref  ]
  @items
      |[goods   ]|[kg]|
  @end
      +----------+----+
      Signed
  @continuation
      CONTINUATION
      +----------+----+
  @items
      |[goods   ]|[kg]|
      |          |    |
      |          |    |
  @end
      +----------+----+
  """

const two_teas =
  `{"ref": "EX 41", "items": [{"goods": "Tea", "kg": 5}, {"goods": "绿茶", "kg": 7}]}`

// Returns each page of the print. It also checks that the options change nothing else.
fn shifted(options: Str, form: Str = indented_form, shipment: Str = two_teas) -> List<Text> {
  write_file("form", form)
  write_file("shipment", shipment)
  filled = CommandResult { stdout: "Filled the first page and 1 continuation sheet.\n" }
  expect run_command("fill form shipment -o plain") == filled
  expect run_command("fill form shipment -o out {options}") == filled
  expect read_file("out/preview.txt") == read_file("plain/preview.txt")
  print = read_file("out/print.txt") else panic("there's no print")
  print.split('\u{c}').map(page => "{page}")
}

test "the print can move right and down" with scenarios {
  with_tool(() => {
    expect shifted("--right 2 --down 1") == [
      "\n\n\n          EX 41\n       Tea           5\n\n\n",
      "\n\n\n       绿茶          7\n\n\n\n",
    ]
  })
}

test "the print can move left and up" with scenarios {
  with_tool(() => {
    expect shifted("--left 2 --up 1")
      == ["\n      EX 41\n   Tea           5\n\n\n", "\n   绿茶          7\n\n\n\n"]
  })
}

test "a shift of 0 is the same as none" with scenarios {
  options = each("", "--left 0 --down 0", "--right 0 --up 0")
  with_tool(() => {
    expect shifted(options)
      == ["\n\n        EX 41\n     Tea           5\n\n\n", "\n\n     绿茶          7\n\n\n\n"]
  })
}

test "the last use of an option counts" with scenarios {
  with_tool(() => {
    expect shifted("--right 5 --right 2") == shifted("--right 2")
  })
}

test "blocks can move 99 columns, which is past the edge of their drawing" with scenarios {
  block = "@block\n|Goods     |[item]|\n|[goods   ]|[kg  ]|\n|[        ]|      |\n"
  form = "@text goods\n@number kg 0\n@first\n@items\n{block}@end\n"
    + "@continuation\n@items\n{block}{block}@end\n"
  shipment = `{"items": [{"goods": "Tea", "kg": 5}, {"goods": "Rice", "kg": 7}]}`
  margin = " ".repeat(100)
  with_tool(() => {
    expect shifted("--right 99", form, shipment) == [
      "{margin}                1\n{margin}Tea             5\n\n",
      "{margin}                2\n{margin}Rice            7\n\n\n\n\n",
    ]
  })
}

test "a wrong shift is a wrong command, and writes nothing" with scenarios {
  var wrong: List<Text> = ["--left 0 --right 1", "--right 0 --left 0", "--up 1 --down 0"]
  for option in ["--left", "--right", "--up", "--down"] {
    for value in ["100", "1.5", "-1", "two", ""] { wrong.push("{option} {value}") }
    wrong.push("{option} 100 {option} 0")
  }

  with_tool(() => {
    for options in wrong {
      result = run_command("fill form tea -o out {options}")
      expect result.exit_code == 2 and result.stdout == ""
    }

    expect read_file("out/preview.txt") is none and read_file("out/print.txt") is none
  })
}

test "only fill takes a shift, and its help says so" with scenarios {
  with_tool(() => {
    for option in ["--left", "--right", "--up", "--down"] {
      result = run_command("measure form {option} 1")
      expect result.exit_code == 2 and result.stdout == ""
      expect run_command("fill --help").stdout.contains("{option} N")
    }
  })
}

test "a shift off the page is refused, and leaves the earlier files as they were" with scenarios {
  with_tool(() => {
    expect run_command("fill form rice -o out").exit_code == 0
    expect run_command("fill form tea -o out --left 2") == CommandResult {
      exit_code: 1,
      stderr: "formfill: page 1, row 2, column 2: "
        + "--left 2 would move what's printed here off the page\n",
    }

    expect read_file("out/preview.txt") == rice_preview and read_file("out/print.txt") == rice_print
  })
}
