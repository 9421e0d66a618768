// Saves the two files through the real main, among links, private files, other runs and faults.
import server/scenarios { CommandResult, check_concurrent, read_file, run_command, write_file }
import ./main { rice_preview, rice_print, tea, tea_preview, tea_print, with_tool }

test "an input is never overwritten" with scenarios {
  with_tool(() => {
    write_file("print.txt", tea)
    expect run_command("fill form print.txt -o .").exit_code == 3
    expect run_command("fill form tea -o tea").exit_code == 3
    expect read_file("print.txt") == tea and read_file("tea") == tea

    write_file(".print.txt.draft", tea)
    expect run_command("fill form .print.txt.draft -o .").exit_code == 3
    expect read_file(".print.txt.draft") == tea
  })
}

test "two runs into one folder act as if one ran after the other" with scenarios {
  with_tool(() => check_concurrent("fill form tea -o out", "fill form rice -o out"))
}

test "whatever fails, a print never sits beside another shipment's preview" with scenarios {
  with_tool(() => {
    expect run_command("fill form tea -o out").exit_code == 0
    result = simulate(() => run_command("fill form rice -o out"))

    if result.exit_code == 0 { expect read_file("out/print.txt") == rice_print }
    print = read_file("out/print.txt") else return
    preview = read_file("out/preview.txt")
    expect (print == tea_print and preview == tea_preview)
      or (print == rice_print and preview == rice_preview)
  })
}

test "outputs that are links into another shipment's folder are refused" with scenarios {
  with_tool(() => {
    expect run_command("fill form tea -o out/job").exit_code == 0
    file_details.make_symlink("job/preview.txt", "out/preview.txt")
    file_details.make_symlink("job/print.txt", "out/print.txt")

    result = run_command("fill form rice -o out")
    expect read_file("out/job/preview.txt") == tea_preview
    expect read_file("out/job/print.txt") == tea_print
    expect result == CommandResult {
      exit_code: 3,
      stderr: "formfill: a symbolic link can't be an output: out/preview.txt, out/print.txt\n",
    }
  })
}

// What may be at an output's name. All but the first two are symbolic links.
type Occupant =
  | nothing
  | file
  | into_job
  | out_of_folder
  | to_input
  | to_folder
  | dangling
  | circular

// Returns true if it made a link.
fn put(occupant: Occupant, name: Literal) -> Bool {
  path: Path = "out/{name}"
  if occupant is :file { io.copy_file("out/job/{name}", path) }
  target: Path = match occupant {
    :nothing | :file => return false
    :into_job => "job/{name}"
    :out_of_folder => "../other/{name}"
    :to_input => "../rice"
    :to_folder => "job"
    :dangling => "job/lost.txt"
    :circular => "./{name}"
  }

  file_details.make_symlink(target, path)
  true
}

// Gives everything in the working folder, with each file's identity and time of change.
fn snapshot() -> List<(Text, io.Stat)> {
  io.walk(".", _ => true).map(entry => (entry.name, entry.stat))
}

test "whatever is at the outputs' names, fill replaces just that pair, or nothing" with scenarios {
  at_preview = each(Occupant.all)
  at_print = each(Occupant.all)
  folder = each("out", "linked")
  with_tool(() => {
    for job in ["out/job", "other"] {
      write_file("{job}/preview.txt", tea_preview)
      write_file("{job}/print.txt", tea_print)
    }

    file_details.make_symlink("out", "linked")
    var links = List<Text>()
    if put(at_preview, "preview.txt") { links.push("{folder}/preview.txt") }
    if put(at_print, "print.txt") { links.push("{folder}/print.txt") }

    before = snapshot()
    result = run_command("fill form rice -o {folder}")
    if not links.is_empty() {
      expect result.exit_code == 3 and snapshot() == before
      expect result.stderr.ends_with("link can't be an output: {links.join(", ")}\n")
      return
    }

    expect result.exit_code == 0
    expect read_file("out/preview.txt") == rice_preview and read_file("out/print.txt") == rice_print
    changed = snapshot().filter(entry => not before.has(entry) and entry.1.kind is not :folder)
    expect changed.map(entry => entry.0) == ["out/preview.txt", "out/print.txt"]
  })
}

fn mode_of(path: Path) -> Int? { file_details.metadata(path, follow: false)?.mode }

test "private outputs stay private when they're replaced" with scenarios {
  with_tool(() => {
    expect run_command("fill form tea -o out").exit_code == 0
    expect mode_of("out/preview.txt") == 0o644 and mode_of("out/print.txt") == 0o644
    file_details.chmod("out/preview.txt", 0o600)
    file_details.chmod("out/print.txt", 0o600)

    expect run_command("fill form rice -o out").exit_code == 0
    expect mode_of("out/preview.txt") == 0o600 and mode_of("out/print.txt") == 0o600
  })
}

test "a private output that was deleted comes back with a new file's permissions" with scenarios {
  with_tool(() => {
    expect run_command("fill form tea -o out").exit_code == 0
    file_details.chmod("out/preview.txt", 0o600)
    file_details.chmod("out/print.txt", 0o600)
    io.remove("out/print.txt")

    expect run_command("fill form rice -o out").exit_code == 0
    expect mode_of("out/preview.txt") == 0o600 and mode_of("out/print.txt") == 0o644
  })
}

// A file that has any of a preview, which begins "No.", or of a print gets no new readers.
fn check_readers(name: Str, preview_mode: Int, print_mode: Int) {
  text = read_file("out/{name}") else panic("the file was listed")
  if text.is_empty() { return }
  allowed = if text.starts_with("N") { preview_mode } else { print_mode }
  mode = mode_of("out/{name}") else panic("the file was listed")
  expect (mode & 0o044 & ~allowed) == 0
}

test "wherever a save stops, nothing is more readable, then or after the next one" with scenarios {
  (preview_mode, print_mode) = each((0o600, 0o600), (0o644, 0o400), (0o640, 0o666))
  with_tool(() => {
    expect run_command("fill form tea -o out").exit_code == 0
    file_details.chmod("out/preview.txt", preview_mode)
    file_details.chmod("out/print.txt", print_mode)
    io.sync_tree("out")

    simulate(() => {
      for shipment in ["rice", "tea"] { _ = run_command("fill form {shipment} -o out") }
    })

    for name in io.list_names("out") { check_readers(name, preview_mode, print_mode) }

    expect run_command("fill form rice -o out").exit_code == 0
    expect io.list_names("out") == ["preview.txt", "print.txt"]
    expect read_file("out/preview.txt") == rice_preview and read_file("out/print.txt") == rice_print
    expect mode_of("out/preview.txt") == preview_mode and mode_of("out/print.txt") == print_mode
  })
}
