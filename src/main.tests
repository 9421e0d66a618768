// These tests run the real main on a simulated machine.
import server/scenarios { CommandResult, check_concurrent, read_file, run_command, write_file }

const small_form = """
  @code ref
  @text goods
  @first
  No. [ref]
  @items
  |[goods ]|
  @end
  @continuation
  @items
  :[goods]:
  :       :
  @end
  """

const tea = `{"ref": "T1", "items": [{"goods": "Tea"}, {"goods": "Cups"}]}`
const rice = `{"ref": "R2", "items": [{"goods": "Rice"}]}`
const tea_preview = "No. T1\n|Tea     |\n\u{c}:Cups   :\n:       :\n"
const tea_print = "    T1\n Tea\n\u{c} Cups\n\n"
const rice_preview = "No. R2\n|Rice    |\n"
const rice_print = "    R2\n Rice\n"

fn with_tool(scene: fn()) {
  scenarios.run(
    main,
    autostart: false,
    files: [("form", small_form), ("tea", tea), ("rice", rice)],
    scene,
  )
}

test "measure lists each box" with scenarios {
  with_tool(() => {
    expect run_command("measure form") == CommandResult {
      stdout: """
        PAGE          BOX                ROW  COLUMN  WIDTH  HEIGHT
        first         ref                  1       5      5       1
        first         goods (each item)    2       2      8       1
        continuation  goods (each item)    1       2      7       2

        """,
    }
  })
}

test "a form that's wrong or missing is reported" with scenarios {
  with_tool(() => {
    write_file("bad", small_form.replace("[ref]", "[ref"))
    expect run_command("measure bad") == CommandResult {
      exit_code: 1,
      stderr: "formfill: form, line 4: the [ in column 5 has no ]\n",
    }

    expect run_command("measure lost")
      == CommandResult { exit_code: 2, stderr: "formfill: lost: no such file or folder\n" }
  })
}

test "fill writes a preview and a print, and replaces earlier ones" with scenarios {
  with_tool(() => {
    expect run_command("fill form tea --out out")
      == CommandResult { stdout: "Filled the first page and 1 continuation sheet.\n" }
    expect read_file("out/preview.txt") == tea_preview and read_file("out/print.txt") == tea_print

    expect run_command("fill form rice -o out").exit_code == 0
    expect read_file("out/preview.txt") == rice_preview and read_file("out/print.txt") == rice_print
  })
}

test "a refused shipment writes nothing" with scenarios {
  with_tool(() => {
    write_file("bad", tea.replace("Cups", "CUP-1234"))
    expect run_command("fill form bad -o out") == CommandResult {
      exit_code: 1,
      stderr: `formfill: item 2, goods: "CUP-1234" can't be split, and needs 8 columns, `
        + "but its box on page 2 has 7\n",
    }

    expect read_file("out/preview.txt") is none and read_file("out/print.txt") is none
  })
}

test "a refused shipment leaves an earlier preview and print as they were" with scenarios {
  with_tool(() => {
    write_file("bad", tea.replace("Cups", "CUP-1234"))
    expect run_command("fill form rice -o out").exit_code == 0
    expect run_command("fill form bad -o out").exit_code == 1
    expect read_file("out/preview.txt") == rice_preview and read_file("out/print.txt") == rice_print
  })
}

test "an input is never overwritten" with scenarios {
  with_tool(() => {
    write_file("print.txt", tea)
    expect run_command("fill form print.txt -o .").exit_code == 3
    expect run_command("fill form tea -o tea").exit_code == 3
    expect read_file("print.txt") == tea and read_file("tea") == tea
  })
}

test "two runs into one folder act as if one ran after the other" with scenarios {
  with_tool(() => check_concurrent("fill form tea -o out", "fill form rice -o out"))
}

test "whatever fails, a print never sits beside another shipment's preview" with scenarios {
  with_tool(() => {
    expect run_command("fill form tea -o out").exit_code == 0
    result = simulate(() => run_command("fill form rice -o out"))

    if result.exit_code == 0 { expect read_file("out/print.txt") == rice_print }
    print = read_file("out/print.txt") else return
    preview = read_file("out/preview.txt")
    expect (print == tea_print and preview == tea_preview)
      or (print == rice_print and preview == rice_preview)
  })
}
