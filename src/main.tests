// Runs the commands through the real main, on a simulated machine. output.tests and
// shift_options.tests use the same machine.
import server/scenarios { CommandResult, read_file, run_command, write_file }
import ./samples { weighed_form }

const small_form = """
  @code ref
  @text goods
  @first
  No. [ref]
  @items
  |[goods ]|
  @end
  @continuation
  @items
  :[goods]:
  :       :
  @end
  """

pub const tea = `{"ref": "T1", "items": [{"goods": "Tea"}, {"goods": "Cups"}]}`
const rice = `{"ref": "R2", "items": [{"goods": "Rice"}]}`
pub const tea_preview = "No. T1\n|Tea     |\n\u{c}:Cups   :\n:       :\n"
pub const tea_print = "    T1\n Tea\n\u{c} Cups\n\n"
pub const rice_preview = "No. R2\n|Rice    |\n"
pub const rice_print = "    R2\n Rice\n"

// Runs the scene in a folder that has the files `form`, `tea` and `rice`.
pub fn with_tool(scene: fn()) {
  scenarios.run(
    main,
    autostart: false,
    files: [("form", small_form), ("tea", tea), ("rice", rice)],
    scene,
  )
}

test "measure lists each box" with scenarios {
  with_tool(() => {
    expect run_command("measure form") == CommandResult {
      stdout: """
        PAGE          BOX                ROW  COLUMN  WIDTH  HEIGHT
        first         ref                  1       5      5       1
        first         goods (each item)    2       2      8       1
        continuation  goods (each item)    1       2      7       2

        """,
    }
  })
}

test "a form that's wrong or missing is reported" with scenarios {
  with_tool(() => {
    write_file("bad", small_form.replace("[ref]", "[ref"))
    expect run_command("measure bad") == CommandResult {
      exit_code: 1,
      stderr: "formfill: form, line 4: the [ in column 5 has no ]\n",
    }

    expect run_command("measure lost")
      == CommandResult { exit_code: 2, stderr: "formfill: lost: no such file or folder\n" }
  })
}

test "fill writes a preview and a print, and replaces earlier ones" with scenarios {
  with_tool(() => {
    expect run_command("fill form tea --out out")
      == CommandResult { stdout: "Filled the first page and 1 continuation sheet.\n" }
    expect read_file("out/preview.txt") == tea_preview and read_file("out/print.txt") == tea_print

    expect run_command("fill form rice -o out").exit_code == 0
    expect read_file("out/preview.txt") == rice_preview and read_file("out/print.txt") == rice_print
  })
}

test "a refused shipment writes nothing" with scenarios {
  with_tool(() => {
    write_file("bad", tea.replace("Cups", "CUP-1234"))
    expect run_command("fill form bad -o out") == CommandResult {
      exit_code: 1,
      stderr: `formfill: item 2, goods: "CUP-1234" can't be split, and needs 8 columns, `
        + "but its box on page 2 has 7\n",
    }

    expect read_file("out/preview.txt") is none and read_file("out/print.txt") is none
  })
}

test "a figure that would have to be rounded is refused, and nothing is written" with scenarios {
  with_tool(() => {
    write_file("form", weighed_form)
    write_file("bad", `{"items": [{"goods": "Tea", "kg": 1.2345}]}`)
    expect run_command("fill form bad --out out") == CommandResult {
      exit_code: 1,
      stderr: `formfill: item 1, kg: "1.2345" isn't a plain number with at most 3 decimal places`
        + "\n",
    }

    expect not io.exists("out")
  })
}

test "a refused shipment leaves an earlier preview and print as they were" with scenarios {
  with_tool(() => {
    write_file("bad", tea.replace("Cups", "CUP-1234"))
    expect run_command("fill form rice -o out").exit_code == 0
    expect run_command("fill form bad -o out").exit_code == 1
    expect read_file("out/preview.txt") == rice_preview and read_file("out/print.txt") == rice_print
  })
}
