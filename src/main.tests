// These tests run the real main on a simulated machine.
import server/scenarios { CommandResult, run_command, write_file }

const small_form = """
  @code ref
  @text goods
  @first
  No. [ref]
  @items
  |[goods ]|
  @end
  @continuation
  @items
  :[goods]:
  :       :
  @end
  """

fn with_tool(scene: fn()) {
  scenarios.run(main, autostart: false, files: [("form", small_form)], scene)
}

test "measure lists each box" with scenarios {
  with_tool(() => {
    expect run_command("measure form") == CommandResult {
      stdout: """
        PAGE          BOX                ROW  COLUMN  WIDTH  HEIGHT
        first         ref                  1       5      5       1
        first         goods (each item)    2       2      8       1
        continuation  goods (each item)    1       2      7       2

        """,
    }
  })
}

test "a form that's wrong or missing is reported" with scenarios {
  with_tool(() => {
    write_file("bad", small_form.replace("[ref]", "[ref"))
    expect run_command("measure bad") == CommandResult {
      exit_code: 1,
      stderr: "formfill: form, line 4: the [ in column 5 has no ]\n",
    }

    expect run_command("measure lost")
      == CommandResult { exit_code: 2, stderr: "formfill: lost: no such file or folder\n" }
  })
}
