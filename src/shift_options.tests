// Gives --left, --right, --up and --down to the real main.
import io
import server/scenarios { CommandResult, read_file, run_command, write_file }
import ./main { rice_preview, rice_print, with_tool }
import ./samples { bare_form }

const indented_form = """
  @code ref
  @text goods
  @number kg 0
  @first
      DECLARATION
      -----------
      No. [ref  ]
  @items
      |[goods   ]|[kg]|
  @end
      +----------+----+
      Signed
  @continuation
      CONTINUATION
      +----------+----+
  @items
      |[goods   ]|[kg]|
      |          |    |
      |          |    |
  @end
      +----------+----+
  """

const two_teas =
  `{"ref": "EX 41", "items": [{"goods": "Tea", "kg": 5}, {"goods": "绿茶", "kg": 7}]}`

// Returns each page of the print. It also checks that the options change nothing else.
fn shifted(options: Str, form: Str = indented_form, shipment: Str = two_teas) -> List<Text> {
  write_file("form", form)
  write_file("shipment", shipment)
  filled = CommandResult { stdout: "Filled the first page and 1 continuation sheet.\n" }
  expect run_command("fill form shipment -o plain") == filled
  expect run_command("fill form shipment -o out {options}") == filled
  expect read_file("out/preview.txt") == read_file("plain/preview.txt")
  print = read_file("out/print.txt") else panic("there's no print")
  print.split('\u{c}').map(page => "{page}")
}

test "the print can move right and down" with scenarios {
  with_tool(() => {
    expect shifted("--right 2 --down 1") == [
      "\n\n\n          EX 41\n       Tea           5\n\n\n",
      "\n\n\n       绿茶          7\n\n\n\n",
    ]
  })
}

test "the print can move left and up" with scenarios {
  with_tool(() => {
    expect shifted("--left 2 --up 1")
      == ["\n      EX 41\n   Tea           5\n\n\n", "\n   绿茶          7\n\n\n\n"]
  })
}

test "a shift of 0 is the same as none" with scenarios {
  options = each("", "--left 0 --down 0", "--right 0 --up 0")
  with_tool(() => {
    expect shifted(options)
      == ["\n\n        EX 41\n     Tea           5\n\n\n", "\n\n     绿茶          7\n\n\n\n"]
  })
}

test "the last use of an option counts" with scenarios {
  with_tool(() => {
    expect shifted("--right 5 --right 2") == shifted("--right 2")
  })
}

test "blocks can move 99 columns, which is past the edge of their drawing" with scenarios {
  block = "@block\n|Goods     |[item]|\n|[goods   ]|[kg  ]|\n|[        ]|      |\n"
  form = "@text goods\n@number kg 0\n@first\n@items\n{block}@end\n"
    + "@continuation\n@items\n{block}{block}@end\n"
  shipment = `{"items": [{"goods": "Tea", "kg": 5}, {"goods": "Rice", "kg": 7}]}`
  margin = " ".repeat(100)
  with_tool(() => {
    expect shifted("--right 99", form, shipment) == [
      "{margin}                1\n{margin}Tea             5\n\n",
      "{margin}                2\n{margin}Rice            7\n\n\n\n\n",
    ]
  })
}

test "a wrong shift is a wrong command, and writes nothing" with scenarios {
  var wrong: List<Text> = ["--left 0 --right 1", "--right 0 --left 0", "--up 1 --down 0"]
  for option in ["--left", "--right", "--up", "--down"] {
    for value in ["100", "1.5", "-1", "two", ""] { wrong.push("{option} {value}") }
    wrong.push("{option} 100 {option} 0")
  }

  with_tool(() => {
    for options in wrong {
      result = run_command("fill form tea -o out {options}")
      expect result.exit_code == 2 and result.stdout == ""
    }

    expect read_file("out/preview.txt") is none and read_file("out/print.txt") is none
  })
}

test "only fill takes a shift, and its help says so" with scenarios {
  with_tool(() => {
    for option in ["--left", "--right", "--up", "--down"] {
      result = run_command("measure form {option} 1")
      expect result.exit_code == 2 and result.stdout == ""
      expect run_command("fill --help").stdout.contains("{option} N")
    }
  })
}

test "a shift off the page is refused, and leaves the earlier files as they were" with scenarios {
  with_tool(() => {
    expect run_command("fill form rice -o out").exit_code == 0
    expect run_command("fill form tea -o out --left 2") == CommandResult {
      exit_code: 1,
      stderr: "formfill: page 1, row 2, column 2: "
        + "--left 2 would move what's printed here off the page\n",
    }

    expect read_file("out/preview.txt") == rice_preview and read_file("out/print.txt") == rice_print
  })
}

test "a repeated shift whose last use is off the page is refused, and writes nothing"
    with scenarios {
  with_tool(() => {
    write_file("form", bare_form.replace("@first", "@first\nTitle").replace("[goods", "  [goods"))
    write_file("shipment", `{"items": [{"goods": "Tea"}]}`)
    expect run_command("fill form shipment --out out --left 1 --left 3") == CommandResult {
      exit_code: 1,
      stderr: "formfill: page 1, row 2, column 3: "
        + "--left 3 would move what's printed here off the page\n",
    }

    expect not io.exists("out")
  })
}
