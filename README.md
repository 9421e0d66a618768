# formfill

Flows a shipment into the boxes of a preprinted form. It adds continuation sheets, carried totals
and references for whatever overflows.

    stet build -o tmp/formfill
    tmp/formfill measure examples/declaration.form
    tmp/formfill fill examples/declaration.form examples/shipment.json --out tmp/pages

`measure` lists each box's position and size. `fill` writes two files, with a form feed between
pages: `preview.txt` shows [the finished pages](examples/preview.txt), and `print.txt` has only the
characters to print on the blank forms, in a fixed-pitch font.

It exits with 1 if the form or the shipment is refused, with 2 for a wrong command or a file that
can't be read, and with 3 if the output can't be written.

## Drawing a form

A form is one UTF-8 file, with its fields and then its two pages.

    # Comments can go among the fields.
    @code ref
    @text sender optional
    @text goods
    @number kg 1

    @first
    No. [ref      ]  From [sender        ]
    Page [page]           [              ]
    @items
    |  |[goods                ]|[kg     ]|
    @^^ item
    |  |                       |         |
    @end
                Carried forward [kg.cf  ]

    @continuation
    No. [ref      ]     Brought [kg.bf  ]
    @items
    |  |[goods                ]|[kg     ]|
    @^^ item
    |  |                       |         |
    |  |                       |         |
    @end
                Carried forward [kg.cf  ]

- `@text` is wrapped. A `@code` is printed whole on one line. A `@number` is set to the right, with
  that many decimal places. A field needs a value unless it's `optional`.
- A box runs from `[` to `]`, both included. Empty brackets right below it make it taller.
- Mark a box that's too narrow for its name with carets, on a line below it that starts with `@`.
  Lines that start with `@` aren't on the paper.
- The item area is the rows between `@items` and `@end`. The boxes on its first row are columns that
  reach its last. Both pages need the same columns, in any order and of any width.
- These boxes are filled for you: `page`, `pages`, `items` (how many), the column `item` (its
  number), and for a column of numbers such as `kg`, `kg.bf` (brought forward), `kg.cf` (carried
  forward) and `kg.total` (the whole shipment).

## A shipment

    {"ref": "EX 0041", "sender": "Acme Ltd\nLeeds", "items": [{"goods": "Green tea", "kg": 12.5}]}

A code goes in quotes, and a list of codes is printed one to a line.

An item that doesn't fit in what's left of a page moves whole to the next. One that's taller than a
continuation sheet is split, with `(continued on page 3)` and `(item 2, from page 2)`. A box outside
the item area that overflows ends with `(see note 1, page 3)`, and that note, after the last item,
has the whole value. A code or a figure that's too wide for its box is refused, and so is a figure
that would have to be rounded.

## What's checked

Proved, for every input:
- Writing a line in a box changes nothing outside it, and items and their references stay within
  the item area. Finding the boxes in the drawing is only tested.
- A code field is never wrapped, and a line is put in its box whole or not at all. Reading the codes
  from the shipment, and keeping whole those inside a description, are only tested.
- Items are placed in order without overlapping, and one that's measured to fit a continuation
  sheet is kept together. Where its lines break, and so how tall it is, is only tested.
- Each carried total is the exact sum of the items counted so far, and the next page opens with it.
  Counting each page's items, and reading and printing the figures, are only tested.
- Breaking a text into lines loses nothing but spaces and newlines. Resuming it on the next page is
  only tested.

Notes, references, and that the print matches the preview are tested, partly by filling generated
forms and reading the pages back. Saving is tested with disk faults, kills and two runs at once.
