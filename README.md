# formfill

Flows a shipment into the boxes of a preprinted form. It adds continuation sheets, carried totals
and references for whatever overflows.

    stet build -o tmp/formfill
    tmp/formfill measure examples/declaration.form
    tmp/formfill fill examples/declaration.form examples/shipment.json --out tmp/pages

`measure` lists each box's position and size. `fill` writes two files, with a form feed between
pages: `preview.txt` shows [the finished pages](examples/preview.txt), and `print.txt` has only the
characters to print on the blank forms, in a fixed-pitch font.

It exits with 1 if the form, the shipment or a shift is refused, with 2 for a wrong command or a
file that can't be read, and with 3 if the output can't be written.

## Shifting the print

If a printer starts at the wrong place on the paper, move the print the other way. This suits one
that prints two columns too far left, and a row too high:

    tmp/formfill fill examples/declaration.form examples/shipment.json --out tmp/pages \
      --right 2 --down 1

- `--left N`, `--right N`, `--up N` and `--down N` move every page of print.txt by N columns or
  rows, counted as `measure` counts them. preview.txt still shows the paper as it should come out.
- `--down` makes each page N rows longer, and `--up` N rows shorter.
- N is a whole number from 0 to 99. Anything else is a wrong command, and so is `--left` with
  `--right`, or `--up` with `--down`, even if one is 0.
- A shift that would move a character off the top or the left of any page is refused, and nothing is
  written. The message gives that character's page, row and column in the preview.

## Drawing a form

A form is one UTF-8 file, with its fields and then its two pages.

    # Comments can go among the fields.
    @code ref
    @text sender optional
    @text goods
    @number kg 1

    @first
    No. [ref      ]  From [sender        ]
    Page [page]           [              ]
    @items
    |  |[goods                ]|[kg     ]|
    @^^ item
    |  |                       |         |
    @end
                Carried forward [kg.cf  ]

    @continuation
    No. [ref      ]     Brought [kg.bf  ]
    @items
    |  |[goods                ]|[kg     ]|
    @^^ item
    |  |                       |         |
    |  |                       |         |
    @end
                Carried forward [kg.cf  ]

- `@text` is wrapped. A `@code` is printed whole on one line. A `@number` is set to the right, with
  that many decimal places. A field needs a value unless it's `optional`.
- A box runs from `[` to `]`, both included. Empty brackets right below it make it taller.
- Mark a box that's too narrow for its name with carets, on a line below it that starts with `@`.
  Lines that start with `@` aren't on the paper.
- The item area is the rows between `@items` and `@end`. Unless it has [blocks](#blocks), it's a
  table: the boxes on its first row are columns that reach its last. Both pages need the same
  columns, in any order and of any width.
- These boxes are filled for you: `page`, `pages`, `items` (how many), the column `item` (its
  number), and for a column of numbers such as `kg`, `kg.bf` (brought forward), `kg.cf` (carried
  forward) and `kg.total` (the whole shipment).

## A shipment

    {"ref": "EX 0041", "sender": "Acme Ltd\nLeeds", "items": [{"goods": "Green tea", "kg": 12.5}]}

A code goes in quotes, and a list of codes is printed one to a line.

In text, a word with a digit or two capitals in a row is guessed to be a code, and is never cut. The
guess misses a code that has a space (`UN 1263`), has a Chinese, Japanese or Korean character
(`京A12345`), or has neither a digit nor two capitals in a row (`abc-Def`). To keep those whole, name
them. Any text can be given like this, in an item or outside:

    {"goods": {"text": "Paint, UN 1263, in drums", "codes": ["UN 1263"]}, "kg": 12.5}

No line or page then breaks inside any occurrence of a named code, or in a word that holds one.
Matching is exact, capitals included, once extra spaces have been dropped from both. The list may be
empty. A code that's blank, has a line break or isn't in the text is refused, and so is an object
with anything but both `text` and `codes`.

An item that doesn't fit in what's left of a page moves whole to the next. One that's taller than a
continuation sheet is split, with `(continued on page 3)` and `(item 2, from page 2)`. A box outside
the item area that overflows ends with `(see note 1, page 3)`, and that note, after the last item,
has the whole value.

An item or a note with a code or a figure that's too wide for the first page starts at the top of
page 2, if the columns there are wide enough for all of it. Otherwise a code or a figure that's too
wide for its box is refused, and so is a figure that would have to be rounded.

## Blocks

Some forms give each item a ruled block, with captions between its boxes. In the item area, `@block`
starts one, which runs to the next `@block` or to `@end`. This form has one block and then three:

    @text goods
    @code tariff
    @number kg 0

    @first
    @items
    @block
    |Goods                 |No [item]|
    |[goods               ]|[tariff ]|
    |[                    ]|kg [kg  ]|
    @end
              Carried forward [kg.cf]

    @continuation
              Brought forward [kg.bf]
    @items
    @block
    |Goods                 |No [item]|
    |[goods               ]|[tariff ]|
    |[                    ]|kg [kg  ]|
    @block
    |Goods                 |No [item]|
    |[goods               ]|[tariff ]|
    |[                    ]|kg [kg  ]|
    @block
    |Goods                 |No [item]|
    |[goods               ]|[tariff ]|
    |[                    ]|kg [kg  ]|
    @end
              Carried forward [kg.cf]

[examples/blocks.form](examples/blocks.form) is a fuller one, and
[these are its pages](examples/blocks-preview.txt) for the example shipment.

- Both pages need `@block` right after `@items`.
- Every block has the same names, once each: `item`, a description, and any other fields. Its boxes
  may be on any of its rows, but can't cross its edge.
- On one page, a name's boxes all have the same size, wherever they are. The two pages may differ.
- The *description* is the largest text box by area in the continuation page's first block, or else
  the largest code box. A tie goes to the highest, and then the leftmost. That page's descriptions
  need at least three lines in all.

`measure` lists each block's boxes after the page's others, as in `goods (block 2)`.

Each item starts a fresh block. Text or a list of codes that outgrows its box runs on in the next
block, with no reference, so an item takes as many blocks as its longest value needs. Its number is
in each of them, and its figures are in the first alone. Both go on their box's top line.

An item that doesn't fit the page's free blocks moves whole to the next page. If it wouldn't fit an
empty continuation sheet either, it's split. It then starts in the next free block, or on the next
page if fewer than two lines of description are free. Its references take the page's last line of
description, and the next page's first. Notes follow the items in the descriptions, with no number.
Wrapping, named codes, totals and what's too wide are as in a table, and unused blocks stay blank.

## What's checked

The proofs run from a form and a shipment that have been read to the ink on each sheet, cell by
cell. They hold for every input on which the program finishes without crashing, and for tables and
blocks alike. With blocks, a column means one name's boxes, from the first block to the last.

| Rule | Proved | Only tested |
|-|-|-|
| Nothing prints outside its box | A form's boxes lie on blank paper, and don't overlap. All of a sheet's ink is in those boxes, and nothing is printed over. | That the boxes are where the clerk drew them, that each page uses the right drawing, and how many columns a character takes. |
| Codes stay whole | A code field is never wrapped. No line or page break falls inside any occurrence of a named code, in a box, an item or a note. Nor does one fall inside a word that has a digit or two capitals in a row, unless it's beside a Chinese, Japanese or Korean character. A line is printed whole, or refused. | Taking the values and the named codes out of the JSON, and tidying their spaces. That the rest of a word which holds a named code isn't cut. |
| The first page's width doesn't get an item refused | When the pages are broken, an item or a note puts no line on the first page that's too wide for it, if all of its lines would fit a continuation sheet's columns. | That it then starts page 2 and prints there, that it's moved for a reference that's too wide, and that nothing else is moved. |
| Figures are exact | A figure is read and printed with exactly its value. Reading only refuses one that isn't a plain number or would have to be rounded. | Taking it out of the JSON. |
| An item is kept together | It isn't split if each of its values, wrapped to its column, fits a continuation sheet. Items are placed in order. | That a line takes as many whole words as fit, and so how tall an item is. That an item stays on the first page if it fits there. |
| Totals carry exactly | `.bf` shows the sum of the figures that are printed on earlier pages, `.cf` adds its own page's, and `.total` is the sum of all the items. | Page numbers, and the counts. |
| A block has one item | No block, or row of a table, holds parts of two items or notes. Each item's figures are printed exactly once, on the top line of their boxes in its first block. On a form with blocks, each one that it takes has its number. | That no block is skipped, that a note has no number, and which box is the description. That a badly drawn form is refused with the right line and box. |
| Nothing is lost | An item's values are printed in their columns once and in order, across any page breaks, apart from spaces and newlines. Any other value that the form has a box for gets one on a printed page. Each such box has all of the value, or its start and a reference to a note that has it all. | That a value with no box is refused, and that one which fits gets no note. Tidying a text's spaces before it's wrapped. The references between a split item's pages, and the wording of every reference. |
| The print matches the preview | Laying a row of ink over a preprinted row changes just the inked cells. | Writing a sheet out as a preview and a print, and gathering and saving the pages. |
| A shift moves every page alike | Every page is given the same shift. It moves each cell of ink by just that much, loses none, and adds or removes that many rows, or all those of a blank page with fewer. A shift of 0 changes no ink. A shift fails exactly when ink would cross the top or the left edge. | Reading the options, writing the moved ink out, and the place that a refusal names. That the preview doesn't change. |

Once it has been read, a shipment is only refused for a shift off the page, for a line that's wider
than its box, or for continuation sheets with under three lines of description, which in a table are
its rows. That's proved too, but the line may be one that the program adds, such as a reference.
It's only tested that good forms and shipments are read, that ordinary words and notes' headings are
wrapped to fit, and that a refusal names the value at fault. That a box which overflows was given a
note is checked at run time.

The tests fill generated forms and read the pages back. Those vary the order and width of the
columns and the size of the boxes, and have cut words, wide characters, named codes, lists of codes,
decimal figures, several notes and every wording of a reference. With blocks, every box is compared
with a slow model that fills a line at a time. Shifted pages are compared with one that moves their
text a step at a time. Saving is tested with disk faults, kills and two runs at once.
