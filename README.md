# formfill

formfill is a command that prints customs paperwork onto preprinted forms, whose boxes can't move.
A clerk draws the form once, as text, and gives it each shipment as JSON. It wraps the values into
their boxes, adds continuation sheets as they're needed, carries the totals from page to page, and
says where to find whatever overflows.

## Filling a form

Run these commands in the project's folder. They build the program, and fill
[an example form](examples/declaration.form) with [an example shipment](examples/shipment.json).

    stet build -o tmp/formfill
    tmp/formfill fill examples/declaration.form examples/shipment.json --out tmp/pages

The second prints `Filled the first page and 2 continuation sheets.` It writes two files in
tmp/pages, each with a form feed between its pages.

- `preview.txt` shows [the finished pages](examples/preview.txt), for the clerk to check.
- `print.txt` has only the characters that are added to the blank forms. Send it to the printer, in
  a fixed-pitch font.

A file that's replaced keeps its permissions, and is no more readable meanwhile. If either file is
a symbolic link, `fill` names the link, changes nothing and exits with 3. The folder itself may be
a link.

The program exits with 1 if the form, the shipment or a shift is refused, with 2 for a wrong command
or a file that can't be read, and with 3 if the output can't be written.

## Drawing a form

A form is one UTF-8 file. It declares its fields, and then draws its first page and its
continuation page.

    # Comments can go among the fields.
    @code ref
    @text sender optional
    @text goods
    @number kg 1

    @first
    No. [ref      ]  From [sender        ]
    Page [page]           [              ]
    @items
    |  |[goods                ]|[kg     ]|
    @^^ item
    |  |                       |         |
    @end
                Carried forward [kg.cf  ]

    @continuation
    No. [ref      ]     Brought [kg.bf  ]
    @items
    |  |[goods                ]|[kg     ]|
    @^^ item
    |  |                       |         |
    |  |                       |         |
    @end
                Carried forward [kg.cf  ]

- `@text` is wrapped. A `@code` is printed whole on one line. A `@number` is set to the right, with
  that many decimal places. A field needs a value unless it's `optional`, but one that has no box is
  never asked for.
- A line that starts with `#` is only a comment among the fields. In a drawing, it's a row of the
  paper.
- A box runs from `[` to `]`, both included. Empty brackets right below it make it taller.
- Mark a box that's too narrow for its name with carets, on a line below it that starts with `@`.
  Such a line isn't on the paper. Its `@` takes column 1, so carets can't mark that column.
- The item area is the rows between `@items` and `@end`. Unless it has [blocks](#blocks), it's a
  table: the boxes on its first row are columns that reach its last. Both pages need the same
  columns, in any order and of any width.
- These boxes are filled for you: `page`, `pages`, `items` (how many), the column `item` (its
  number), and for a column of numbers such as `kg`, `kg.bf` (brought forward), `kg.cf` (carried
  forward) and `kg.total` (the whole shipment).

To compare a drawing with the paper, have `measure` list each box's position and size:

    tmp/formfill measure examples/declaration.form

## Writing a shipment

A shipment is a JSON object, with a value for each field outside the item area, and a list of items.
This one is for the form above:

    {"ref": "EX 0041", "sender": "Acme Ltd\nLeeds", "items": [{"goods": "Green tea", "kg": 12.5}]}

It takes one page, whose preview is this:

    No. EX 0041      From Acme Ltd
    Page      1           Leeds
    | 1|Green tea              |     12.5|
    |  |                       |         |
                Carried forward      12.5

A code goes in quotes, and a list of codes is printed one to a line.

### Codes in text

In text, a word with a digit or two capitals in a row is guessed to be a code, and is never cut. A
combining accent doesn't part two capitals. The guess misses a code that has a space (`UN 1263`),
has a Chinese, Japanese or Korean character (`京A12345`), or has neither a digit nor two capitals in
a row (`abc-Def`). To keep those whole, name them. Any text can be given like this, in an item or
outside:

    {"goods": {"text": "Paint, UN 1263, in drums", "codes": ["UN 1263"]}, "kg": 12.5}

No line or page then breaks inside any occurrence of a named code, or in a word that holds one.
Once extra spaces have been dropped from both, a code only matches just as it's typed, capitals and
accents included. The list may be empty. A code that's blank, has a line break or isn't in the text
is refused, and so is an object with anything but both `text` and `codes`.

Half-width katakana end a word as full-width ones do, and stay with their voicing marks. `ー`, `ｰ`
and `々` end one too, right after a Japanese letter, voiced or not. Elsewhere they stay in their word,
as in the code `1LE1003ー1AA42`. Brackets and other punctuation, apart from `、。，：；`, don't end a
word. So `（M8x40）（DIN933）` counts as one code, and needs a space if it's too wide for its box.

## When something doesn't fit

An item that doesn't fit in what's left of a page moves whole to the next. One that's taller than a
continuation sheet is split, with `(continued on page 3)` and `(item 2, from page 2)`. A box outside
the item area that overflows ends with `(see note 1, page 3)`, and that note, after the last item,
has the whole value. Each line of a note's heading is wrapped to the box that it's printed in.

An item or a note with a code or a figure that's too wide for the first page starts at the top of
page 2, if the columns there are wide enough for all of it. Otherwise a code or a figure that's too
wide for its box is refused, and so is a figure that would have to be rounded.

## Blocks

Some forms give each item a ruled block, with captions between its boxes. In the item area, `@block`
starts one, which runs to the next `@block` or to `@end`. This form has one block and then three:

    @text goods
    @code tariff
    @number kg 0

    @first
    @items
    @block
    |Goods                 |No [item]|
    |[goods               ]|[tariff ]|
    |[                    ]|kg [kg  ]|
    @end
              Carried forward [kg.cf]

    @continuation
              Brought forward [kg.bf]
    @items
    @block
    |Goods                 |No [item]|
    |[goods               ]|[tariff ]|
    |[                    ]|kg [kg  ]|
    @block
    |Goods                 |No [item]|
    |[goods               ]|[tariff ]|
    |[                    ]|kg [kg  ]|
    @block
    |Goods                 |No [item]|
    |[goods               ]|[tariff ]|
    |[                    ]|kg [kg  ]|
    @end
              Carried forward [kg.cf]

[examples/blocks.form](examples/blocks.form) is a fuller one, and
[these are its pages](examples/blocks-preview.txt) for the example shipment.

- Both pages need `@block` right after `@items`.
- Every block has the same names, once each: `item`, a description, and any other fields. Its boxes
  may be on any of its rows, but can't cross its edge.
- On one page, a name's boxes all have the same size, wherever they are. The two pages may differ.
- The *description* is the largest text box by area in the continuation page's first block, or else
  the largest code box. A tie goes to the highest, and then the leftmost. That page's descriptions
  need at least three lines in all.

`measure` lists each block's boxes after the page's others, as in `goods (block 2)`.

Each item starts a fresh block. Text or a list of codes that outgrows its box runs on in the next
block, with no reference, so an item takes as many blocks as its longest value needs. Its number is
in each of them, and its figures are in the first alone. Both go on their box's top line.

An item that doesn't fit the page's free blocks moves whole to the next page. If it wouldn't fit an
empty continuation sheet either, it's split. It then starts in the next free block, or on the next
page if fewer than two lines of description are free. Its references take the page's last line of
description, and the next page's first. Notes follow the items in the descriptions, with no number.
Wrapping, named codes, totals and what's too wide are as in a table, and unused blocks stay blank.

## Shifting the print

If a printer starts at the wrong place on the paper, move the print the other way. This suits one
that prints two columns too far left, and a row too high:

    tmp/formfill fill examples/declaration.form examples/shipment.json --out tmp/pages \
      --right 2 --down 1

- `--left N`, `--right N`, `--up N` and `--down N` move every page of print.txt by N columns or
  rows, counted as `measure` counts them. preview.txt still shows the paper as it should come out.
- `--down` makes each page N rows longer, and `--up` N rows shorter.
- N is a whole number from 0 to 99. Anything else is a wrong command, and so is `--left` with
  `--right`, or `--up` with `--down`, even if one is 0.
- A shift that would move a character off the top or the left of any page is refused, and nothing is
  written. The message gives that character's page, row and column in the preview.

## What's proved, and what's only tested

A rule that's proved holds for every form and shipment, in tables and blocks alike, on every run
that finishes without crashing. One that's only tested has been tried on examples and on generated
inputs. `stet prove --thorough` checks the proofs, and `stet test --thorough --scripts` runs the
tests.

The proofs start once the form and the shipment have been read, and end with the characters placed
on each sheet, before it's written out. So these steps are only tested, for every rule below:

- The program reads the options, finds the boxes where the clerk drew them, takes values and named
  codes out of the JSON, and tidies their spaces.
- It counts how many columns a character takes.
- It gives each page the right drawing, and writes all the sheets to preview.txt and print.txt.

### Nothing prints outside its box

It's proved that boxes lie on blank paper, and don't overlap. Before any shift, every printed
character is in a box, and none is printed over another.

It's only tested that a box's spare lines stay blank.

### Codes stay whole

It's proved that a code field is never wrapped, and that a line is either printed whole or refused.
No line or page breaks inside a named code, or inside a word that has a digit or two capitals in a
row. The capitals may have combining accents. A Chinese, Japanese or Korean character may end a
word, but `ー`, `ｰ` and `々` only do after a Japanese letter.

It's only tested that the rest of a word which holds a named code isn't cut, that ordinary words and
notes' headings are wrapped to fit, and that a word is only cut if it's wider than its box.

### Nothing is lost

It's proved that all of an item's values are printed in their boxes, in order, across any page
breaks. Only spaces and line breaks may change. A value outside the item area has a box on a printed
page. That box holds all of it, or ends with a reference to a note that does. That a value which
overflows its box was given a note is checked on every run.

It's only tested that a value with no box is refused, that one which fits gets no note, and that no
line of text is printed twice. The references between a split item's pages are only tested too, and
so is the wording of every reference.

### An item is kept together

It's proved that items are placed in order, and that one isn't split if each of its values, once
wrapped, fits a continuation sheet.

It's only tested that a line takes as many whole words as fit, which decides how tall an item is,
and that an item stays on the first page if it fits there.

### A narrow first page doesn't get an item refused

It's proved that if a continuation sheet is wide enough for an item or a note, none of its lines is
put in a first-page box that's too narrow.

It's only tested that it then starts page 2 and prints there, that it's also moved for a reference
that's too wide, and that nothing else is moved.

### A block has one item

It's proved that no block, or row of a table, holds parts of two items or notes. An item's figures
are printed exactly once, at the top of their boxes in its first block or row. On a form with
blocks, its number is in every block that it takes.

It's only tested that no block is skipped, that a note has no number, and that the right box is
chosen as the description.

### Figures and totals are exact

It's proved that a figure is printed with exactly the value that was written. Reading one only fails
if it isn't a plain number, or would have to be rounded. A `.bf` box shows the sum of the figures
that are printed on earlier pages, `.cf` adds its own page's, and `.total` is the sum of all the
items.

Page numbers, and the counts of pages and items, are only tested.

### The print matches the preview

It's proved that laying a row of the print over the form's row changes just the places that are
printed on.

It's only tested that the two files then match.

### A shift moves every page alike

It's proved that every character of every page moves by the same amount, and that none is lost.
`--down` adds that many rows, and `--up` removes that many, or all of a shorter blank page. A shift
of 0 changes nothing. A shift is refused exactly when a character would cross the top or the left
edge.

It's only tested that the preview doesn't change.

### A shipment isn't refused without a reason

It's proved that a shipment which has been read is only refused for one of these reasons:

- A shift would move a character off the page.
- A line is wider than its box. It may be a line that the program adds, such as a reference.
- A continuation sheet has fewer than three lines of description, or three rows in a table.

It's only tested that good forms and shipments are accepted, and that a refusal names the right
value or place.

### How the rest is tested

The tests fill generated forms and read the pages back. Those vary the order and width of the
columns and the size of the boxes, and have cut words, wide characters, named codes, lists of codes,
decimal figures, several notes and every wording of a reference. With blocks, every box is compared
with a slow model that fills a line at a time. Shifted pages are compared with one that moves their
text a step at a time, and notes with items of the same words.

Saving is only tested, with disk faults, kills, two runs at once, symbolic links and private files.
