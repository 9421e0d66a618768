# Reviews

The four bugs below have since been fixed, and so has point 11.

## 2027-01-08, at 2d2a9e9

Two bugs, both in what counts as a word or a code. I found none in totals, page breaks, shifts or
saving.

### What I tried
- 3,000 random tables and block forms, with notes, named codes, Chinese and shifts, against a
  separate model written after reading the code. Both files matched in the 2,001 that printed, and
  the model refused the other 999 too. It had none of the characters in the bugs below.
- Odd values of N, and repeated and opposed options. Odd figures, repeated JSON names, byte-order
  marks, CR LF, and files that were cut short, doubled or swapped.
- Japanese, Korean, Thai, Hindi, Hebrew, emoji, accents, and unusual spaces and line breaks.
- Pipes and links, an output that is an input, and 20 runs at once into one folder.
- 200,000 items with the largest shift, which took 4 s.

### Bugs
Each input is this shipment on examples/declaration.form, whose description is 28 columns wide, with
the given text in place of TEXT.

    {"reference": "R1", "consignor": "A", "consignee": "B", "items":
      [{"description": "TEXT", "tariff": "1", "origin": "JP", "kg": 1, "eur": 1}]}

**1. Some Japanese characters don't end a word, so good shipments are refused, and words that fit
are cut.** NOTES.md says that a word ends at a Chinese, Japanese or Korean character, and is cut
only if it's wider than its box. That fails for half-width katakana, for `々`, and for `ー`, which
ends everyday words such as モーター (motor).

| TEXT | The right answer | What it did |
|-|-|-|
| `ｽﾃﾝﾚｽｺｳｾｲﾛｯｶｸﾎﾞﾙﾄM8ﾅｯﾄｵﾖﾋﾞﾜｯｼｬｰﾂｷ` | Two lines, with `M8` whole, as in full-width katakana. | Exit 1: all of it "can't be split, and needs 33 columns". |
| `モーター1LE1003-1AA42-2AB4-Z-B02+F01` | `モーター`, and then the code, which takes just 28 columns. It prints that way without the `ー`. | Exit 1: `ー1LE1003-…` "needs 30 columns". Naming the code doesn't help. |
| `モーターDrehstromasynchronmaschinen` | `モーター`, and then the word of 27 letters, whole. | Exit 0, with the lines `モータ`, `ーDrehstromasynchronmaschine` and `n`. |

**2. A guessed code is cut, with no warning, if its first capital has a combining accent.** This is
rare, since the code must be wider than its box, and have no digit or other pair of capitals.
- TEXT: `O\u0308L-Wechselfilter/Hydraulik-Nord`, with the JSON escape. It looks just like
  `ÖL-Wechselfilter/Hydraulik-Nord`.
- The right answer: exit 1, as it gives when `Ö` is one character. README.md says that a word with
  two capitals in a row is never cut, and so does rule 2 of NOTES.md.
- What it did: exit 0, with the lines `ÖL-Wechselfilter/Hydraulik-N` and `ord`.

### For the owner to decide
I saw each of these. They look deliberate, or no rule covers them, but they could hurt a user.
1. **A code with a space is split unless it's named,** with no warning. `Paint in steel drums, see
   UN 1263` ends one line with `UN`, and has `1263` on the next. `京A12345` can break after `京`.
   SPEC.md says that codes are never split. Is it enough that the clerk can name them?
2. **Ordinary text can be refused as a code that's too wide,** and can't be marked as prose. That
   happens to a long word in capitals, to `Lots A1234,A1235,A1236,A1237,A1238`, and to Thai with a
   digit in it, such as `สลักเกลียวสแตนเลสหัวหกเหลี่ยมขนาด8มิลลิเมตร`. The clerk has to add a space.
3. **`--up 1` is refused on both example forms,** which have boxes on their top row. So the ticket's
   printer that's a row too low can't be corrected for them.
4. **`--right` and `--down` never check the paper's size.** A shift of 99 exits with 0, though a
   printer may then wrap or drop the end of a code, or run a page onto a second sheet.
5. **A refused shipment leaves the last one's print.txt in place.** A clerk or a script that misses
   the refusal prints the wrong shipment.
6. **A total whose only box is on the continuation page isn't printed** for a one-page shipment, and
   nothing says so.
7. **Only the first item can have an empty first page.** With 6 rows there and 3 on a continuation
   sheet, an item of 5 lines is split if it follows one of 2. Likewise, a code that only fits the
   first page's column is refused if its item lands on page 2.
8. **Hebrew and Arabic are written in typed order.** A viewer may turn them round, so the preview
   can look right when the paper won't. I had no printer to try.
9. **A line that has only a no-break space isn't dropped as blank,** though a whole value like that
   is. The consignee `A\n\u00a0\nB\nC` overflows its three lines into a note, on an extra sheet.
10. **`fill --help` says that a shift "can be repeated",** but not that the last counts.
    `--right 1 --right 3` moves the print by 3, and not by 4.

## 2027-01-08, at 5441828

A second review of the same code, looking where the first didn't. Two more bugs, each of which needs
an unusual folder or form. The bugs and points above still stand.

### What I tried
- 20,000 damaged copies of the two example forms. None crashed. In the 5,379 that printed, every
  character was in a box that `measure` lists, and at the same place in the preview.
- 20,000 shipments of mixed scripts, marks and named codes, on pages of unequal widths. No text was
  lost or repeated, and every row had the right width by the C library's count.
- Rule 8 of NOTES.md, by giving those shipments to builds of 2e249f4, df9573c and d223cd7. Whatever
  an earlier version printed came out the same, in both files. These forms were all tables.
- Notes on narrow and short pages, slips in a drawing, and outputs that were links, private or locked.
- A million items (11 s), 500 notes, 5,000 rows on a sheet, and 50,000 named codes of many lengths.
  One input was slow: a value that's a single word of 500,000 Thai letters took 59 s when its box was
  on every sheet, and a tenth as many took 1 s. I don't count it, since no shipment has such a word.

### Bugs
**1. If the outputs are links, a new preview is left beside the last shipment's print.**

    sed s/27NL000396000417A5/SECOND/ examples/shipment.json > tmp/second.json
    tmp/main fill examples/declaration.form examples/shipment.json --out tmp/out/job
    ln -s job/preview.txt job/print.txt tmp/out/
    tmp/main fill examples/declaration.form tmp/second.json --out tmp/out

- The right answer: the two files in job/ still match, whether both links are followed, both are
  replaced or the run is refused. NOTES.md says that there's never a print.txt that differs from the
  preview.
- What it did: exit 0. job/preview.txt shows `SECOND`, but job/print.txt still has
  `27NL000396000417A5`. So a clerk who works from job/ checks one shipment and prints another.
  tmp/out/print.txt is right, but is no longer a link. Links that lead out of the folder are refused.

**2. A narrow first page cuts up a note's heading on page 2, and can get the note refused.** The
shipment is `{"consignee": "Pennine Pumps Ltd, Leeds", "items": []}`, on this form:

    @text consignee
    @text goods
    @first
    To [consignee    ]
    @items
    [goods   ]
    @end
    @continuation
    @items
    [goods                                 ]
    [                                      ]
    @end

- The right answer: page 2 has `Note 1 (consignee):` and then `Pennine Pumps Ltd, Leeds`, as it does
  if the first page's column is made 21 wide. The note fits that sheet, and NOTES.md says that a word
  is only cut if it's wider than its box.
- What it did: exit 1, with "it has to be split, which takes a continuation sheet with at least 3
  item rows".
- With a third row on the continuation page, it exits with 0, but takes a needless third page. Page
  2 has `Note 1`, `(consignee` and `(continued on page 3)`, in a box of 40 columns, and page 3 has
  `):` above the value. With a fourth row it's all on page 2, but the heading is still cut.

### For the owner to decide
These follow on from the ten above. Each was seen on examples/declaration.form, unless it says otherwise.

11. **A private print.txt becomes readable by everyone.** After `chmod 600` on both files, the next
    `fill` leaves preview.txt at 600, but print.txt at 644, with the same names and values in it.
12. **A comment below `@first` moves the print down a row,** with no warning, since `# Form C88` is
    taken for a row of the paper. README.md only allows comments among the fields.
13. **Outside the item area, a code that's too wide is refused, though a note could hold it.** The
    containers `["MSKU 907032-3", "A"]` are refused, but `["A", "B", "MSKU 907032-3"]` print in a note.
14. **Full-width brackets join two codes into one.** `不锈钢螺栓（M8x40-A2/70）（DIN933/ISO4017）` is
    refused as a code of 33 columns, though each fits. This is close to the first review's bug 1.
15. **A required field with no box is never asked for.** Add `@code eori` but forget its box, and a
    shipment without one prints, though README.md says that a field needs a value unless it's optional.
16. **A column that's all blank totals as zero.** With `kg` optional and no weights given, the form
    declares a net weight of `0.000`, which looks like a real figure.
17. **`“ ” × ± ° …` count as one column, even in Chinese text.** A printer with a Chinese font may
    give each of them two, which would push the rest of the row out of its boxes. I had no printer.
18. **Carets can't mark a page's first column,** since the `@` is there. On a form whose number box
    is in columns 1 and 2, only column 2 can be used, so item 10 is refused.
