# Reviews

## 2027-01-08, at 2d2a9e9

Two bugs, both in what counts as a word or a code. I found none in totals, page breaks, shifts or
saving.

### What I tried
- 3,000 random tables and block forms, with notes, named codes, Chinese and shifts, against a
  separate model written after reading the code. Both files matched in the 2,001 that printed, and
  the model refused the other 999 too. It had none of the characters in the bugs below.
- Odd values of N, and repeated and opposed options. Odd figures, repeated JSON names, byte-order
  marks, CR LF, and files that were cut short, doubled or swapped.
- Japanese, Korean, Thai, Hindi, Hebrew, emoji, accents, and unusual spaces and line breaks.
- Pipes and links, an output that is an input, and 20 runs at once into one folder.
- 200,000 items with the largest shift, which took 4 s.

### Bugs
Each input is this shipment on examples/declaration.form, whose description is 28 columns wide, with
the given text in place of TEXT.

    {"reference": "R1", "consignor": "A", "consignee": "B", "items":
      [{"description": "TEXT", "tariff": "1", "origin": "JP", "kg": 1, "eur": 1}]}

**1. Some Japanese characters don't end a word, so good shipments are refused, and words that fit
are cut.** NOTES.md says that a word ends at a Chinese, Japanese or Korean character, and is cut
only if it's wider than its box. That fails for half-width katakana, for `々`, and for `ー`, which
ends everyday words such as モーター (motor).

| TEXT | The right answer | What it did |
|-|-|-|
| `ｽﾃﾝﾚｽｺｳｾｲﾛｯｶｸﾎﾞﾙﾄM8ﾅｯﾄｵﾖﾋﾞﾜｯｼｬｰﾂｷ` | Two lines, with `M8` whole, as in full-width katakana. | Exit 1: all of it "can't be split, and needs 33 columns". |
| `モーター1LE1003-1AA42-2AB4-Z-B02+F01` | `モーター`, and then the code, which takes just 28 columns. It prints that way without the `ー`. | Exit 1: `ー1LE1003-…` "needs 30 columns". Naming the code doesn't help. |
| `モーターDrehstromasynchronmaschinen` | `モーター`, and then the word of 27 letters, whole. | Exit 0, with the lines `モータ`, `ーDrehstromasynchronmaschine` and `n`. |

**2. A guessed code is cut, with no warning, if its first capital has a combining accent.** This is
rare, since the code must be wider than its box, and have no digit or other pair of capitals.
- TEXT: `O\u0308L-Wechselfilter/Hydraulik-Nord`, with the JSON escape. It looks just like
  `ÖL-Wechselfilter/Hydraulik-Nord`.
- The right answer: exit 1, as it gives when `Ö` is one character. README.md says that a word with
  two capitals in a row is never cut, and so does rule 2 of NOTES.md.
- What it did: exit 0, with the lines `ÖL-Wechselfilter/Hydraulik-N` and `ord`.

### For the owner to decide
I saw each of these. They look deliberate, or no rule covers them, but they could hurt a user.
1. **A code with a space is split unless it's named,** with no warning. `Paint in steel drums, see
   UN 1263` ends one line with `UN`, and has `1263` on the next. `京A12345` can break after `京`.
   SPEC.md says that codes are never split. Is it enough that the clerk can name them?
2. **Ordinary text can be refused as a code that's too wide,** and can't be marked as prose. That
   happens to a long word in capitals, to `Lots A1234,A1235,A1236,A1237,A1238`, and to Thai with a
   digit in it, such as `สลักเกลียวสแตนเลสหัวหกเหลี่ยมขนาด8มิลลิเมตร`. The clerk has to add a space.
3. **`--up 1` is refused on both example forms,** which have boxes on their top row. So the ticket's
   printer that's a row too low can't be corrected for them.
4. **`--right` and `--down` never check the paper's size.** A shift of 99 exits with 0, though a
   printer may then wrap or drop the end of a code, or run a page onto a second sheet.
5. **A refused shipment leaves the last one's print.txt in place.** A clerk or a script that misses
   the refusal prints the wrong shipment.
6. **A total whose only box is on the continuation page isn't printed** for a one-page shipment, and
   nothing says so.
7. **Only the first item can have an empty first page.** With 6 rows there and 3 on a continuation
   sheet, an item of 5 lines is split if it follows one of 2. Likewise, a code that only fits the
   first page's column is refused if its item lands on page 2.
8. **Hebrew and Arabic are written in typed order.** A viewer may turn them round, so the preview
   can look right when the paper won't. I had no printer to try.
9. **A line that has only a no-break space isn't dropped as blank,** though a whole value like that
   is. The consignee `A\n\u00a0\nB\nC` overflows its three lines into a note, on an extra sheet.
10. **`fill --help` says that a shift "can be repeated",** but not that the last counts.
    `--right 1 --right 3` moves the print by 3, and not by 4.
