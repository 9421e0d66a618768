# Notes

## Rules that must always hold
1. Nothing prints outside its box.
2. An identifying code is never split or shortened, wherever it's printed. A guessed code counts
   however its accents are typed, and a named one only where the text has it just as it was named.
3. Any other word, in a value or a heading, is only cut if it's wider than the box that it's
   printed in.
4. Nothing in the shipment is lost: what overflows is printed elsewhere, and a reference says where,
   unless it just runs on in the page's next block.
5. An item that fits on one page is kept together.
6. An item isn't refused for the first page's narrower columns or blocks when a continuation sheet
   can hold it.
7. No block holds parts of two items or notes.
8. An item's figures are never rounded, and print exactly once, in its first row or block. A split
   item counts toward the totals of that page.
9. Each carried total is the exact sum of the items before it, and the next page opens with it.
10. What goes on the blank forms is exactly what the preview shows in the boxes. A shift moves every
    character of every page of it by the same amount, and changes nothing in the preview.
11. `fill` never leaves a print beside a different shipment's preview, even if saving fails.
12. `fill` never makes a private output less private, even for a moment or after a failed save.

## Other rules

### Forms
- A drawing can't show a square bracket, or start a row with `@`. Its last blank lines are dropped.
- A box can't cover any part of a preprinted character, even the second half of a wide one.
- Not even a blank line or carets may come between `@items` and the first `@block`. Carets below a
  later `@block` mark the row above them, which is in the block before.
- A box that's filled for you, other than `item`, can't be in a block.
- A form that carries a column needs its `.cf` on both pages, and its `.bf` on the continuation page.

### Values
- A name in the shipment that has no box is refused, since it may be a misspelling.
- A figure may be negative, or in quotes, but has no exponent or commas. A blank one adds nothing, so
  a column that's all blank totals as zero.
- Text keeps its line breaks, and loses its blank lines and extra spaces. A no-break space holds two
  words together, and any other kind, such as a wide one, is printed as an ordinary space. A code
  only loses the spaces at its ends, of whatever kind.
- A line with only a no-break space isn't blank, though a whole value like that is.
- An object whose "text" is blank, with no codes, is a blank value. A "text" that's null is refused.
- A code is only named for its own value, and its note's heading isn't searched for it.
- A wide character takes two columns. `“ ” × ± °` take one each, even in Chinese text.
- Control characters and invisible ones, such as a soft hyphen, are refused, apart from joiners and
  marks that attach to a visible one.

### Wrapping
- A line ends at its last space, in Chinese too. One with no space in it may break beside any
  Chinese, Japanese or Korean character, since those end a word as a space does.
- A Japanese letter is a kana, a kanji or `〆`, with any voicing mark. `ー`, `ｰ` and `々` aren't letters,
  so the second of two in a row stays in the next word. A line may start with one.
- A word is cut with no hyphen. One that looks like a code, or holds any of a named one, is treated
  as a code that's too wide instead.

### Pages
- Items are never reordered. So one that's too tall for a continuation sheet, and for what's left of
  the first page, is split even if an empty first page would have held it.
- An item or a note is only moved for width if what it would put on the first page is too wide,
  which includes the reference below a split one. Nothing is moved back to a wider first page.
- Splitting an item in a table can take a continuation sheet with three item rows: one line and two
  references.
- A split item takes every block down to its "continued" reference, so a block may have only its
  number and a reference. A split is refused if that number is too wide for a later page's box.
- A value whose only box is on the continuation page gets such a sheet, even with no items on it. A
  blank field doesn't, and nor does a box that's filled for you, such as a total.
- The last page's carried total is printed too, and is the grand total.

### Notes and references
- In a table, references and notes go in the continuation page's widest column of text, or else of
  codes, and a reference has its row to itself.
- In a narrow box a reference is shortened, as far as `>p.3`, `<p.2` or, for note 1, `*1`. If even
  that doesn't fit, the shipment is refused.
- Notes may be on the first page, if it has room.
- A note's heading names its field, unless the name looks like a code and is too wide for that
  column on either page. A refusal that arises in a note always names the field.
- Outside the item area, a code that's too wide is refused if it lands in the box. If it only comes
  after the box has overflowed, it just has to fit the note.

### The two files
- The printer prints characters in the order given, so right-to-left text is left as it was typed.
  Each row ends with a newline, and there's no form feed after the last page.
- `fill` replaces an earlier preview and print, but a refused shipment leaves them as they were.
- If saving fails, there may be no print.txt. A hidden file, .print.txt.draft, then keeps the
  print's permissions for the next run.
- An output that the clerk has deleted comes back with a new file's permissions.
- A read-only print.txt is replaced, and stays read-only. A read-only preview.txt fails the save.

### Shifts
- If a shift's option is given twice, the last one counts, though each N has to be from 0 to 99.
- A shift to the right or down is never refused, since a drawing doesn't say how large its paper is.
- A box's blank parts may be shifted off the page. A page with nothing to print may lose all its rows
  to `--up`, and keeps its place between the form feeds.
