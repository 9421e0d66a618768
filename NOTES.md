# Notes

## Open questions
- **Is the item area a table?** It's taken to be columns, in which each item uses as many lines as
  it needs. A form with a fixed, ruled block of boxes for each item can't be drawn.
- **Which words of a description are identifying codes?** Any word with a digit or two capitals in
  a row is taken for one. A code with spaces in it, or in small letters alone, is only safe in a
  field that's declared as a code.
- **Does "fits on one page" include a first page that's partly used?** Items are never reordered.
  So one that's too tall for a continuation sheet, and for what's left of the first page, is split
  even if an empty first page would have held it.
- **On which page does a split item count?** On its first, where its figures are printed, so that
  each page adds up by itself.

## Rules that must always hold
1. Nothing prints outside its box.
2. An identifying code is never split or shortened, and a figure is never rounded.
3. An item that fits on one page is kept together.
4. Each carried total is the exact sum of the items before it, and the next page opens with it.
5. Nothing in the shipment is lost: what overflows is printed elsewhere, and a reference says where.
6. What goes on the blank forms is exactly what the preview shows in the boxes.
