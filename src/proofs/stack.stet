// A lemma about which blocks a column's lines are in.
part of stack

pub proof fn lines_stay_in_blocks(stack: Stack, imprint: Imprint, block: Int, count: Int) {
  require stack.is_on_lines(imprint, block, 0, count * stack.height)
  claim stack.is_in_blocks(imprint, block, block + count)
}
