import ./form as forms
import ./samples { bare_form, block_form }

test "each block's boxes are listed after the page's others" {
  expect report(forms.read(block_form)).trim_end() == """
    PAGE          BOX               ROW  COLUMN  WIDTH  HEIGHT
    first         consignee           1       1     22       1
    first         kg.cf               5       1      7       1
    first         item (block 1)      2      28      6       1
    first         goods (block 1)     3       2     22       2
    first         tariff (block 1)    3      25      9       1
    first         kg (block 1)        4      28      6       1
    continuation  kg.bf               1       1      7       1
    continuation  kg.cf               8       1      7       1
    continuation  item (block 1)      2      31      6       1
    continuation  goods (block 1)     3       2     22       2
    continuation  tariff (block 1)    3      25     12       1
    continuation  kg (block 1)        4      31      6       1
    continuation  item (block 2)      5      31      6       1
    continuation  goods (block 2)     6       2     22       2
    continuation  tariff (block 2)    6      25     12       1
    continuation  kg (block 2)        7      31      6       1
    """
}

test "a block's boxes are listed by row and then column, however they're marked" {
  form = forms.read("""
    @text a
    @first
    @items
    @block
       [a]
    @^ item
    @end
    @continuation
    @items
    @block
    [a ]
    [  ] [item]
    @block
    [item] [a ]
           [  ]
    @end
    """)
  expect report(form).trim_end() == """
    PAGE          BOX             ROW  COLUMN  WIDTH  HEIGHT
    first         item (block 1)    1       2      1       1
    first         a (block 1)       1       4      3       1
    continuation  a (block 1)       1       1      4       2
    continuation  item (block 1)    2       6      6       1
    continuation  item (block 2)    3       1      6       1
    continuation  a (block 2)       3       8      4       2
    """
}

test "a line that starts with # is a comment among the fields, and a row in a drawing" {
  text = "# A comment.\n@code ref\n" + bare_form.replace("@first", "@first\n# Form C88\nNo. [ref]")
  expect report(forms.read(text)).trim_end() == """
    PAGE          BOX                ROW  COLUMN  WIDTH  HEIGHT
    first         ref                  2       5      5       1
    first         goods (each item)    3       1     12       2
    continuation  goods (each item)    1       1     12       3
    """
}
