#!/bin/sh
# Tests the output and exit codes of the built program, $PROGRAM. It runs in an empty folder.
set -eu

# Runs a command, saves what it prints in the files out and err, and checks its exit code.
expect_exit() {
  expected_code=$1
  shift
  code=0
  "$@" > out 2> err || code=$?
  if [ "$code" != "$expected_code" ]; then
    echo "$*: expected exit code $expected_code, but got $code: $(cat err)"
    exit 1
  fi
}

expect_text() {
  grep -qF -- "$2" "$1" || { echo "expected '$2' in $1, but got: $(cat "$1")"; exit 1; }
}

examples=$(dirname "$0")/../examples

expect_exit 0 "$PROGRAM" measure "$examples/declaration.form"
expect_text out 'description (each item)'

expect_exit 0 "$PROGRAM" fill "$examples/declaration.form" "$examples/shipment.json" --out pages
expect_text out 'Filled the first page and 2 continuation sheets.'
diff "$examples/preview.txt" pages/preview.txt
expect_text pages/print.txt '   1 Hexagon bolts of stainless   7318 15 75 DE     412.500      3890.40'

expect_exit 0 "$PROGRAM" fill "$examples/blocks.form" "$examples/shipment.json" --out pages
expect_text out 'Filled the first page and 3 continuation sheets.'
diff "$examples/blocks-preview.txt" pages/preview.txt

# A real disk keeps each file's mode too, even over a save that fails after the print has gone.
chmod 600 pages/print.txt
rm pages/preview.txt
mkdir pages/preview.txt
expect_exit 3 "$PROGRAM" fill "$examples/blocks.form" "$examples/shipment.json" --out pages
test ! -e pages/print.txt
rmdir pages/preview.txt
expect_exit 0 "$PROGRAM" fill "$examples/blocks.form" "$examples/shipment.json" --out pages
ls -l pages/print.txt > listing
expect_text listing '-rw-------'

# The example's item numbers stop at 999, so a large shipment needs a form without them.
sed 's/^@^^^ item/@        /' "$examples/declaration.form" > large.form

# 50,000 items, the last of which has a description of 200,000 words.
awk 'BEGIN {
  rest = "\"tariff\": \"0902 10 00\", \"origin\": \"CN\", \"kg\": 0.001, \"eur\": 0.1}"
  print "{\"reference\": \"R1\", \"consignor\": \"A\", \"consignee\": \"B\", \"items\": ["
  for (i = 1; i < 50000; i++) print "{\"description\": \"Green tea in paper bags, from lot L-" i "\", " rest ","
  printf "{\"description\": \""
  for (i = 1; i <= 200000; i++) printf "SN-%d ", i
  print "\", " rest "]}"
}' > large.json
expect_exit 0 "$PROGRAM" fill large.form large.json --out pages
tail -n 2 pages/preview.txt > last
expect_text last 'Carried forward |     50.000|     5000.00|'
test "$(tr ' ' '\n' < pages/print.txt | grep -c '^SN-')" = 200000

expect_exit 0 "$PROGRAM" fill "$examples/blocks.form" large.json --out pages
tail -n 2 pages/preview.txt > last
expect_text last 'Carried forward |     50.000|    5000.00|'
test "$(tr ' ' '\n' < pages/print.txt | grep -c '^SN-')" = 200000
test "$(grep -c '|           |      0.001|       0.10|' pages/preview.txt)" = 50000

# The largest shift moves every one of those pages, and leaves their preview alone.
expect_exit 0 "$PROGRAM" fill "$examples/blocks.form" large.json --out shifted --right 99 --down 99
cmp pages/preview.txt shifted/preview.txt
awk 'BEGIN { for (i = 0; i < 99; i++) { margin = margin " "; top = top "\n" }; printf "%s", top }
  sub(/^\f/, "") { printf "\f%s", top }
  { print ($0 == "" ? "" : margin $0) }' pages/print.txt | cmp - shifted/print.txt

# Each kind of value that can overflow, with 200,000 lines. Its box is on each of the 18,000 sheets
# that its note takes, so a sheet mustn't cost time for all of it.
awk 'BEGIN {
  printf "{\"consignor\": \"A\", \"consignee\": \"B\", \"items\": [], \"reference\": [\"SN-1\""
  for (i = 2; i <= 200000; i++) printf ", \"SN-%d\"", i
  print "]}"
}' > code.json
sed 's/", "SN/\\nSN/g; s/\["SN/"SN/; s/]}$/}/' code.json > text.json
for kind in text code; do
  sed "s/^@code reference/@$kind reference/" large.form > noted.form
  expect_exit 0 timeout 20 "$PROGRAM" fill noted.form $kind.json --out pages
  test "$(grep -c SN- pages/print.txt)" = 200000
done

# A text that names 200,000 codes, each with a space, mustn't be read once for each of them.
awk 'BEGIN {
  printf "{\"reference\": \"R1\", \"consignor\": \"A\", \"items\": [], \"consignee\": {\"text\": \""
  for (i = 1; i <= 200000; i++) printf "SN %d ", i
  printf "\", \"codes\": [\"SN 1\""
  for (i = 2; i <= 200000; i++) printf ", \"SN %d\"", i
  print "]}}"
}' > named.json
expect_exit 0 timeout 20 "$PROGRAM" fill large.form named.json --out pages
test "$(grep -o 'SN [0-9][0-9]*' pages/print.txt | sort -u | wc -l)" -eq 200000

# Text with no spaces, of plain letters, accented ones, Thai, Chinese, Japanese or flags.
for letter in z z̈ กิ 茶 ﾎﾞｰ ー 🇩🇪; do
  awk -v letter="$letter" 'BEGIN {
    printf "{\"reference\": \"R1\", \"consignor\": \"A\", \"items\": [], \"consignee\": \"B\\nC\\n"
    for (i = 0; i < 500000; i++) printf "%s", letter
    print "\"}"
  }' > word.json
  expect_exit 0 timeout 20 "$PROGRAM" fill large.form word.json --out pages
  test "$(LC_ALL=C grep -oF "$letter" pages/print.txt | wc -l)" -eq 500000
done

expect_exit 2 "$PROGRAM" measure missing
expect_text err 'no such file or folder'

if [ -w /dev/full ]; then
  to_full_disk() { "$PROGRAM" "$@" > /dev/full; }
  expect_exit 3 to_full_disk measure "$examples/declaration.form"
  expect_exit 3 to_full_disk fill "$examples/declaration.form" "$examples/shipment.json" --out pages
  diff "$examples/preview.txt" pages/preview.txt
fi

expect_exit 0 "$PROGRAM" --help
expect_text out usage
