#!/bin/sh
# With the real word list, the frog hardly ever has to reletter. So this tests a copy of the page
# whose words.txt has just one word, which she won't suggest. The rest are those that she writes.
set -eu

. test/page_copy/make.sh
copy_page test/few_words/app.tests.in
echo incest > "$copy/site/src/words.txt"

cd "$copy"
stet test site/src/app.tests
