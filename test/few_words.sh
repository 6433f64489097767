#!/bin/sh
# With the real word list, the frog hardly ever has to reletter. So this tests a copy of the page
# whose words.txt has just one word, which she won't suggest. The rest are those that she writes.
set -eu

copy=$(mktemp -d)
trap 'rm -rf "$copy"' EXIT

mkdir -p "$copy/site/src"
cp package.stet "$copy"
cp -R site/index.html site/style.css site/public "$copy/site"
cp site/src/*.stet site/src/*.css site/src/*.txt site/src/hands.tests "$copy/site/src"
cp test/few_words/app.tests.in "$copy/site/src/app.tests"
echo incest > "$copy/site/src/words.txt"

cd "$copy"
stet test site/src/app.tests
