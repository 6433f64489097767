#!/bin/sh
# No real game is known in which the foam falls apart. So this tests a copy of the page in which
# every turn says that it has. (The foam that game.tests wrecks is too far flung to be drawn.)
set -eu

copy=$(mktemp -d)
trap 'rm -rf "$copy"' EXIT

mkdir -p "$copy/site/src"
cp package.stet "$copy"
cp -R site/index.html site/style.css site/public "$copy/site"
cp site/src/*.stet site/src/*.css site/src/*.txt site/src/hands.tests "$copy/site/src"
cp test/ruined_nest/app.tests.in "$copy/site/src/app.tests"
sed '/^pub fn Game.play/,$ s/has_fallen_apart: .*,/has_fallen_apart: true,/' site/src/game.stet \
  > "$copy/site/src/game.stet"

cd "$copy"
stet test site/src/app.tests
