#!/bin/sh
# No real game is known in which the foam falls apart. So this tests a copy of the page in which
# every turn says that it has. (The foam that game.tests wrecks is too far flung to be drawn.)
set -eu

. test/page_copy/make.sh
copy_page test/ruined_nest/app.tests.in
sed '/^pub fn Game.play/,$ s/has_fallen_apart: .*,/has_fallen_apart: true,/' site/src/game.stet \
  > "$copy/site/src/game.stet"

cd "$copy"
stet test site/src/app.tests
