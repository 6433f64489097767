# For a script that tests an altered page. This copies the page and the tests' shared helpers to a
# new folder, $copy, which is removed when the script ends. $1 is the tests to run there.
copy_page() {
  copy=$(mktemp -d)
  trap 'rm -rf "$copy"' EXIT

  mkdir -p "$copy/site/src"
  cp package.stet "$copy"
  cp -R site/index.html site/style.css site/public "$copy/site"
  cp site/src/*.stet site/src/*.css site/src/*.txt "$copy/site/src"
  for helpers in browser_storage hands players readings; do
    cp "site/src/$helpers.tests" "$copy/site/src"
  done
  cp "$1" "$copy/site/src/app.tests"
}
