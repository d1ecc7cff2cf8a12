#!/bin/sh
# Runs README.md's examples as they're written, from a project that has added the package.
set -eu
. test/support/user_project.sh

grep -qF '`stet add DIR serial/lowline`' "$package/README.md" \
  || fail "README.md adds the package in another way than these scripts do"

# The first argument is the example's number, and the rest are the lines that it should print.
prints() {
  awk -v wanted="$1" '/^```/ { inside = ($0 == "```stet" && ++seen == wanted); next } inside' \
    "$package/README.md" > src/main.stet
  shift
  printf '%s\n' "$@" > expected

  stet run src/main.stet > printed
  diff expected printed || fail "the example printed something else"

  # A comment beside each print tells the reader what it prints.
  sed -n 's|.*Console\.print.*// ||p' src/main.stet | tr ',' '\n' | sed 's/^ //' > promised
  diff expected promised || fail "the example's comments promise something else"

  stet release || fail "a program that uses the package can't be released"
}

prints 1 'good(72) at 100' 'good(105) at 200' 'low for 400 since 600'
prints 2 87 glitch framing_error break
