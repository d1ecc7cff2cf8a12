#!/bin/sh
# Runs README.md's example as it's written, from a project that has added the package.
set -eu
. test/support/user_project.sh

grep -qF '`stet add DIR serial/lowline`' "$package/README.md" \
  || fail "README.md adds the package in another way than these scripts do"

awk '/^```/ { inside = ($0 == "```stet"); next } inside' "$package/README.md" > src/main.stet
printf '%s\n' 87 glitch framing_error break > expected

stet run src/main.stet > printed
diff expected printed || fail "the example printed something else"

# A comment beside each print tells the reader what it prints.
sed -n 's|.*Console\.print.*// ||p' src/main.stet | tr -d ' ' | tr ',' '\n' > promised
diff expected promised || fail "the example's comments promise something else"

stet release || fail "a program that uses the package can't be released"
