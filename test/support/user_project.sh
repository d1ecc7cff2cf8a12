# Sourced by the scripts in test/, which start in the package's folder. It makes a project that has
# added the package as README.md says, with no grants, and moves into it.

package=$PWD
project=$(mktemp -d)
trap 'rm -rf "$project"' EXIT

cd "$project"
mkdir src
grep '^stet ' "$package/package.stet" > package.stet
stet add "$package" serial/lowline

fail() {
  echo "$1" >&2
  exit 1
}
