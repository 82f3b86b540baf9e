#!/bin/sh
# Adds the package to a new project as README.md says, and runs README.md's example there.
# An import that starts with / passes every other check, and only breaks once it's installed.
set -eu

package=$PWD
scratch=$(mktemp -d)
trap 'rm -rf "$scratch"' EXIT

stet new "$scratch/patrol" tool empty
cd "$scratch/patrol"
stet add "$package" beach/nestfix

sed -n '/^```stet$/,/^```$/p' "$package/README.md" | sed '/^```/d' > src/main.stet
stet build src/main.stet -o tmp/example

printed=$(tmp/example)
expected='Nest 1 at 105432020, -835023976: good'  # This is 35 cm from the simulator's beach.
if [ "$printed" != "$expected" ]; then
  echo "README.md's example printed '$printed', and not '$expected'" >&2
  exit 1
fi

if ! grep -qxF "    $expected" "$package/README.md"; then
  echo "README.md doesn't show that its example prints '$expected'" >&2
  exit 1
fi
