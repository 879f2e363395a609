#!/bin/sh
# Under README's ban, nothing that a project builds can presume a quorum, and all of it can tally.
. test/support/importer.sh
. "$package/test/support/callers.sh"

printf '\n%s\n' "$readme_ban" >> package.stet

for folder in src src/minutes reports; do
  for kind in a_command a_command_with_a_helper a_library; do
    expect_banned $kind $folder
    rm $folder/*.stet
    echo 'fn main() {}' > src/main.stet
  done
done
