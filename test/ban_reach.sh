#!/bin/sh
# Under README's ban or the copied one, in a block with no path, no command or library can presume a
# quorum, and all of them can tally.
. test/support/importer.sh
. "$package/test/support/callers.sh"

for ban in "$readme_ban" "$copied_ban"; do
  new_project
  ban_in_new_block "$ban"
  for folder in src src/minutes reports; do
    for kind in a_command a_command_with_a_helper a_library; do
      expect_banned $kind $folder
      rm $folder/*.stet
      echo 'fn main() {}' > src/main.stet
    done
  done
done
