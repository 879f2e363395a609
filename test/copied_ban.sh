#!/bin/sh
# The ban that assemblies have already copied refuses a presumed quorum under a special majority,
# as README's does.
. test/support/importer.sh
. "$package/test/support/callers.sh"

expect_allowed a_command_with_a_special_majority src
expect_same "$(tmp/command)" \
  "Ayes 1, noes 0: carried; ayes needed 1 (at least 75/100 of 1 voting) (quorum presumed)"

for ban in "$copied_ban" "$readme_ban"; do
  new_project
  ban_in_new_block "$ban"
  expect_banned a_command_with_a_special_majority src
done

# The copied ban also still holds in a block that names a path.
new_project
ban_in_new_block "$copied_ban" src/main.stet
expect_banned a_command_with_a_special_majority src
