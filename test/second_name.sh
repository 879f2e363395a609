#!/bin/sh
# README's bans for a copy of the package under a second name refuse a presumed quorum through
# either name, wherever README says that they reach.
. test/support/importer.sh
. "$package/test/support/callers.sh"

usual=$name
second=other/quorum
ban=$readme_ban

expect_banned_by_either_name() {
  for name in $usual $second; do expect_banned "$@"; done
  name=$usual
}

# In a block with no path, the ban needn't know the copy's name, or come after it.
printf '\n%s\n' "$ban" >> package.stet
stet add "$package" $second
expect_banned_by_either_name a_command src
expect_banned_by_either_name a_command reports
expect_banned_by_either_name a_library libs

# In blocks with paths, it holds for each that has it.
start_from tool
stet add "$package" $second
stet new site web
mkdir libs
ban_in_block src/main.stet "$ban"
ban_in_block site "$ban"
ban_in_new_block libs "$ban"
expect_banned_by_either_name a_command src
expect_banned_by_either_name a_library libs
expect_banned_by_either_name a_page site

# A later command is reached once the first ban is repeated with the copy's name.
ban_in_block src/main.stet "$(printf '%s\n' "$readme_ban" | sed 's/clerks/other/g')"
expect_banned_by_either_name a_command src/minutes
expect_banned_by_either_name a_command reports
