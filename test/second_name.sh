#!/bin/sh
# The bans in docs/bans.md for a copy of the package under a second name refuse a presumed quorum
# through either name, wherever that page says that they reach.
. test/support/importer.sh
. "$package/test/support/callers.sh"

second_name=other/quorum
ban=$(ban_under docs/bans.md '## If the package has a second name')

expect_banned_by_either_name() {
  expect_banned "$1" "$2" "$usual_name"
  expect_banned "$1" "$2" "$second_name"
}

# In a block with no path, the ban needn't know the copy's name, or come after it.
ban_in_new_block "$ban"
stet add "$package" $second_name
expect_banned_by_either_name a_command src
expect_banned_by_either_name a_command reports
expect_banned_by_either_name a_library libs

# The ban refuses other opt-outs too, until a line allows one.
expect_refused over-limits system.any_path <<END
import system

fn main() { Console.print("{system.any_path("minutes")}") }
END
add_under limits '  only src/main may use system.any_path'
stet build src/main.stet
expect_banned_by_either_name a_command src

# In blocks with paths, it holds for each that has it.
new_project tool
stet add "$package" $second_name
stet new site web
mkdir libs
ban_in_block "$ban" src/main.stet
ban_in_block "$ban" site
ban_in_new_block "$ban" libs
expect_banned_by_either_name a_command src
expect_banned_by_either_name a_library libs
expect_banned_by_either_name a_page site

# A later command is reached once a line names the copy.
add_under 'limits src/main.stet' "$(lines_of docs/bans.md '/^      only deps.other/s/^    //p')"
expect_banned_by_either_name a_command src/minutes
expect_banned_by_either_name a_command reports
