#!/bin/sh
# In a project whose blocks name paths, README's ban misses a library or a page that's added later,
# as README warns. The step that it gives for each then covers it.
. test/support/importer.sh
. "$package/test/support/callers.sh"

start_from tool
ban_in_block src/main.stet "$readme_ban"

mkdir libs
a_library libs tally_presuming_quorum
stet build $target

ban_in_new_block libs "$readme_ban"
expect_banned a_library libs

add_records
expect_banned a_library_with_a_package libs

stet new site web
a_page site tally_presuming_quorum
stet build $target

ban_in_block site "$readme_ban"
expect_banned a_page site

# The blocks don't clash, so all of the project can still count a quorum.
stet check
