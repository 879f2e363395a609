#!/bin/sh
# In a project whose blocks name paths, README's ban misses a library or a page that's added later,
# as docs/bans.md warns. The step that it gives for each then covers it.
. test/support/importer.sh
. "$package/test/support/callers.sh"

new_project tool
ban_in_block "$readme_ban" src/main.stet

expect_allowed a_library libs
ban_in_new_block "$readme_ban" libs
expect_banned a_library libs

add_records
expect_banned a_library_with_a_package libs

stet new site web
expect_allowed a_page site
ban_in_block "$readme_ban" site
expect_banned a_page site

# The blocks don't clash, so all of the project can still count a quorum.
stet check
