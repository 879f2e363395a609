#!/bin/sh
# In a project whose blocks name paths, README's ban reaches a command that's added later.
. test/support/importer.sh
. "$package/test/support/callers.sh"

start_from tool
ban_in_block src/main.stet "$readme_ban"
stet new src/minutes tool
expect_banned a_command src/minutes
