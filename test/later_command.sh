#!/bin/sh
# In a project whose blocks name paths, README's ban reaches every command that's added later,
# wherever it is and however it comes by the call.
. test/support/importer.sh
. "$package/test/support/callers.sh"

new_project tool
ban_in_block "$readme_ban" src/main.stet
stet new src/minutes tool
add_records

for folder in src/minutes reports tools/seed; do
  for kind in a_command a_command_with_a_helper a_command_with_a_package; do
    expect_banned $kind $folder
  done
done

# A block of its own, which a release asks for, doesn't free a command.
printf '\n%s\n%s\n' 'limits src/minutes/main.stet' '  may read args' >> package.stet
expect_banned a_command src/minutes

# The first command is still under the ban.
expect_banned a_command src

# A project with only a page needs an empty command to hold the ban.
new_project web
ban_in_block "$readme_ban" site
mkdir -p tools/ban
echo 'fn main() {}' > tools/ban/main.stet
ban_in_new_block "$readme_ban" tools/ban

expect_banned a_page site
expect_banned a_command src/minutes
expect_banned a_command reports
