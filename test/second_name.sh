#!/bin/sh
# README's ban also refuses a copy of the package that's added under a second name.
. test/support/importer.sh
. "$package/test/support/callers.sh"

names="$name other/quorum"
ban=$readme_ban

stet add "$package" other/quorum
printf '\n%s\n' "$ban" >> package.stet
for name in $names; do
  expect_banned a_command src
done
