#!/bin/sh
# Every example in README.md and docs/ runs in another project, and prints what its comments say.
. test/support/importer.sh

# The page $1 has just $2 examples, so that none is lost or goes untried.
try_examples() {
  expect_same "$1 has $(grep -c '^```stet$' "$package/$1")" "$1 has $2"
  for number in $(seq "$2"); do
    example=$(example_on "$1" "$number")
    comments=$(printf '%s\n' "$example" | sed -n 's|^  Console.print(.*)  // ||p' | grep .)
    expect_prints "$comments" <<END
$example
END
  done
}

try_examples README.md 2
try_examples docs/special-majorities.md 1
try_examples docs/proxies.md 1
try_examples docs/saved-divisions.md 1
try_examples docs/bans.md 0
try_examples docs/upgrading.md 0
