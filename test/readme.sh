#!/bin/sh
# README's examples run in another project, and print what their comments say.
. test/support/importer.sh

for heading in '# quorum' '## Special majorities' '## Proxies' '## Reading a saved division'; do
  example=$(example_under "$heading")
  comments=$(printf '%s\n' "$example" | sed -n 's|^  Console.print(.*)  // ||p' | grep .)
  expect_prints "$comments" <<END
$example
END
done
