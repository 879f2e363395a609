#!/bin/sh
# README's examples run in another project, and print what their comments say.
. test/support/importer.sh

for heading in '# quorum' '## Special majorities' '## Proxies' '## Reading a saved division'; do
  read_example "$heading"
  expect_prints "$example_prints" <<END
$example
END
done
