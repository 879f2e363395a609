#!/bin/sh
# README's example runs in another project, and prints what its comment says.
. test/support/importer.sh

expect_prints "$example_prints" <<END
$example
END
