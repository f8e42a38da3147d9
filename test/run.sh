#!/bin/sh
# Tests the output and exit codes of the built program, $PROGRAM. It runs in an empty folder.
set -eu
. "$(dirname "$0")/helpers.sh"

printf 'country US\nmax-width 12\nmax-lines 2\nline {name}\nline {city}, {zip}\n' > templates
printf 'country,name,city,zip\nUS,Zoë,,97301\n' > addresses
printf 'Zoë\n97301\n' > expected
expect_exit 0 "$PROGRAM" print templates addresses
expect_output expected

echo 'US,Al,Springfield,62704' >> addresses
expect_exit 1 "$PROGRAM" print templates - < addresses
expect_output expected
expect_line err 'line 2 is 18 columns wide'

expect_exit 2 "$PROGRAM" check missing
expect_line err 'no such file or folder'

expect_exit 0 "$PROGRAM" --help
expect_line out usage
