#!/bin/sh
# Runs the built program, $PROGRAM, on many addresses, and on enormous values. Each check makes its
# own files in its own folder, so none depends on another.
set -eu
. "$(dirname "$0")/helpers.sh"

# ## The files

# template MAX_LINES KEYWORD [STATEMENT…], where KEYWORD is line or caps-line.
template() {
  cat <<END
country US
  max-width 20
  max-lines $1
  $2 {name}
  $2 {street}
  $2 {zip}
  protect zip
  abbreviate Street to St
  abbreviate Boulevard to Blvd
  abbreviate North to N
END
  shift 2
  printf '%s\n' "$@"
}

# wrapping_template MAX_LINES KEYWORD
wrapping_template() { template "$1" "$2" 'require zip if street' 'wrap street'; }

many_addresses() {
  awk 'BEGIN {
    print "country,name,street,zip"
    for (i = 1; i <= 100000; i++) print "US,Zoë " i ",North Lakeshore Boulevard," i
  }'
}

# many_labels NAME STREET
many_labels() {
  awk -v name="$1" -v street="$2" 'BEGIN {
    for (i = 1; i <= 100000; i++) print (i > 1 ? "\n" : "") name " " i "\n" street "\n" i
  }'
}

# repeat COUNT TEXT
repeat() { awk -v n="$1" -v text="$2" 'BEGIN { for (i = 1; i <= n; i++) printf "%s", text }'; }

# one_address STREET
one_address() { printf 'country,name,street,zip\nUS,Al,%s,1\n' "$1"; }

# Every stage of the abbreviations changes this value, and so has to be broken afresh.
pasted_address() { one_address "$(repeat 2500 'North Lakeshore Boulevard Street ')"; }

# ## Many addresses

many_addresses_are_printed() {
  template 3 line > templates
  many_addresses > list
  many_labels 'Zoë' 'North Lakeshore Blvd' > expected
  expect_exit 0 "$PROGRAM" print templates list
  expect_output expected
}

many_addresses_are_printed_in_capitals() {
  wrapping_template 3000 caps-line > templates
  many_addresses > list
  many_labels 'ZOË' 'NORTH LAKESHORE BLVD' > expected
  expect_exit 0 "$PROGRAM" print templates list
  expect_output expected
}

half_the_addresses_lack_a_required_field() {
  template 3 line 'require zip if street' > templates
  many_addresses | awk -F, 'BEGIN { OFS = "," } NR > 1 && NR % 2 == 0 { $4 = "" } { print }' > list
  expect_exit 1 "$PROGRAM" print templates list
  expect_lines 50000 err '{street} has a value, so {zip} is required'
  expect_line err '^50,000 labels printed, 50,000 addresses rejected'
}

a_fault_in_the_last_row_stops_every_label() {
  wrapping_template 3 line > templates
  { many_addresses; echo 'country,street,name,zip'; } > list
  expect_exit 2 "$PROGRAM" print templates list
  expect_no_output
  expect_line err '^list:100002: .* the columns differ'
}

two_quotes_around_the_whole_list_stop_the_run() {
  wrapping_template 3 line > templates
  many_addresses | sed '2s/,1$/,"1/; $s/$/"/' > list
  expect_exit 2 timeout 10 "$PROGRAM" print templates list
  expect_no_output
  expect_line err '^list:2: lines 2 to 100001 .* stray quote'
}

# ## Enormous values

a_huge_value_is_rejected_as_too_wide() {
  template 3 line > templates
  one_address "$(repeat 200000 'North ')" > list
  expect_exit 1 "$PROGRAM" print templates list
  expect_no_output
  expect_line err '^list:2: rejected: line 2 is 399999 columns wide'
}

a_long_wrapped_value_is_rejected_for_its_lines() {
  wrapping_template 3 line > templates
  pasted_address > list
  expect_exit 1 timeout 10 "$PROGRAM" print templates list
  expect_no_output
  expect_line err '^list:2: rejected: the label has 2502 lines'
}

a_long_wrapped_value_fits_a_tall_label() {
  wrapping_template 3000 line > templates
  pasted_address > list
  expect_exit 0 timeout 10 "$PROGRAM" print templates list
  expect_lines 2500 out '^N Lakeshore Blvd St$'
}

a_long_wrapped_value_fits_in_capitals() {
  wrapping_template 3000 caps-line > templates
  pasted_address > list
  expect_exit 0 timeout 10 "$PROGRAM" print templates list
  expect_lines 2500 out '^N LAKESHORE BLVD ST$'
}

# Of all the runs of spaces in this value, only one has something visible on both sides.
a_mostly_invisible_value_breaks_in_one_place() {
  wrapping_template 3000 caps-line > templates
  blank=$(printf '\342\200\213')
  one_address "$(repeat 100000 "$blank ")Elm Road$(repeat 100000 " $blank")" > list
  expect_exit 1 timeout 10 "$PROGRAM" print templates list
  expect_lines 2 err '^  this stretch is 10000[34] columns wide'
}

# ## The run

# The last name that's printed is that of the check that failed.
check() {
  echo "$1"
  mkdir "$1"
  (cd "$1"; "$1")
}

check many_addresses_are_printed
check many_addresses_are_printed_in_capitals
check half_the_addresses_lack_a_required_field
check a_fault_in_the_last_row_stops_every_label
check two_quotes_around_the_whole_list_stop_the_run
check a_huge_value_is_rejected_as_too_wide
check a_long_wrapped_value_is_rejected_for_its_lines
check a_long_wrapped_value_fits_a_tall_label
check a_long_wrapped_value_fits_in_capitals
check a_mostly_invisible_value_breaks_in_one_place
