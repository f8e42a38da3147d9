# labels

This command turns a list of postal addresses into labels. It's for mailroom staff who send to many
countries. No postal rules are built in, so you write a short template for each country. The command
tidies up around missing fields, and abbreviates and breaks lines until each label fits. An address
that still won't fit is rejected with the reason, and is never clipped.

## A first example
Save this template as us.labels:

    country US
      max-width 22
      max-lines 3
      line {name}
      line {street}[, Apt {unit}]
      line {city}, {region} {postcode}
      protect name, postcode
      abbreviate Boulevard to Blvd

Save these addresses as list.csv:

    country,name,street,unit,city,region,postcode
    US,Ann Lee,5 Elm St,2B,Salem,OR,97301
    US,Bo Li,1200 Lakeshore Boulevard,,Chicago,,60610
    US,Cy Orr,9 Main St,,Rancho Santa Margarita,CA,92688

Build the program, which writes tmp/main, and print the labels:

    stet build
    tmp/main print us.labels list.csv

This is all that `print` writes:

    Ann Lee
    5 Elm St, Apt 2B
    Salem, OR 97301

    Bo Li
    1200 Lakeshore Blvd
    Chicago, 60610
    list.csv:4: rejected: line 3 is 32 columns wide after trying every abbreviation, and US allows 22 ({city} takes 22, {region} takes 2, {postcode} takes 5 and is protected)
        Rancho Santa Margarita, CA 92688
                              ^^^^^^^^^^
    2 labels printed, 1 address rejected

Bo has no unit, so `, Apt` is left out, and the street is abbreviated because it didn't fit. Cy's last
line can't be made to fit, so that address gets no label.

## Running it
| Command | What it does |
|-|-|
| `tmp/main print TEMPLATES ADDRESSES` | Prints a label for each address. |
| `tmp/main check TEMPLATES` | Reports the faults in a file of templates. |

Labels go to standard output, with a blank line between them. Rejections go to standard error, each
with its line of the address file and the reason. Nothing is printed until the whole file has been read.

| Exit code | Meaning |
|-|-|
| 0 | Every address was printed. |
| 1 | At least one address was rejected, and the others were printed. |
| 2 | A file or the command line is faulty. This stops the run, and no label is printed. |
| 3 | The output couldn't be written. |

There are larger samples, for the US, Germany and Japan, which the rest of this page refers to:

    tmp/main print examples/world.labels examples/addresses.csv

## Templates
One file holds all the templates, with one statement on each line. Indenting is optional, and a
comment is a whole line that begins with `#`. A `#` after a pattern isn't a comment, so
`line GERMANY # in capitals` prints all of that.

    country US, USA, "United States"
      max-width 28
      max-lines 4
      line {name}
      line {company}
      line {number} {street}[, Apt {unit}]
      line {city}, {region} {postcode}
      wrap company
      break before unit, region
      protect name, postcode
      require street, city
      abbreviate Boulevard to Blvd in street
      abbreviate North to N in street

| Statement | Meaning |
|-|-|
| `country NAME, …` | Begins the template for the addresses with any of these names. |
| `max-width N` | No line may be wider than N columns. Required. |
| `max-lines N` | No label may have more than N lines. Required. |
| `line PATTERN` | The next line of the label. |
| `caps-line PATTERN` | The same, but printed in capitals. |
| `break before FIELD, …` | A line that's too wide may break just before each of these fields. |
| `wrap FIELD, …` | A line that's too wide may break at the spaces in these fields' values. |
| `protect FIELD, …` | These fields are never abbreviated, split or put in capitals, and never left off if they have a value. |
| `require FIELD, …` | An address is rejected unless each of these fields is on its label. |
| `require FIELD, … if FIELD` | The same, but only for an address in which the last field has a value. |
| `abbreviate LONG to SHORT` | A fallback for every field that isn't protected. |
| `abbreviate LONG to SHORT in FIELD, …` | A fallback for these fields only. |

Outside a pattern, put double quotes around anything that has a space or a comma in it.

`check` doesn't judge whether any address could fit. It finds no fault in a fixed line that's wider
than `max-width`, and `print` then rejects each address with the reason.

### Patterns
- `{city}` is a **field**.
- Spaces and `, ; : / | & - – — · ، 、 ， ・` are **separators**. They're printed only between two
  things that are printed.
- Anything else is **fixed text**. A backslash makes any symbol fixed text, as in `\[` or `\,`.
- `[, Apt {unit}]` is an **optional group**, which is printed only if all of its fields have values.
  Use one for fixed text that belongs to a field, as in `[#{unit}]` or `[({region})]`. Groups don't
  nest. A separator inside the brackets goes with the group, so keep one outside if its neighbors
  have to stay apart. It's a fault for a group to both begin and end with one: write
  `{city}[, {region}] {postcode}`, since `{city}[, {region} ]{postcode}` would give `Salem97301`.
  A pattern may still put fields side by side, as `{city}[ {ward}]{street}` does.

A line that prints none of its fields is left out, with its fixed text, so `line Attn: {contact}`
needs no group. If it prints any, fixed text outside a group stays, so put text that belongs to one
field in a group, as in `[Flat {unit}, ]{street}`. Without the brackets, a missing unit gives
`Flat, 5 Elm St`. A line with no fields is always printed.

Where a missing field makes separators meet, one of them stays. One with both a space and punctuation
beats plain space, which beats bare punctuation, and a tie goes to the last. But fixed text with a
colon is a heading, and keeps the separator that's written after it.

| Pattern | Missing | Result |
|-|-|-|
| `{city}, {region} {postcode}` | city | `OR 97301` |
| `{city}, {region} {postcode}` | region | `Salem, 97301` |
| `{postcode}-{extra} {city}` | extra | `97301 Salem` |
| `Attn: {contact}, {team}` | contact | `Attn: Sales` |
| `{first} & {partner} {surname}` | partner | `Ann & Lee` |

Since `&` is a separator, the last of these reads as two people. Write `{first}[ & {partner}] {surname}`,
which gives `Ann Lee`.

### Capitals
`caps-line` works wherever `line` does, and prints its values, fixed text and short forms in capitals.
The German sample's `caps-line {postcode} {city}` gives `60327 FRANKFURT AM MAIN`.

- Capitals are Unicode's usual ones, whatever the country: é becomes É, ß becomes SS, and i becomes I.
  So Turkish İ has to be in the data already. Anything that has no capital stays as it is.
- A protected value is still printed exactly as it was given. With `protect postcode`,
  `caps-line {city} {postcode}` gives `LONDON sw1a 1aa`, so don't protect a field that needs capitals.
- Abbreviations are matched in the value as it was given, so `abbreviate *straße to str.` still
  applies, and prints `STR.`
- The line is measured in capitals, so `Gießen` takes seven columns. If it's broken, or shown in a
  reason, that's in capitals too.
- A field that's also on an ordinary `line` keeps its case there.

### Fields that have to be on the label
Any field may be missing unless the template requires it. So each sample has `require street, city`,
without which a row with only a name would be printed. A field that has a value, but is left out with
its group, isn't on the label. A template may have several `require` statements, anywhere in it, and
all apply. Requiring a field doesn't protect it.

The German sample has these two statements:

    line {street} {number}[/{unit}]
    require number if unit

Without the second, unit 4 on Hauptstraße with no house number would print as `Hauptstraße 4`, which
is another address. With it, `Hauptstraße 17/4` and a plain `Schlosshof` still print, and that row
gets:

    rejected: {unit} has a value, so {number} is required, but it's missing

An address is also rejected if a protected field has a value and would be nowhere on its label, as
with `line [{postcode} {city}]` when the city is missing. Once is enough, if the template has it in
several places. A protected field that's missing is just missing.

The reasons name each such field, and any missing fields that kept its group out.

### Abbreviations
A line that's too wide gets the abbreviations one at a time, in the order they're written, until it
fits. Each replaces all of its matches in that line's fields, and a later one sees the result. Lines
that fit, fixed text and protected fields are left alone. If a line is still too wide, it's broken
where the template allows, or else the address is rejected.

LONG matches whole words, whatever their case, and a match in capitals gets SHORT in capitals. A `*`
at either end lets it be part of a word, so `abbreviate *straße to str.` makes `Hauptstr.`

A word doesn't end at an apostrophe (' or ’) that has a letter straight after it, so `North` doesn't
match in `North's`, though `North*` does. It still matches in `'North'`. A word may begin after an
apostrophe, so `Avenue` matches in `l'Avenue`. Only ' and ’ are apostrophes, so `North` does match in a
mistyped `North´s` or `North‘s`.

If SHORT ends with a full stop, and the value has one straight after the match, SHORT's is left off.
So `abbreviate Incorporated to Inc.` makes `Acme Inc.` of `Acme Incorporated.`, and the line is
measured that way.

A full stop ends a word, so `abbreviate St. to St` makes `StJohn` of `St.John`. A soft hyphen inside
a word blocks its match.

### Breaking a long line
`Rancho Santa Margarita, CA 92688-1234` is too wide for the US sample, so its `break before region`
carries the end over to a spare line:

    Bo Li
    9 Main Street
    Rancho Santa Margarita
    CA 92688-1234

- `break before` allows a break just before a field, or before its whole group, so `Apt 2B` moves down
  together. Another field has to be printed ahead of it on that line of the template, so
  `Attn: {contact}` stays in one piece. But `{company}, Attn: {contact}` can leave `Attn` at the end of
  a line, so write `{company}, [Attn: {contact}]` to move a heading down with its field. Any separator
  at the break is dropped. The field may be protected.
- `wrap` allows a break at any run of ordinary spaces that has something visible somewhere before it
  and somewhere after it, within that value. Only that run is dropped, so a comma in the data stays at
  the end of its line. A hyphen or a no-break space allows no break. It's a fault to wrap a protected
  field.

A template may have several of each, anywhere in it, and all apply. A line breaks nowhere else, nothing
is added at a break, and every resulting line has to show something and counts toward `max-lines`.

Each line of the template is fitted by itself:
1. It's tried on one line, with the abbreviations. So these statements never change a label that
   would be printed without them.
2. Failing that, its full text is tried on two lines, and gets the abbreviations one at a time only
   until it can be broken into two that fit. Then it starts again with three lines, and so on.
3. Of the ways to break it, the one with the fewest breaks inside values is taken. A tie goes to the
   one whose first break comes latest, then its second, and so on.

Abbreviations are matched in the unbroken value, and `wrap` works on the result. If no breaking fits,
the reason shows each stretch that's too wide and can't be broken. The samples have an address that
takes too many lines once it's broken, and one that no breaking can fit:

    examples/addresses.csv:7: rejected: the label has 5 lines, and US allows 4
        Cy Orr
        Lakeside Regional Medical
        Center
        5 Elm Street
        --- no room below here ---
        Salem, OR 97301
    examples/addresses.csv:8: rejected: line 1 is too wide wherever it's broken after trying every abbreviation, and DE allows 24
      this stretch is 28 columns wide ({company} takes 28)
        Rechtsschutzversicherungs-AG
                                ^^^^

### Width
Width is counted in the columns of a fixed-width font. An accented letter takes one, whether it's
stored as one character or two, and a Chinese, Japanese or Korean character takes two. A soft hyphen
takes one.

## Addresses
The addresses are a CSV file in UTF-8, or `-` for standard input. Cells are separated by commas,
semicolons or tabs. The first row names the columns, and the `country` column chooses each row's
template. An empty cell is a missing field. A field with no column stops the run, if any address uses
a template that prints it. Names of fields and countries match whatever their case.

- A column that a row's template doesn't print is ignored, with no warning, even if it has a value and
  another country's template prints it.
- A file that's cut short in its last cell can't be told from a whole one, so a postcode that has lost
  its end is printed that way.
- An unquoted cell with a quote in it stops the run. Write `tube 12"` as `"tube 12"""`.

### Unprintable and damaged text
Invisible marks in pasted text aren't removed. A mark of direction, which is common in Hebrew and
Arabic, rejects the address if it's in a value that would be printed. So does a line break, a tab or any
other control character.

A list that once went through the wrong encoding may have U+FFFD in place of its accented letters. That
rejects the address too, as damaged text, if it's in a value that would be printed. Other garbling,
such as `KÃ¶ln` or `K?ln`, isn't noticed.

### Stray quotes
A cell in quotes may run over several lines, so two stray quotes, such as ditto marks, would make one
cell of all the addresses between them. The run stops if two or more lines of one row each hold enough
separators for a whole row. That's one fewer than the columns, counting those inside quotes.

    list.csv:3: lines 3 to 4 are read as one row, but look like several. Look for a stray quote

- Lines with fewer separators can still be swallowed unnoticed, as when their empty last cells were
  left off. The first row isn't checked, so two stray quotes that begin there can swallow addresses too.
- A real cell of several lines stops the run if it gives two lines that many separators. Put it on one
  line. In a file with one column, that goes for any cell of several lines.

### Joined lists
A later row is a row of names if one of its cells is `country` and another is the name of another of
the first row's columns. Names match as they do in the first row, and a byte-order mark before them is
ignored. If its names, their order or their number differ from the first row's, the run stops, since
the values below it would land in the wrong fields. An exact repeat is rejected as an address would be,
and the rest is printed.

    list.csv:3: this row names columns, and the columns differ from the first row's

- A second list isn't noticed if it has no row of names, no `country` column, or no other name in
  common with the first. Nor is it if `country` is run into the first list's last cell, for want of a
  line break. Its rows are then read by the first list's columns.
- A second list with another separator isn't noticed either, but its rows are rejected for having the
  wrong number of cells, or stop the run if they have quotes.
- An address that has `Country` in one cell and a column's name, such as `Street`, in another is taken
  for a row of names.

## What's proved, and what's only tested
A rule that's proved holds for every template and every list of addresses. One that's only tested has
been tried on many cases. The proofs begin with a template's statements, once they've been parsed, and
the text of the address file. They end at the text on standard output, and cover runs that finish.

### Checked on every run
The program checks each row or address for these, and it's proved that no label gets past the checks.
- No label is too wide or too long, or has a control character or a mark of direction inside a line.
- A label has each field that's required of its address, and each value of a protected field.
- No field is printed if its value holds U+FFFD.
- No label is printed from a file whose rows of names disagree, or in which a row after the first has
  two lines that could each be a whole row. None is printed if its template has a field with no column.

### Proved
- **No address is lost.** Each row that isn't blank gets one outcome, in order. It gets the label that
  its country's template makes, or else at least one reason. Each value is the trimmed cell from its
  own column.
- **The output is just the labels,** with an empty line between them, once the whole file has been
  read. A run that gets through exits with 0 exactly if nothing was rejected.
- **No statement is lost.** A template has just the limits, lines, abbreviations, requirements and
  marked fields that its statements give, in their order.
- **A label follows its template.** It has the template's lines in order, less those that print none of
  their fields. Each has the fields and fixed text of its complete groups, in order, and no others.
- **Tidying drops only separators.** Two things have a separator between them exactly if the pattern
  has one there, outside the groups that were left out, and it's one of those. Every line shows
  something, and on a line with fields, each separator stands between two things that show.
- **A protected value is printed exactly as it was given,** and is never split.
- **Abbreviations come in order,** each in its own fields, and stop once the line fits on the number of
  lines that it's printed on. Each puts its short form in place of each match, as described above, and
  keeps the rest of the value byte for byte.
- **Only a `caps-line` gets capitals.** They replace its fixed text and unprotected values, after the
  abbreviations and before it's measured or broken, and nothing else changes. That they show, and have
  no control character, is checked each time they're made.
- **A line breaks only where its template allows.** It keeps everything in order, and loses only the
  separator or the spaces at each break. A wrapped value may break at just the runs of spaces that have
  something visible on both sides.
- **A broken line takes the fewest lines that it can,** at any stage of its abbreviations. So an address
  is rejected for overflow only if no allowed breaks would make it fit.
- **`require` only rejects, and breaking only rescues.** A label is the one that its template would make
  without `require`. One that would be made without `wrap` and `break before` is made with them.
- **No address is rejected without cause.** Once a row has its template, it's rejected only if it
  overflows, has no field to print, would print an unprintable character or U+FFFD, or would lack a
  required field or a protected value. Every damaged or lacking field is named, whatever else is wrong.

### Taken for granted by the proofs
The proofs take these from the program's own code, so they're only tested.
- The width of text is measured correctly.
- Unicode's capitals change nothing but case. This is tried on every character.
- Rows of names are recognized and compared correctly.
- Abbreviations match the right text. That covers where a word or an accented letter ends, which
  letters count as the same, what `*` allows, and when a match gets capitals.
- The place where a group begins, and so where `break before` may break, is found correctly.
- The proof of the fewest lines needs three more things. Wrapping is tried on every field that `wrap`
  names, a part of a line that fits is never taken to be too wide, and what follows a separator is never
  wider than its whole line.

### Only tested
- Parsing the templates, dividing their statements among the countries, and finding their faults.
- Reading the command line and the files, and choosing between commas, semicolons and tabs.
- That a run is stopped for a faulty file and only for one, and prints nothing besides its labels.
- Which separator stays where several meet, and that a missing group never runs together two things
  that the pattern keeps apart.
- Which way a line is broken, of those with the fewest lines.
- The words and line numbers of the messages, which stretches they show, and which missing fields they
  blame for a group.

The tests compare labels, reasons and whole files with a separate, plain model on thousands of cases.
They also run the built program on 100,000 addresses and on a wrapped value of 10,000 words, with and
without capitals. `stet prove` checks the proofs, and `stet test --scripts` runs the tests.
