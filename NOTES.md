# Notes

## Rules that must always hold
1. **Limits.** No label is wider or longer than its template allows, and only lines that were measured
   are printed.
2. **Outcomes.** Each address gets one outcome, in the file's order. It's either printed, or rejected
   with the reason, and never clipped.
3. **Order.** Fixed text, fields and lines keep the template's order.
4. **Separators.** On a line with fields, each of the template's separators stands between two things
   that show, so a missing field leaves no stray one. Tidying never runs two things together, and never
   changes the data or the punctuation in it.
5. **Lines.** Every printed line shows something, whatever is missing and wherever it's broken.
6. **Groups.** An optional group is printed only when all of its fields have values.
7. **Protected values.** If an address has a value for a protected field, that value is on its label
   exactly as it was given, or the address is rejected. It's never abbreviated, split or put in capitals.
8. **Required fields.** Every label has each field that its template requires of that address.
   `require` only ever rejects, and never changes a label that's printed.
9. **Abbreviations.** They're tried in the template's order, and only while their line doesn't fit on
   the number of lines that's being tried. Each changes only what it matches.
10. **Breaks.** A line breaks only where its template allows, keeps everything in order, and loses
    nothing but the separator or the spaces at each break. `wrap` and `break before` never change a
    label that would be printed without them.
11. **Overflow.** An address is rejected for overflow only if no allowed breaks, at any stage of its
    abbreviations, would make it fit.
12. **Capitals.** They change the case of letters and nothing else, and only on a `caps-line`.
13. **Bad characters.** No printed line has a control character, and no printed value holds U+FFFD that
    came from the address.
14. **Stray quotes.** Two lines that each hold enough separators for a whole row are never read as one
    address.
15. **Joined lists.** No label is printed from a file whose rows of names disagree.

## Other rules that a user would notice
These are the ones that neither SPEC.md nor README.md gives.

### The address file
- The file's separator is the one that splits a `country` column off the first row. If several do,
  it's the one that splits off the most fields that templates print.
- Space around a cell is dropped, and space inside it is kept. A cell with nothing visible in it is a
  missing field, and a row of such cells is skipped. Above the column names, only empty lines are.
- Broken CSV quoting, or two columns with one name, stops the run.
- A row that looks like several stops the run even if it's blank or has the wrong number of cells. Its
  lines end at LF or CR LF, and not at a CR by itself.
- A column with no name doesn't make a later row a row of names, but it counts when the two are
  compared. A byte-order mark is ignored before any of the names, unless a quote follows it, which is
  broken quoting.

### Rejections
- An address is rejected if its country is missing or has no template, if its row has the wrong
  number of cells, or if its label would have no field on it.
- A field that has to be on the label and isn't gets a reason for each different rule that needs it.
  These come first. Each damaged field then gets one reason, and any others, such as what overflowed,
  come last.
- A value is damaged if it has U+FFFD as it was given, even if an abbreviation would replace that. A
  U+FFFD in the template is printed.
- In a reason, lines are numbered and counted as broken. A line that no breaking can fit counts as
  one, and its stretches are shown as they are after every abbreviation.
- If no stretch is too wide, but each way to fit a line would leave an invisible word from the middle
  of a value on a line by itself, the reason shows the whole line.

### Abbreviations
- A word ends at anything that isn't a letter or a digit, such as a hyphen, except at an apostrophe
  with a letter straight after it. A soft hyphen or a word joiner doesn't end one, and is passed over
  on either side of the apostrophe.
- A long form that itself ends with an apostrophe, such as `Sant'`, matches before a letter.
- A match in capitals gets the short form as it's written if the long form has no small letters, or
  if capitals would save no room.
- Only `.` counts as a full stop after a short form, and only in the same value, as earlier
  abbreviations left it. One in fixed text or the next field is printed beside the short form's.

### Letters
- Accents count when names and abbreviations are matched. ß doesn't match SS, and Turkish İ and ı
  don't match i and I, so those spellings need a name or an abbreviation of their own.
- On a `caps-line`, whatever Unicode gives a capital counts as a letter, so ⅳ becomes Ⅳ, ⓐ becomes Ⓐ
  and ﬁ becomes FI.
- A vowel sign that's drawn on both sides of its consonant, as in Bengali or Tamil, takes two columns
  however it's stored.

### Faults in a template
- These are faults:
  - a separator at either end of a line that has fields, or on both sides of a bracket
  - on such a line, fixed text outside a group that touches a field or has no letter or digit
  - on such a line, fixed text with nothing visible in it, such as a zero-width space by itself
  - a short form that's empty, or isn't narrower than its long form
  - `protect`, `require`, `if`, `in`, `wrap` or `break before` naming a field that no line prints
  - `in` naming a protected field
  - `require`, `wrap` or `break before` with no field, and `break` without `before`
  - an `if` that isn't followed by exactly one field
  - a line break other than LF or CR LF in the middle of a comment
  - a country or a limit that's given twice, and a template with no field
- A field that's named `if` needs quotes if it comes first after `require`.
- Every line that can't be parsed is reported at once. When they all parse, the first remaining
  fault in each template is reported.
