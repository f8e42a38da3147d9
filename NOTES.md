# Notes

## Open questions
- Should the Japanese sample allow a sixth line? Its unit may move down a line, but it still has
  `max-lines 5`, since the ticket names no other. So an address with a postcode, a company and a name
  is rejected if its unit has to move.

## Rules that must always hold
1. No label is wider or longer than its template allows.
2. Nothing is clipped. An address is either printed, or rejected with the reason.
3. If an address has a value for a protected field, that value is on its label, exactly as it was
   given, or the address is rejected.
4. Abbreviations are tried in the template's order, and only while their line doesn't fit on the
   number of lines that's being tried.
5. A missing field leaves no stray separator and no blank line.
6. Tidying never changes the data, or the punctuation in it.
7. An optional group is printed only when all of its fields have values.
8. Each address gets one outcome, in the file's order, and only lines that were measured are printed.
9. An abbreviation changes only what it matches.
10. Fixed text, fields and lines keep the template's order, and tidying never runs two things together.
11. No printed line has a control character.
12. Every label has each field that its template requires of that address.
13. `require` only ever rejects. It never changes a label that's printed.
14. Breaking loses nothing but the separator or the spaces at each break, keeps everything in order,
    and never splits a protected value.
15. A line breaks only where its template allows, and every resulting line shows something.
16. An address is rejected for overflow only if no allowed breaks, at any stage of its abbreviations,
    would make it fit.
17. `wrap` and `break before` never change a label that would be printed without them.
18. Capitals change the case of letters and nothing else, and only on a `caps-line`. A protected value
    keeps its case there.
19. On a line with fields, each of the template's separators stands between two things that show.
20. Two lines that each hold enough separators for a whole row are never read as one address.
21. No label is printed from a file whose rows of names disagree.
22. No printed value holds U+FFFD that came from the address.

## Other rules that a user would notice
- Space around a cell is dropped, and space inside it is kept. A cell with nothing visible in it is a
  missing field, and a row of such cells is skipped. Above the column names, only empty lines are.
- An address is rejected if its country is missing or has no template, if its row has the wrong
  number of cells, or if its label would have no field on it.
- An address is rejected if a printed value holds a line break, a tab, another control character or
  a mark that changes the direction of text.
- The file's separator is the one that splits a `country` column off the first row. If several do,
  it's the one that splits off the most fields that templates print.
- Broken CSV quoting, or two columns with one name, stops the run.
- A row that looks like several stops the run even if it's blank or has the wrong number of cells. Its
  lines end at LF or CR LF, and not at a CR by itself.
- A column with no name doesn't make a later row a row of names, but it counts when the two are
  compared. A byte-order mark is ignored before any of the names, unless a quote follows it, which is
  broken quoting.
- A field that has to be on the label and isn't gets a reason for each different rule that needs it.
  These come before any other reason, such as what overflowed.
- Each damaged field gets one reason, which comes next and hides no other. A value counts as it was
  given, even if an abbreviation would replace its U+FFFD. One in the template is printed.
- In a reason, lines are numbered and counted as broken. A line that no breaking can fit counts as
  one, and its stretches are shown as they are after every abbreviation.
- If no stretch is too wide, but each way to fit a line would leave an invisible word from the middle
  of a value on a line by itself, the reason shows the whole line.
- The widths that a reason gives for a `caps-line` are those of its capitals.
- Whatever Unicode gives a capital counts as a letter, so ⅳ becomes Ⅳ, ⓐ becomes Ⓐ and ﬁ becomes FI.
- A field that's named `if` needs quotes if it comes first after `require`.
- A word ends at anything that isn't a letter or a digit, such as a hyphen, except at an apostrophe
  with a letter straight after it. A soft hyphen or a word joiner doesn't end one, and is passed over
  on either side of the apostrophe.
- A long form that itself ends with an apostrophe, such as `Sant'`, matches before a letter.
- A match in capitals gets the short form as it's written if the long form has no small letters, or
  if capitals would save no room.
- Only `.` counts as a full stop after a short form, and only in the same value, as earlier
  abbreviations left it. One in fixed text or the next field is printed beside the short form's.
- Accents count when names and abbreviations are matched. ß doesn't match SS, and Turkish İ and ı
  don't match i and I, so those spellings need a name or an abbreviation of their own.
- A vowel sign that's drawn on both sides of its consonant, as in Bengali or Tamil, takes two columns
  however it's stored.
- These are faults in a template:
  - a separator at either end of a line that has fields, or on both sides of a bracket
  - on such a line, fixed text outside a group that touches a field or has no letter or digit
  - on such a line, fixed text with nothing visible in it, such as a zero-width space by itself
  - a short form that's empty, or isn't narrower than its long form
  - `protect`, `require`, `if`, `in`, `wrap` or `break before` naming a field that no line prints
  - `in` or `wrap` naming a protected field
  - `wrap` or `break before` with no field, and `break` without `before`
  - `require` with no field, or an `if` that isn't followed by exactly one
  - a line break other than LF or CR LF in the middle of a comment
  - a country or a limit that's given twice, and a template with no field
- Every line that can't be parsed is reported at once. When they all parse, the first remaining
  fault in each template is reported.
