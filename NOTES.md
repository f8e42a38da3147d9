# Notes

## Open questions
- **Is a field with no column in the address file just missing?** It's treated as an error that stops
  the run, since `{postcod}` would otherwise drop the postal code from every label without a word.
  Only the templates that the file's addresses use are checked. An empty cell is a missing field.
- **May a long line wrap?** It doesn't, since where to break an address is a postal rule. So
  abbreviations can cure a line that's too wide, but not a label with too many lines.
- **Should an address with no postal code be rejected?** It's printed without one. The brief lets any
  field be missing, and "protected" only means that a field is never abbreviated.

## Rules that must always hold
1. No label is wider or longer than its template allows.
2. Nothing is clipped. An address is either printed, or rejected with the reason.
3. A protected field is printed exactly as it was given.
4. Abbreviations are tried in the template's order, and only while the label doesn't fit.
5. A missing field leaves no stray separator and no blank line.
6. Tidying never changes the data, or the punctuation in it.
7. An optional group is printed only when all of its fields have values.
