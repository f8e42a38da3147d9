# Reviews

## 2027-01-06, at d0739ac

**No bug was found.**

### What was tried
- The built program was compared with a model written for this review, on 9,000 random templates and
  180,000 addresses. They mixed groups, headings, capitals, abbreviations, both kinds of break,
  protected and required fields, and accented, wide and invisible text. Every label, rejected row and
  exit code agreed.
- Capitals in German, Greek, Georgian and Irish, widths in several Asian scripts, and abbreviations
  beside odd spaces and apostrophes.
- Files with a byte-order mark, CR LF or CR, stray quotes, mixed separators or a repeated header. A
  file cut short, a link, a pipe, swapped arguments, the program's own output, and a full disk.
- 500,000 addresses for 250 countries, 16,000 columns, and a letter with 200,000 accents each took
  under a second. The slowest was 10,000 addresses that all had to be wrapped, under 200
  abbreviations, at 6.5 s.

### For the owner to decide
Each of these follows README.md or NOTES.md, but could hurt a user. All exit with 0 and give no
warning. The worst is first.

1. **Two ditto marks swallow an address.** In CSV, the two quotes below make one cell, so Cy gets
   neither a label nor a rejection. It takes a file typed by hand, and a column that isn't printed.
   Should a line break in such a column be reported?

       country,name,street,note
       X,Al,1 Elm St,fragile
       X,Bo,2 Elm St,"
       X,Cy,3 Elm St,"

2. **A file cut short in its last cell gives a clipped label.** With the US sample, a file that ends
   in `Salem,OR,973` prints `Salem, OR 973`, though the postcode is protected. CSV needs no final line
   break. Should the lack of one get a warning?
3. **A missing field can leave what reads as another address.** With no postcode,
   `{postcode}-{extra} {city}` prints `1234 Salem`. With no street, `{number}[ {street}]{unit}` prints
   1 and 4 as `14`. `require` prevents both, but `check` doesn't suggest it. The US sample has none, so
   it prints a label of just `Al` and `Apt 2B`. Should the samples require a street and a city?
4. **A protected value keeps its case on a `caps-line`,** as in `LONDON sw1a 1aa`. Staff can't have a
   postcode both protected and in capitals. This is the open question in NOTES.md.
5. **An abbreviation can change part of a name.** `abbreviate North to N` makes `O'N Road` of
   `O'North Road`. It spares `North's`, but makes `N´s` and `N‘s` where the apostrophe was mistyped, and
   `Ngate` of a `Northgate` with a zero-width space in it. `abbreviate St. to St` makes `StJohn` of
   `St.John`. Should these count as single words?
6. **Fixed text outside a group outlives its field.** With no box, `PO Box {box}, {city}` prints
   `PO Box, Salem`. Should `check` warn of it?

### What's called proved
Each sentence in README.md was read against its claims. It said too much in two places, and has been
corrected.
- It called it proved that a line takes the fewest lines, and that an address overflows only if no
  allowed breaks would fit. But the claims take from the code which values get wrapped, and whether a
  part of a line fits. In a scratch copy, all 175 claims were still proved when `breaks.is_wrapped`
  ignored a `wrap` of several fields, and again when `planning.fits` refused a part of exactly the full
  width. The tests caught both slips.
- That separators stand between two things that show holds only on a line with fields.
  `line - AIR MAIL -` is printed as it's written.

## 2027-01-07, at 9139b4e

**No bug was found.** This review looked where the last one didn't: at faulty templates, the wording
of reasons, and the width of every character.

### What was tried
- 30,000 randomly damaged copies of the sample templates. None caused a panic, `check` and `print`
  gave the same faults, and each fault showed the line that it named.
- 4,000 random address files, with all three separators, shuffled columns, blank rows and cells of
  several lines. Each row got one outcome, and each rejection the right line number. The totals were
  right, as were the widths, marks and counts in 21,000 reasons.
- Every Unicode character but CR and LF, on a `line` and on a `caps-line`. Widths were compared with
  the C library's for those in Unicode 14. They differ only for the two-part vowels in NOTES.md, and
  for some rare signs, such as U+0600.
- Templates with a byte-order mark, curly quotes or the largest limits. Lists in UTF-16 or Latin-1,
  two lists joined, a file name that isn't UTF-8, and closed or full standard streams.
- A million rejections took 1.5 s. Time grows with the abbreviations: 200 more in the US sample took
  100,000 addresses, a tenth of them too wide, from 0.5 s to 9 s. The slowest was 10,000 addresses that
  all had to be wrapped, under 500 abbreviations, at about 40 s.

### For the owner to decide
None of these breaks a written rule, but each could hurt a user. All but the second exit with 0 and
give no warning. The worst is first. The last review's six are still open.

1. **A value that its template doesn't print is dropped.** The Japanese sample has no `{unit}`, so
   unit 405 at `丸の内1-3` gets a label without it, though the same column is printed for the US and
   Germany. Should a run warn of a value in a column that only other countries print?
2. **Two lists joined with their columns in different orders give wrong labels.** With
   `line {street} {number}/{unit}`, the last row below prints `Ring 4/17`, and not `Ring 17/4`. The only
   sign is that line 3 is rejected, since `there's no template for the country "country"`. Should a
   second row of column names stop the run if it differs from the first?

       country,street,number,unit
       X,Ring,17,4
       country,street,unit,number
       X,Ring,4,17

3. **The Japanese sample can run two numbers together.** It has `{street}{number}`, so `丸の内2` and
   `1-3` print as `丸の内21-3`, which reads as another address. Should it keep them apart?
4. **Text that was damaged earlier is printed.** A list that has been through the wrong encoding has
   U+FFFD in place of its accented letters, and prints `50667 K�LN`. Should that reject the address?
5. **A missing field can leave an `&` or a doubled comma.** With no partner,
   `{first} & {partner} {surname}` prints `Ann & Lee`, though `{first}[ & {partner}] {surname}` is
   right. With no title, `[{name}\,] {title}, {company}` prints `Al,, Acme`. Should `check` warn of these?
6. **A short form can double a full stop.** The US sample makes `Lakeside Supplies Inc..` of
   `Lakeside Supplies Incorporated.` Should it print just one?
