# Reviews

## 2027-01-09, a second review, of commit 4a7b463
**One bug found.** I looked where the review below didn't, on the built program:
- 48,000 random agencies with nested layouts, groups, exceptions, placements of several rows, and
  shuffled columns and separators, against a new model written from NOTES.md. It agreed on "found in",
  where rows are divided, who gets the leftover copies, every reason (with "split the row"), each
  request's license, wording and copies after making room, the "keep it" marks and PRINT RUNS, with and
  without `--campaign`. I left out agencies in which two uses would print alike.
- One name in two roles, near misses of `except` and of ids, Turkish, Greek and German capitals,
  invisible characters, rows that start with `#`, odd arguments, and a closed standard output.
- 3,000 placements of 500 pictures each (3 seconds, 1.6 GB), 5,000 layouts that each reuse the last,
  200,000 unused licenses, 100,000 pictures with no license, and a license for each of 3,000 ads (about
  a second each, or less). 300 overlapping licenses for one picture took 22 seconds for 3,000
  placements, which is the slow case that the owner has accepted.

### Bug: a license for a layout's name is ignored, and the ad is cleared
The agency bought a composite, and has also listed the picture that's inside it. The composite's license
has expired, and was for 10 copies in DE. The ad is for 5,000 in FR.

licenses.csv:

    license,picture,countries,media,from,to,copies
    L1,collage,DE,print,2026-01-01,2026-12-31,10
    L2,beach,any,any,any,any,unlimited

placements.csv:

    placement,campaign,layout,country,medium,from,to,copies
    P1,Summer,page,FR,print,2027-05-01,2027-05-01,5000

layouts.csv:

    layout,pictures,layouts
    collage,beach,
    page,,collage

**The right answer** is a mistake that names `collage`, with no report and exit code 2. NOTES.md lists
"a name that's both a picture and a layout" among the mistakes, and `collage` is L1's picture and a
layout. The program does refuse it if `collage` is in the layouts file's `pictures` column.

**The program** says "Cleared: 1 of 1 placement" and exits with 0. It lists L1 as never needed, because
"its picture is in no placement", though the same report shows `collage` in P1, under "found in". With
`--campaign Summer`, L1 isn't mentioned at all. A layout of `none` with a license for its name is
cleared likewise.

### For the owner to decide
Each follows the rules as they're written, but could hurt a user. I reproduced them all.

1. **Punctuation beside `except` can license the excepted countries.** With no groups file, a license
   for `any except: US;CA`, or for `worldwide (except US; CA; MX)`, clears an ad in CA, with exit code
   0. `except` isn't a word of its own there, so the cell is read as a plain list that has CA. Without
   the colon it's refused, and so are both with groups of countries. Should they always be refused?
2. **A slip in a layout's second row drops its pictures.** With the rows `page,beach,` and
   `Page,family,`, an ad on `page` is cleared with no license for `family`, which the report never
   mentions. Should ids that differ only in case be a mistake?
3. **The same slip in a campaign drops an ad from the client's report.** P1 is in `Summer` and cleared,
   and P2 is in `summer` and isn't. `--campaign Summer` says "Cleared: 1 of 1 placement" and exits with
   0. So it does for names that look identical, as with two encodings of the é in `Café`. Should the
   account manager be warned of a near match?
4. **A group can take over a country's code.** With `North America,country,US;CA` and, for Central
   America, `CA,country,GT;HN`, a license for North America clears an ad in GT. Declaring each single
   name, as case 3 of the review below suggests, would catch this too.
5. **`TÜRKİYE` doesn't match `Türkiye`,** although countries match whatever their case. Only Turkish
   rules pair İ with i. The ad is refused, and the report asks to "add countries TÜRKİYE" to a license
   that has it. Should that pair match?

## 2027-01-09, of commit 329dd58
**No bug found.** I tried these on the built program:
- 25,000 random agencies, of up to 25 licenses and 20 placements, with groups and exceptions, against
  a model of my own. It agreed on what's cleared, the total uncovered, each license's terms and limit,
  giving up the licenses never needed, getting every request, and writing groups out. Each
  `--campaign` report had the right rows and exit code, and named no other campaign or placement.
- Campaign names with commas, dashes, quotes, accents and line breaks, and empty or misspelled ones.
- Leap days, the years 0000 and 9999, 2^63 - 1 copies, control characters, and names in other cases.
- Files with a byte-order mark, CRLF, CR, UTF-16 or stray quotes. Files that were empty, cut short,
  doubled, swapped, linked or piped, and a full disk.
- 100,000 rows in one placement, 20,000 pictures in one layout, 10,000 chosen campaigns, and up to
  2,000 licenses for one picture.

### For the owner to decide
Each follows the rules as they're written, but could hurt a user. I reproduced them all.

1. **Buying what a client's report asks for can leave the client worse off** (NOTES.md, question 2).
   L1 is for DE and L2 for DE;FR, with 10 copies each. In file order, another campaign wants 25 in DE,
   and the client wants 10 in DE (P2) and 11 in FR (P3). The client's report clears P2, and asks for 11
   more copies of L2 for P3. Once those are bought, the other campaign takes them, P3 is still refused,
   and **P2 is no longer cleared**. The question doesn't mention that loss. On my random agencies, 4%
   of clients were still short after acting on their report, and in 2% some placement lost its
   clearance. Should the report warn of it?
2. **A client can read another client's plans** (question 1). L1 is for DE and print, with 100 copies.
   Another campaign books 5,000 on TV in JP, and the client books 10 in print in FR. The client's report
   says "add countries JP, FR; add media tv; 4,910 more copies", and names only the client's placement.
   A reused layout that's named after another campaign is printed too, under "found in". Should a
   shared request be marked, so that the account manager notices before sending it?
3. **A misspelled member in the groups file can clear an ad.** With `DACH,country,DE;AT;CH` and
   `Europe,country,DAHC;FR`, a license for `any except Europe` clears an ad in DE, with exit code 0.
   DAHC is taken for a country. Should each single name have to be declared?
4. **Ditto marks in an ignored column hide a row.** If two rows in turn have just `"` in a `note`
   column, CSV makes the second row part of the first one's note. An unlicensed ad in that row vanished,
   leaving "Cleared: 1 of 1 placement". A spreadsheet would escape the marks, so this takes a file
   that was edited by hand. Should a cell that spans lines get a warning?
5. **A second `--groups` silently replaces the first,** although `--campaign` adds up. With countries
   in one file and media in the next, a license for EU refused an ad in DE, and the report asked to "add
   countries DE". Should that be a mistake?
6. **30 licenses for one picture can take minutes.** You let 100 stay slow, when README.md said that 30
   take 4 seconds for 100,000 placements. If each has a different two thirds of 200 countries and 10
   media, and the copies run out, that takes 260 seconds. 20,000 placements take 24 seconds, and 3,000
   take under one. I don't count it as a bug, since it takes far more ads of one picture than your
   trial year had. Is that still acceptable? The script below writes the files, given 100000.

The gaps that you've already settled behave as they're described: billboards in one row, a row pasted
twice, merged requests, and an unlimited license that's called never needed.

```python
import datetime, random, sys
n, r = int(sys.argv[1]), random.Random(1)
day = lambda d: datetime.date(2027, 1, 1) + datetime.timedelta(d)
some = lambda kind, total: ";".join(f"{kind}{i}" for i in r.sample(range(total), total * 2 // 3))
print("layout,pictures,layouts\npage,pic,", file=open("layouts.csv", "w"))
with open("licenses.csv", "w") as f:
    print("license,picture,countries,media,from,to,copies", file=f)
    for i in range(30):
        dates = f"{day(r.randrange(-200, 200))},{day(r.randrange(200, 600))}"
        print(f"L{i},pic,{some('c', 200)},{some('m', 10)},{dates},{n * 23}", file=f)
with open("placements.csv", "w") as f:
    print("placement,campaign,layout,country,medium,from,to,copies", file=f)
    for i in range(n):
        d, where = r.randrange(365), f"c{r.randrange(200)},m{r.randrange(10)}"
        print(f"P{i},C,page,{where},{day(d)},{day(d + r.randrange(30))},{r.randint(1, 2000)}", file=f)
```
