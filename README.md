# clearance

Matches an agency's advertising placements to the picture licenses it bought. It follows pictures
into composites, divides a placement wherever its coverage changes, and shares limited print runs
among campaigns. It reports the exact uncovered uses, the extensions to request, the licenses that
were never needed, and which license covers what.

    stet build -o tmp/clearance
    tmp/clearance example/licenses.csv example/placements.csv example/layouts.csv

That prints [example/report.txt](example/report.txt). The exit code is 0 if every placement is
cleared, 1 if any isn't, 2 for a mistake in the command or a file, and 3 if the report couldn't be
written.

## The files
All three are UTF-8 CSV with a header. Dates are written as 2027-03-31, and both `from` and `to` are
included. A list has semicolons between its names.

**Licenses** have a row each. Write `any` for countries, media or a date that isn't restricted, and
`unlimited` for copies. Give your own pictures such a license too.

    license,picture,countries,media,from,to,copies
    L-101,beach,DE;AT,print,2027-01-01,2027-06-30,100000
    own-logo,logo,any,any,any,any,unlimited

**Placements** have a row for each country and medium, and rows with the same id are one placement.
Its copies are spread evenly over its days, so give a single print run a single day. Put the most
important placements first: if copies are short, they go to the earliest that can be cleared in full.

    placement,campaign,layout,country,medium,from,to,copies
    P-1,Summer,summer-page,DE,print,2027-05-01,2027-05-31,60000

**Layouts** list their own pictures, and the layouts that are reused inside them. For one with no
pictures at all, write `none`.

    layout,pictures,layouts
    collage,beach;family,
    summer-page,logo,collage

[NOTES.md](NOTES.md) has the finer rules, and the open questions.

## How sure it is
**Proved:**
- Every picture in a layout is found, however deep it is.
- Dividing a run loses no day and no copy, and counts none twice.
- A placement is cleared only if each of its pictures has been granted all of its copies, and a
  license that allows it on every day in each country and medium.
- A license is called never needed exactly when nothing is assigned to it.

**Checked on every run,** by a check that's proved to enforce them. If the search ever broke one,
the program would stop with no report:
- No license covers more copies than it allows.
- Each license that a use is assigned to permits that use by itself, so terms are never mixed.

**Only tested,** against a slow model on random agencies: that a placement which fits is cleared,
that no more copies are uncovered than have to be, that the extensions clear everything, and that
the licenses never needed are all that can be given up. Reading the files, which includes giving
each placement its layout's pictures, and printing the report are only tested too.

100,000 placements of 5,000 pictures take under 2 seconds. It's slower when many overlapping
licenses for one picture run out: with 100 of them, about a second for each 1,000 placements.
