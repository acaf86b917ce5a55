# Notes

## Rules that must always hold
1. No license covers more copies than it allows.
2. A placement is cleared only when every picture in it is covered, however deep in its layouts, on
   every day and for every copy.
3. Terms from two licenses are never mixed to cover a use that neither permits alone.
4. Dividing a placement loses no day and no copy, and counts none twice.
5. A placement isn't refused if the licenses could cover it along with the cleared placements above
   it, and no more copies are called uncovered than have to be.
6. If we get every extension that's listed, and give up every license called never needed that isn't
   marked "keep it", every placement is cleared. The requests that name a placement are enough for it,
   beside the placements already cleared. A campaign's report lists just those, for its own placements.
7. We could give up all the licenses that are called never needed, together, and lose no coverage.
8. No request could ask for one copy fewer by moving covered copies among the licenses that we hold,
   on their present terms, without another request asking for more.
9. No use is assigned to a license that leaves out or excepts any one of its countries or media,
   however deep in a group.
10. On a license, groups and exceptions are only shorthand. Writing out the single names that it
    permits changes nothing in the report.
11. A report for chosen campaigns never names another campaign, or any of its placements.
12. No ad is cleared from files that have a mistake, whatever the order of their rows.
13. A request in a client's report is marked exactly when it's also for a campaign that wasn't chosen.

## Other rules
These are the ones that neither SPEC.md nor README.md gives.

### Reading the files
- Columns may be in any order and case, and other columns and blank rows are ignored. Cells may be
  separated by commas, semicolons, tabs or bars. Spaces around a cell's text are dropped, but a
  quoted cell can't have any outside its quotes.
- The first mistake in a file stops the run with no report. Besides those in README.md, these are
  mistakes:
  - A blank cell, but for one of a layout's two lists.
  - Copies that aren't plain digits or are 0, or placements whose copies together don't fit in 63 bits.
  - A repeated license id, or a placement whose rows differ in campaign or layout.
  - A layout that's unknown or contains itself, or a name that's both a picture and a layout, even if
    no placement uses it.
  - `none`, in any case, as a license's picture, or listed with other pictures in a layout's row.
  - A group of an unknown kind, a group that contains itself, or `any` as a group, a member or an
    exception.
  - A comma or a semicolon in the name of a country, a medium or a group.
  - `except` as a word of its own in the groups file, twice in a license's cell, or without a list on
    each side.
  - A license that's left with no country or no medium, as `any except World` is if World has every
    country in the groups file.
- The rule on ditto marks holds in any file and column, and for the header and a blank row too. A lone
  CR counts as a line break, and a tab as a space unless it's the separator. The message has the line
  where the row starts.
- Ids have to match exactly. Two of one kind count as two spellings if they'd match as countries,
  whichever files they're in, and the message has both.
- A placement's rows add up, even if two are the same.
- Countries and media each have their own names, and a group's kind may be in any case. EU includes DE
  only if the groups file says so.
- `except` is a word of its own when spaces, semicolons or the cell's ends are on both sides of it.
  Excepting a name that the first list lacks is harmless. Where a kind has no groups, `except` or
  `excluding` is refused in any case, if it has no letter or digit on either side. Letters and digits
  are those of any script, however an accent is encoded.

### Sharing out the copies
- A license's copies are one total, over all its countries, media and days. A copy is a copy of the
  ad, so a picture that's in a layout twice uses one copy.
- The even spread of a placement's copies rounds toward the start. Days on which no copy goes out still
  need a license that permits them, though it may be used up, and they're shown with 0 copies.
- Two licenses may share one use's copies, if each of them alone permits its picture, country, medium
  and days. Adding up two print runs isn't mixing terms.
- Going by the file's order doesn't always clear the most placements. Those that aren't cleared share
  what's left afterward, in file order. Those copies count as used, and only the rest are reported as
  uncovered.
- Where either of two licenses could be given up, the later one in the file is never needed. A license
  that only covers part of a placement that isn't cleared still counts as needed. An unlimited license
  may be called never needed because a print run can do its work.

### Requests
- An uncovered use extends the license for its picture that needs the fewest of countries, media and
  dates changed, then the fewest days added, then the fewest single countries and media added (`any`
  counts as one), then no more copies before any are moved. Only a picture with no license gets a new
  one.
- Requests for one license are merged, so French print in 2027 and German TV in 2030 ask for both
  media in both countries until 2030. They needn't be the cheapest set, and one may make another
  unnecessary.
- A request names only what its license lacks, as extended so far, even by an earlier member of the
  same group. If it has none of a group, the group is named. If it has some, the group's members are
  gone through in the file's order, by the same rule. A new license is described likewise. Adding
  `any` lifts all of a license's exceptions.
- To make room for a request, covered copies may move to any other license that permits them on its
  present terms, even one that's never needed, and that one may pass copies on in turn. Uncovered
  copies stay with their request and count against its license, so only what's left after them is room
  for another request. The request whose license is earlier in the file gets all the room that it can
  use first. One that then lacks no copies says nothing of copies. PRINT RUNS and ASSIGNMENTS show the
  copies before any are moved.
- A license that was never needed is marked "keep it" if it's to be extended, or if the requests count
  on its copies. Going from the last in the file to the first, each is left unmarked if no request
  would be higher without it and those already left unmarked.

### The report
- A section that has no rows is left out.
- A picture is "found in" the layout that lists it and is the fewest steps inside the placement's.
- A use that no license permits gets the reason "split the row" if, copies aside, each of its single
  countries, in each of its single media, on each of its days, is permitted by some license for the
  picture. `any` is a single name here. The use still gets a request.
- A client's report has the requests that name one of its placements, the licenses never needed whose
  pictures are in them, and the print runs that they're assigned to, even for 0 copies. A shared request
  is marked once, however many campaigns share it.
- A license stays marked "keep it" in a client's report. That's "for another campaign's extension" if
  its own request isn't shown or, when it has none, if no request for its picture is.
- Once the files have been read with no mistake, all the chosen names that no placement has are
  reported together, in sorted order.
