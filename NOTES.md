# Notes

## Open questions
1. **Should the groups file refuse `excluding`, and `except` beside punctuation, too?** It doesn't, since
   that rule is only for a license's cells. So with `Abroad,country,worldwide excluding US; CA`, CA is
   a member, and a license for Abroad clears an ad there.

## Rules that must always hold
1. No license covers more copies than it allows.
2. A placement is cleared only when every picture in it is covered, however deep in its layouts, on
   every day and for every copy.
3. Terms from two licenses are never mixed to cover a use that neither permits alone.
4. Dividing a placement loses no day and no copy, and counts none twice.
5. A placement isn't refused if the licenses could cover it along with the cleared placements above
   it, and no more copies are called uncovered than have to be.
6. If we get every extension that's listed, and give up every license called never needed that isn't
   marked "keep it", every placement is cleared. The requests that name a placement are enough for it,
   beside the placements already cleared. A campaign's report lists just those, for its own placements.
7. We could give up all the licenses that are called never needed, together, and lose no coverage.
8. No request could ask for one copy fewer by moving covered copies among the licenses that we hold,
   on their present terms, without another request asking for more.
9. No use is assigned to a license that leaves out or excepts any one of its countries or media,
   however deep in a group.
10. On a license, groups and exceptions are only shorthand. Writing out the single names that it
    permits changes nothing in the report.
11. A report for chosen campaigns never names another campaign, or any of its placements.
12. No ad is cleared from files that have a mistake, whatever the order of their rows.
13. A request in a client's report is marked exactly when it's also for a campaign that wasn't chosen.

## Other rules
- A placement's copies are spread evenly over its days, rounding toward the start.
- A print run that's too small for everyone goes to the placement that's earlier in the file,
  provided that it can be cleared in full. That doesn't always clear the most placements.
- Two licenses may share one use's copies, if each of them alone permits its picture, country, medium
  and days. Adding up two print runs isn't mixing terms.
- A copy is a copy of the ad, so a picture that's in a layout twice uses one copy.
- Placements that aren't cleared share what's left afterward, in file order. Those copies count as
  used, and only the rest are reported as uncovered.
- A copy counts only against the license for the day that it goes out, however long it stays up.
- An ad with fewer copies than days has days on which no copy goes out. They still need a license
  that permits them, though it may be used up, and they're shown with 0 copies.
- A print run isn't spent on a use that an unlimited license permits, unless that license is one of
  those never needed.
- A license's copies are one total, over all its countries, media and days.
- Where either of two licenses could be given up, the later one in the file is the one that's named.
  A license that only covers part of a placement that isn't cleared still counts as needed. An
  unlimited license may be called never needed because a print run can do its work.
- An uncovered use extends the license for its picture that needs the fewest of countries, media and
  dates changed, then the fewest days added, then the fewest single countries and media added (`any`
  counts as one), then no more copies before any are moved. Only a picture with no license gets a new
  one.
- A request names only what its license lacks, as extended so far, even by an earlier member of the
  same group. If it has none of a group, the group is named. If it has some, the group's members are
  gone through in the file's order, by the same rule. A new license is described likewise. Adding an
  excepted name lifts the exception for it, and adding `any` lifts them all.
- A request asks only for the copies that are still lacking once room has been made on its license,
  and says nothing of copies if none are. To make room, covered copies may move to any other license
  that permits them on its present terms, even one that's never needed, and that one may pass copies
  on in turn. Uncovered copies stay with their request, and count against its license.
- An earlier request can't take the copies that a later request has left on its own license. Only
  what's left after the later one's uncovered copies is room, so making room never raises a request.
- If the same room could lower either of two requests, the one whose license is earlier in the file
  gets all that it can use first.
- PRINT RUNS and ASSIGNMENTS show the copies before any are moved.
- Requests for one license are merged, so French print in 2027 and German TV in 2030 ask for both
  media in both countries until 2030. They needn't be the cheapest set, and one may make another
  unnecessary.
- A license that was never needed is marked "keep it" if it's to be extended, or if the requests count
  on its copies. Going from the last in the file to the first, each is left unmarked if no request
  would be higher without it and those already left unmarked.
- Countries, media, their groups and the groups' kinds are matched whatever their case. EU includes
  DE only if the groups file says so. Ids of licenses, pictures, layouts and placements have to match
  exactly.
- Two ids of one kind (licenses, pictures, layouts, placements or campaigns) that differ, but would
  match as countries, are a mistake, whichever files they're in. The message has both spellings. A
  picture `beach` and a layout `Beach` are of different kinds.
- A group stands for exactly its members, to any depth, and its rows add up. Countries and media each
  have their own names. Once a kind has a group, every name of that kind has to be `any`, a group or
  a member.
- A license permits the single names in its first list that aren't in its list after `except`.
  Excepting a name that the first list lacks is harmless. `except` is a word of its own when spaces,
  semicolons or the cell's ends are on both sides of it.
- `any except World` is a mistake if World has every country in the groups file, since that license
  is left with no country. The same goes for media.
- A placement's country or medium may be `any`, which only a license for plain `any` permits.
- A placement's row may name groups. Its copies count once, and only a license that alone permits all
  their members permits it, or divides it.
- A use that no license permits gets the reason "split the row" if, copies aside, each of its single
  countries, in each of its single media, on each of its days, is permitted by some license for the
  picture. `any` is a single name here. The use still gets a request.
- Copies are plain digits, at least 1, and all the placements' together have to fit in 63 bits.
- Columns may be in any order and case, and other columns and blank rows are ignored. Cells may be
  separated by commas, semicolons, tabs or bars. Spaces around a cell's text are dropped, but a
  quoted cell can't have any outside its quotes.
- In any file and column, a quoted cell that spans lines is a mistake if, spaces aside, its text begins
  with a line break or the file's separator. That goes for the header and for a blank row too. A
  lone CR counts as a line break, and a tab as a space unless it's the separator. The message has the
  line where the row starts.
- A picture is "found in" the layout that lists it and is the fewest steps inside the placement's.
- A layout may have several rows, which add up. So do a placement's, even if two are the same.
- The first mistake in a file stops the run with no report. That includes a blank cell (but for one
  of a layout's two lists), a repeated license id, a layout that's unknown or contains itself, a name
  that's both a picture and a layout, and a placement whose rows differ in campaign or layout.
- A license whose picture is a layout's id is a mistake, even if no placement uses that layout.
- These are mistakes too: an unknown name or kind, a group that contains itself, `any` as a group, a
  member or an exception, and a license that's left with no country or no medium. So is `except` in
  the groups file, twice in a cell, without a list on each side, or with no groups of its kind. As in
  the other files, no name of a country or a medium, or of a group, has a comma or a semicolon in it.
- Where a kind has no groups, a license's cell of that kind is a mistake if it has `except` or
  `excluding`, in any case, with no letter or digit on either side. Letters and digits are those of any
  script, however an accent is encoded.
- `none`, in any case, isn't a picture's id. A license for it is a mistake, and so is a layout's row
  that lists it with other pictures.
- A section of the report that has no rows is left out.
- `--campaign` only chooses what's shown. Copies are shared out, requests are made and licenses are
  called never needed for the whole agency, so each row agrees with the agency's report.
- A campaign's report counts and lists only its placements. It has the requests that name one of
  them, the licenses never needed whose pictures are in them, and the print runs that they're assigned
  to, even for 0 copies. Other campaigns and their placements are dropped from those rows' lists.
- A client may see figures that other campaigns add to, without their names. A print run's `used` and
  `left` are the agency's. A request that's shared with another campaign is shown whole, with that
  campaign's countries, media, dates and copies in it.
- A request that's also for a placement that isn't shown ends its placements cell with a space and
  `(shared with another campaign)`, however many campaigns share it. The agency's report has no mark.
- A campaign's report doesn't warn that its requests may not be the last. If we get only those, another
  campaign's placement that's earlier in the file, and wasn't cleared, may take the new copies on the
  next run. Getting the whole agency's requests clears both.
- A license stays marked "keep it" in a campaign's report, whoever it's kept for. That's "for another
  campaign's extension" if its own request isn't shown or, when it has none, if no request for its
  picture is.
- A chosen name has to match the placements file's exactly. Once the files have been read with no
  mistake, all the names that no placement has are reported together, in sorted order.
