# clearance

An advertising agency buys pictures for certain countries, media, dates and numbers of copies, and
books its ads separately. This command checks those ads, or *placements*, against the licenses. It
follows pictures into composites, divides a placement wherever its coverage changes, and shares limited
print runs among campaigns. It then reports which placements are cleared, exactly what isn't covered,
what to ask the licensors for, and which licenses were never needed.

## Running it
From the top of this project, build the command and give it the licenses, the placements and the
layouts, in that order.

    stet build -o tmp/clearance
    tmp/clearance example/licenses.csv example/placements.csv example/layouts.csv

That prints [example/report.txt](example/report.txt), which begins `Cleared: 2 of 5 placements`, and
exits with 1. The exit code is 0 if every placement is cleared, 1 if any isn't, 2 for a mistake in the
command or a file, and 3 if the report couldn't be written.

Before you rely on a report, read [what to look out for](#what-to-look-out-for).

## The files
Each file is UTF-8 CSV with a header. Dates are written as 2027-03-31, and both `from` and `to` are
included. A list has semicolons between its names. Countries and media match in any case.

Spell each id one way. Two licenses, pictures, layouts, placements or campaigns whose ids differ only
in case, or in how an accent is encoded, are a mistake. A picture `beach` and a layout `Beach` aren't.

### Licenses
Each license has one row. Write `any` for countries, media or a date that isn't restricted, and
`unlimited` for copies. Give your own pictures such a license too.

    license,picture,countries,media,from,to,copies
    L-101,beach,DE;AT,print,2027-01-01,2027-06-30,100000
    own-logo,logo,any,any,any,any,unlimited

### Placements
A placement has a row for each country and medium, and rows with the same id are one placement. A row's
copies are spread evenly over its days, so give a single print run a single day. An ad may run in `any`
country or medium, but only a license for plain `any` permits that.

    placement,campaign,layout,country,medium,from,to,copies
    P-1,Summer,summer-page,DE,print,2027-05-01,2027-05-31,60000

Put the most important placements first. If copies are short, they go to the earliest that can be
cleared in full.

### Layouts
A layout lists its own pictures, and the layouts that are reused inside it. For one with no pictures at
all, write `none`.

    layout,pictures,layouts
    collage,beach;family,
    summer-page,logo,collage

A license can't be for a layout's id. If a composite has a license of its own, give it another id as a
picture, and list that in its layout.

### Groups
A fourth file can name regions and sets of media. It's optional, and is read with `--groups FILE`. A
member may be a group, and a group's rows add up.

    group,kind,members
    DACH,country,DE;AT;CH
    Europe,country,DACH;FR;UK
    North America,country,US;CA
    print,medium,magazine;newspaper

Once the file has a row of a kind, every name of that kind in a license or a placement has to be
`any`, a group or a member, so that a misspelled exception can't clear an ad. A license may then list
groups of that kind, and go on with `except` and a second list. Where a kind has no groups, the word
`except` or `excluding` in a license's countries or media is a mistake.

    L-102,beach,Europe except DACH,print,any,any,50000
    L-103,family,any except North America,any except newspaper,any,any,unlimited

A placement's row may name a group as its country, its medium or both.

## The report
The first line counts the placements that are cleared, and up to six sections follow it. A *use* is one
picture in one row of a placement, for some or all of that row's days.

- **PLACEMENTS** says whether each placement is cleared.
- **UNCOVERED USES** lists the days and copies that no license covers, and says why.
- **EXTENSIONS TO REQUEST** has the *requests*, which say what to ask for so that every placement is
  cleared. Each extends a license, or is for a new one. A request asks only for the copies that you'd
  still lack after moving covered copies to other licenses that you hold. One that adds a name that's
  excepted asks to lift the exception for it.
- **LICENSES NEVER NEEDED** lists the licenses that nothing is assigned to. If a request counts on one
  of them, its row says to keep it.
- **PRINT RUNS** shows, for each limited license that's in use, how many copies are left and which
  campaigns have the rest.
- **ASSIGNMENTS** says which license covers each use.

[NOTES.md](NOTES.md) has the finer rules.

## A report for one client
`--campaign NAME` prints the report for just that campaign. Repeat it for a client with several. Give
it the whole agency's files, since the campaigns share the licenses.

    tmp/clearance --campaign Summer example/licenses.csv example/placements.csv example/layouts.csv

The report names no other campaign, nor any of their placements. Its first line and the exit code
count only the chosen ones' placements. A name has to match the placements file's exactly, including
its case, and one that no placement has is a mistake.

## What to look out for
### When you write the files
- **Billboards need a row for each license's term.** The files can't say whether a copy stays up, so a
  copy counts only against the license for the day that it goes out. In a single row, three billboards
  that go up in January are cleared for the rest of the year by a license for one copy, even a used-up
  one. So give each term its own row, with the full number of copies.

      P-2,Summer,summer-page,DE,outdoor,2027-01-01,2027-01-31,3
      P-2,Summer,summer-page,DE,outdoor,2027-02-01,2027-12-31,3

- **A stray quote can hide rows.** Don't type `"` as a ditto mark, since CSV takes all that's between
  two of them for one cell. A quoted cell that spans lines is a mistake if, spaces aside, it begins
  with a line break or the file's separator. Other cells may span lines, so a quote before some text,
  as in `" as above`, can still hide the rows up to the next quote.
- **An exception in other words licenses what it excepts.** Where a kind has no groups, any wording but
  `except` or `excluding` is taken for a name, so `worldwide but not US; CA` licenses CA.
- **The letter `İ` doesn't match `i`,** so `TÜRKİYE` isn't `Türkiye`.

### When you use groups
- **Only the last `--groups` is read,** so put both kinds in one file.
- **A misspelled member is taken for a new country or medium.** With `Europe,country,DAHC;FR`, a
  license for `any except Europe` permits DE.
- **The groups file takes `excluding`, or `except` beside punctuation, for part of a name.** With
  `Abroad,country,worldwide excluding US; CA`, CA is a member, and a license for Abroad clears an ad
  there.
- **A group that's named like a country replaces it.** With a group `CA` for Central America, North
  America above has that group's members in place of Canada.
- **A row that names a group needs one license for all of it.** The command can't tell where the row's
  copies go, so they count once, and only a license that alone permits all the group's members permits
  the row. If several licenses permit it between them, the report says to split the row. Give each
  country or medium its own row then, with its own copies.

### When you act on a report
**Getting only some of the agency's requests, such as one client's, may not clear their placements.** On
the next run, an earlier placement that wasn't cleared may take the new copies, and even those of a
placement that was cleared before. A client's report doesn't warn of that.

### When you send a report to a client
Its figures are the whole agency's, so **the client can see what others add to a license that they
share.**
- A print run's `used` and `left` count every campaign, though only the chosen ones' copies are listed.
- A request that's also for another campaign is shown whole, with all its countries, media, dates and
  copies. Its placements end with `(shared with another campaign)`, so look for that before sending.
- A license that was never needed may say to keep it for another campaign's extension.
- The ids of licenses, pictures and layouts are printed as they are, even if they hold a client's name.

## What is proved, and what is only tested
The proofs cover the steps between reading the files and printing the report, and some checks of the
ids that were read. **The rest of reading, printing, the exit code, and passing one step's results to
the next are only tested.** Nor do the proofs show that the program never crashes.

### The three promises
[SPEC.md](SPEC.md) makes three promises. The second is proved. The other two are checked on every run,
by a check that's proved to enforce them, so if sharing out the copies ever broke one, the program
would stop with no report.
1. **No license covers more copies than it allows.** A copy counts once, on the day that it goes out,
   however long it then stays up.
2. **A placement is cleared only when every picture in it is covered.** It's cleared exactly when each
   of its uses has a license, and all its copies are assigned.
3. **Terms from two licenses are never mixed.** Each license that a use is assigned to permits that
   use's picture, country, medium and days by itself, so one country's copies can't count under
   another's license.

### What else is proved
- A layout holds just what its rows list, all of them together.
- Each placement is given exactly its layout's pictures, however deep they are: none is missed,
  none is added, and none is there twice. The layout that one is "found in" is that layout or inside
  it, and does list the picture.
- A license with groups or exceptions permits a country or a medium exactly when it's listed, however
  deep in a group, and isn't excepted. It permits a group exactly when it permits all the members.
  What `any except` starts from, and that every name in the groups file is recognized, are only tested.
- Dividing a row into uses keeps each day and each copy exactly once, for each picture. A use keeps its
  row's country and medium, and has its own days' share of the copies, which is less than one copy
  away from an even spread.
- The same licenses permit a use on each of its days, and all of them are found.
- A license counts as never needed exactly when nothing in the whole agency is assigned to it.
- Every uncovered use has a request that names its placement, and that would permit its country, medium
  and days. No request takes a right or a copy away from its license. Working out the "ask for" column
  from that, and that it asks for enough copies, are only tested.
- Moving covered copies to other licenses can lower the copies in a request. It never raises them, and
  changes nothing else in the request.
- `--campaign` refuses just the names that no placement has. It picks exactly the chosen campaigns'
  placements, in order, with the results that they have in the whole agency. Each keeps all its
  requests, which ask for the same as before and name no other placement. That the rest of the report
  names no other campaign or placement is only tested.
- A request in a campaign's report counts as shared exactly when it also named a placement that's left
  out, and none in the agency's does. Printing the mark is only tested.
- Among the licenses, layouts and placements that come out of reading, no license is for a layout's id,
  and no two licenses, pictures, layouts or campaigns have ids that differ but would match as countries.
  Which spellings match, the same rule for placements' ids, and that such files are refused with both
  spellings while good ones are accepted, are only tested.

### What is only tested
These are tested against a slow model on small random agencies, with and without groups.
- The copies are shared out so that a placement that fits beside the cleared ones above it is cleared,
  and no more are uncovered than have to be. The licenses never needed can all be given up with no
  coverage lost, and no other could go too. A print run isn't spent where an unlimited license that's
  kept would do.
- The printed report shows every day and copy as assigned or uncovered, divides a row only where
  coverage changes, and gives the right totals and reasons. The exit code agrees with it.
- Getting all the agency's requests clears every placement, even if you give up the licenses never
  needed that aren't marked "keep it". Each request is for the nearest license, and names just the
  groups, countries and media that it lacks. None asks for what no uncovered use calls for.
- The requests that name a placement, or that are in a campaign's report, are enough for those ads and
  the ones already cleared, so long as no other placement takes the new copies.
- No request could ask for one copy fewer unless another asked for more. Where either of two could be
  lowered, it's the one for the earlier license. Just the right licenses are marked "keep it".
- Writing out the single names that each license permits changes nothing in the report.
- A report for chosen campaigns has just the right rows of the agency's. A request that isn't marked as
  shared asks for nothing that the client's own uses don't call for.

Which files are refused is tested by examples. Slips in ids, words that except and ditto marks are also
tested on random files.

## How fast it is
100,000 placements of 5,000 pictures take under 2 seconds. It's slower when many overlapping
licenses for one picture run out. For 100,000 placements of that picture, 10 such licenses take a
second or two, 30 take 4 seconds, and 100 take 40. If they differ in many countries and media, 30 can
take over 4 minutes, though under a second for 3,000 placements.

With groups of 200 countries, 100,000 placements take about a second. If they all have to be split
among 200 licenses for one picture, they take 2 seconds, and among 400 they take 3 or 4.

## Finding your way in the code
src/main.stet runs the steps in order. The modules in src/input read the files. Then division.stet
divides the placements into uses, clearance.stet shares out the copies, and ledger.stet checks and
records the result. requests.stet works out what to ask for, and plan.stet lowers that by making room.
Last, campaigns.stet picks out what a report shows, and report.stet prints it.

A module's own tests are beside it. src/cases has worked cases, and src/properties has the tests on
random agencies. The slow model that those compare with is in src/model, and the tests' helpers are in
src/testing. The scripts in test/ run the built command. These two commands check everything:

    stet prove --thorough
    stet test --thorough --scripts
