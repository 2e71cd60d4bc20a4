# Population pyramid

This command is for registrars at a refugee camp, who need to know the ages of its people to plan schools
and food supplies. It turns anonymous tallies from several intake sites into one population pyramid,
which is a chart with a bar for each sex in each band of ages.

The sites may use different bands, and many ages are guesses that end in 0 or 5. So the program puts
everyone in common bands, smooths the guessed ages, marks the figures that are estimates, and merges bands
that are too small to publish. It can also work out needs, such as classrooms and grain.

## An example

The tallies in examples/ are from three made-up sites. From this folder, build the program, and print
their figures as a table:

    stet build
    tmp/main examples/*.csv --bands 0,5,12,18,60 --text

The second command prints:

    Age    Female    Male
    0–4      *522    *525
    5–11     *706    *646
    12–17    *475    *411
    18–59  *1,443  *1,065
    60+      *101    *106
    All     3,247   2,753

    * partly estimated, ** mostly estimated

    Whipple's index  Female                    Male
    Clinic           not measured              not measured
    North Road       not measured              not measured
    River Gate       284 very rough, smoothed  282 very rough, smoothed

Whipple's index measures heaping, which is how far ages pile up on round numbers. It's 100 if they don't,
and 500 if every age is round. Only River Gate recorded adults in single years, so only its ages could
be measured.

Without `--text`, the same figures are drawn as an SVG chart. This saves one that a browser can open:

    tmp/main examples/*.csv --bands 0,5,12,18,60 --title "Example camp" --out pyramid.svg

## Publish only one chart

No published count is below a privacy threshold, which is 5 unless you choose another. But the threshold
only protects one chart. **Comparing two charts of the same people can reveal a smaller count, so publish
only one.** Charts made with different `--bands` or `--needs` are two such charts.

Even one chart can give hints. Estimates are worked out from the true counts, so where one or two sites
make up the chart, a reader who knows their bands may be able to work back to a small count, or to a
site's youngest or oldest age. NOTES.md has an example.

## Options

| Option | Meaning |
|-|-|
| `-o`, `--out PATH` | Save the result instead of printing it. It only replaces an empty file or an earlier result. |
| `-k`, `--threshold N` | The smallest count that may be published. The default is 5. |
| `--bands AGES` | The ages at which the common bands start. The default is every five years to 80+. |
| `--needs PATH` | Work out the needs in this file, and show them with the chart. |
| `--title TEXT` | The chart's heading. |
| `--text` | Write the figures as a plain table instead of SVG. |
| `--csv` | Print the figures as CSV instead. With `--out`, save them beside the chart or the table. |

An option that's given twice is refused, in either spelling, even with the same value.

It exits with 1 for a bad row, a file that can't be read or written, or a file of needs with no rows.
It exits with 2 for a bad option or a file that it won't replace, and 3 if the chart is withheld.

## Writing the tallies

The program reads each file that you name, or standard input if you name none. Each is UTF-8 CSV with
these columns:

    site,sex,age,count
    River Gate,female,7,41
    North Road,m,5-11,212
    North Road,f,60+,34

A sex is female, male, f or m. An age is a single year, a band that includes both its ends, or an open band
such as 60+. Three kinds of mistake would miscount people, so they're refused:

- **A site's rows for one sex can't overlap or repeat,** even across files. That catches "0-5, 5-10", a
  total over all ages, and a file that's given twice. A site with two separate lists needs two names.
- **A sum over sites would count its people twice.** So a row is refused if its site's whole name is Total,
  Totals, Subtotal, Grand total, Sum, All or All sites. A sum under any other name, such as "Sub-total" or
  one in Arabic, is still added in.
- **Two stray quotes, such as ditto marks, would make one cell of the rows between them.** So a quoted cell
  is refused if it spans lines and holds three or more of the file's separators, in any column of tallies
  or needs, header included. The message gives the line where its row starts. A harmless long note can be
  refused too: put it on one line, or take out its separators.

Spell each site in one way. Case and a few other differences [don't count](#when-two-names-are-the-same),
but **other spellings make two sites,** as `Réo` and `Reo` do, and rows that are repeated under them are
counted twice. Look through the sites that the result lists.

## Figures for a spreadsheet

`--csv` prints the chart's figures as CSV, in place of the chart or the `--text` table:

    tmp/main examples/*.csv --bands 0,5,12,18,60 --csv

That prints:

    first_age,last_age,female,male,female_basis,male_basis
    0,4,522,525,partly estimated,partly estimated
    5,11,706,646,partly estimated,partly estimated
    12,17,475,411,partly estimated,partly estimated
    18,59,1443,1065,partly estimated,partly estimated
    60,,101,106,partly estimated,partly estimated

There's a line for each published band, youngest first. The open band's last age is empty, and a
one-year band gives its age twice. A basis is "partly estimated" for `*`, "mostly estimated" for `**`,
and otherwise "counted". There's no total, title, heaping or table of needs, but `--bands`,
`--threshold` and `--needs` shape the bands as usual.

With `--out`, one run saves both, and prints nothing. This saves camp.svg and camp.csv:

    tmp/main examples/*.csv --out camp.svg --csv

- `.csv` takes the place of the file name's last point and all after it, or is added if there's no point.
- If the path itself ends in `.csv`, in any case, only the CSV is saved, at that path.
- Earlier results with those names are replaced. But if either name has any other file, nothing is saved,
  and it exits with 2. So don't name the chart after a spreadsheet in the same folder.
- If either file can't be written, it exits with 1 and names that file.
- The figures aren't tallies, so save them where `*.csv` won't pick them up as an input next time.

## What saving replaces

An existing file is replaced only if it's empty, or begins as an earlier result does:

- at `--out`, a chart (starting `<svg`), a table (a first line of just Age, Female and Male, with spaces
  between them), or figures (exactly their header line);
- at the name of the CSV beside it, figures only.

Otherwise it exits with 2, names the file, and leaves both names untouched. That goes for a file that
arrives while the input is being read, too. Devices and pipes are just written to.

Only the beginning counts, so notes that you added below an earlier result are lost with it, and so is
another program's picture that starts with `<svg`. A file that arrives during the saving itself can be lost.

## Working out needs

A file of needs is CSV too. This is examples/needs/made-up.csv. **Its rates are made up,** so don't
plan with them.

    need,sex,age,amount,per
    Classrooms,all,6-11,1,40
    Secondary places,all,12-17,1,1
    Grain kg,all,0-4,0.3,1
    Grain kg,all,5+,0.45,1
    Hygiene kits,female,12-49,1,1
    Water liters,all,0+,15,1

A row gives each person of that sex and age a rate of `amount` ÷ `per`, and anyone in none of a need's
rows gets 0. Sex and age are written as in a tally, and sex can also be `all`. An amount is from 0 to
100,000, with at most three digits after a point. `per` is a whole number from 1 to 1,000,000, and is
the same in all of a need's rows. Those rows can't overlap for either sex.

    tmp/main examples/*.csv --needs examples/needs/made-up.csv --text

That ends with this table, which the SVG has just below its key:

    Need              Amount  Basis
    Classrooms            29  estimated
    Secondary places     886  estimated
    Grain kg           2,543  estimated
    Hygiene kits       1,743  estimated
    Water liters      90,000  counted

- **The bands** are also cut where each row's ages start and end, so this chart has 5, 6–9 and 10–11.
- **An amount** comes from the published figures alone, and is rounded up once, at the end.
- **A range,** such as 2,610–2,700, means that ages with different rates were merged for privacy. It runs
  from everyone in such a band getting its lowest rate to everyone getting its highest. So a range can
  be wide: if 12–17 is merged into 12–59, secondary places run from 0 to all the people in that band.
- **The basis** is "estimated" if a broad row or a guessed age reaches across a line between two bands
  whose rates differ. The true need may then be outside even a range. Otherwise it's "counted".

Needs change the bands, so **charts made with different needs are two charts of the same people,** as are
one with needs and one without. Put all the needs in one file, and publish only that chart.

## What it does to the counts

1. **Heaping** is measured for each site and sex by Whipple's index, on single-year ages from 23 to
   62. If the index is 110 or more and chance can't explain it, each round age's excess over its
   four neighbors is spread over those five years. The index is withheld if those who gave a round
   age, or those who didn't, are fewer than the threshold.

   A site may take only some ages. For each sex, they're taken to run from the first age of its
   youngest row to the last age of its oldest, not counting rows of nobody. A round age whose five
   years reach outside them is neither measured nor smoothed. So a real heap at the very edge of a
   site's ages stays. A gap in the middle of them isn't recognized: those ages count as having
   nobody, so a round age beside the gap can look heaped and be smoothed into it.
2. **Broad bands** are divided in whole people, along a slope between the site's neighboring bands.
   An open band such as 60+ thins out toward age 90.

   A row of fewer than five people sets no slope for its neighbors, whatever the threshold. That side is
   level, as it is beside a row of nobody. Those people are still counted, and still widen their site's
   ages. **Five people can still tilt a large row:** of 4,200 women aged 18-59, 700 are put at 18–24, but
   only 207 if the site also has five girls of 17.
3. **Small bands** are merged until both sexes reach the threshold in every band. If either sex has
   too few people in all, the chart is withheld. With needs, the whole stretches between their cuts
   are merged first, and then the bands inside each, so a cut is only lost if a stretch is too small.
4. **Bars** show people by area. A figure that depends on steps 1 or 2 is striped and starred: `*`
   if at most half of it is estimated, and `**` if more is.

## What it can get wrong

Some mistakes in the tallies aren't noticed, and their figures can still be shown as counted:

- **A file that's cut short can pass.** If it ends inside its last count, 1180 may be read as 11. If it ends
  between rows, even just after the header, the missing people are left out.
- **A comma can cut a count short.** If the last column is for notes, `A,f,0+,12,400` is 12 women.
- **An age of 99 is believed,** though it's a common code for "unknown". Such people are counted as old.

Some tallies get poor estimates or a misleading bar:

- **Many tiny sites all round the same way.** Twenty sites that each have 2 women aged 60+ give 20 aged
  60–64, but the same 40 women at one site give 12.
- **Heaping isn't seen if it's spread over sites that are too small to measure.** Their guessed ages aren't
  smoothed or marked.
- **Ages that were guessed to tens leave a zigzag,** since nobody is moved more than two years. With 100
  people at each of 0, 10, … 80, the five-year bands from age 5 go 40, 60, 40, 60.
- **A row of `80-89` thins out to nobody, even below an older row.** With 800 aged `80-89` and 600 aged
  `90-99`, the five-year bands have 600, 200, 450 and 150.
- **A site for children can seem to have adults.** If nobody is over 17, the last band is 15+, and it's drawn
  as a thin bar up to age 90.

A valid file can also be refused, because its separator is guessed. A short file with semicolons, whose
notes span lines and have commas, gets "there's no column called site". Put each note on one line.

## When two names are the same

When names of sites, sums or needs are matched, case, extra spaces and invisible characters don't count,
and nor do accents and diaereses on Greek letters. Each of these groups is one character:

- i, ı, I and İ;
- the apostrophes U+0027, U+2018 and U+2019;
- the hyphens and dashes U+002D and U+2010 to U+2014;
- yeh, U+064A and U+06CC;
- kaf, U+0643 and U+06A9.

A name is shown as it was first spelled, but without the invisible direction marks that Arabic, Persian
and Urdu spreadsheets put in a cell.

## What's proved, and what's tested

Each proof covers every input on which the program doesn't panic. Three gaps apply throughout:

- **Understanding the input is only tested.** That means finding a file's separator and columns, reading
  each cell, telling whether two names are the same, and reading `--bands`. It's also only tested that
  each named file is read, and that a valid one is accepted.
- **The SVG and the `--text` table are only tested.** The proofs are about the figures and lengths that
  they're made from.
- **No proof says what a reader can work out** from the published figures. See
  [Publish only one chart](#publish-only-one-chart).

| Proved | Where the proof stops |
|-|-|
| Each row of tallies that isn't empty is counted once, under its own site and sex, or else the input is refused. No counted row has a cell that spans lines and holds three separators. No two rows for one site and sex overlap. | That this leaves stray quotes no way to hide a row is only tested, as is refusing such a cell in a header or in needs. A site whose spellings aren't matched is taken for two. |
| No row is counted under a site whose name matches the list of names for a sum. | What's on the list is only tested. |
| Smoothing and dividing keep each site's total for each sex, in whole people. The published figures add up to the recorded total for each sex. | |
| No published figure is below the threshold. The chart is withheld just when either sex has fewer people than that in all, and then no chart or figures are printed or saved. Needs don't change either rule. | That merging keeps the needs' cuts, and as many bands as it can between them, is only tested. |
| A measured heaping index is shown just when those who gave a round age, and those who didn't, both reach the threshold. | Counting those two groups is only tested. |
| Each age is in exactly one published band. A merged band has just the people of the bands that went into it. | That the bands are cut where the needs' ages start and end is only tested. |
| Nobody is moved to a band that their row rules out, except by up to two years from a round age. Ages are only smoothed where heaping was detected. | The index, which ages it's measured on, when heaping counts as detected, how many people are moved, and the slope that divides a broad row are only tested. |
| Rows of fewer than five people never change the slope that's worked out for another row. | That the row's people are then divided in the same way, even at a site that's smoothed, is only tested. So is that five people do set a slope. |
| Before merging, nobody is put in a band that's wholly below the youngest age that their site has for their sex, or wholly above the oldest. | A gap in the middle of a site's ages can still be given people. |
| A figure with no mark is exactly what the sites recorded for those ages. A figure is marked just when a broad row or a guessed age reaches across an end of its band. | The choice between `*` and `**` is only tested. |
| Each need's amount or range is exactly what its rates and the published figures give, rounded up. It's "counted" just when no broad row or guessed age reaches across a line between bands whose rates differ. Nobody has two rates for one need. | Which sexes and ages a row of needs applies to is only tested. |
| Worked out person by person and rounded up, a counted need equals its amount or is within its range, wherever in their rows people's ages really are. | That says nothing of an estimated need, or of ages that were recorded wrongly. |
| A bar's area is in proportion to its people, to a hundredth of a pixel of length. It fits on the axis, and ends at the right place among the ticks. On the same scale, a merged bar is no longer than the longest of its parts. | The numbers on the ticks are only tested. |
| After its header, the CSV has one line for each published band, in order, with its ages, figures and marks, and nothing else. In one run, the CSV and the chart or table are made from the same figures. | That each is printed or saved in the right place is only tested. |
| No file is saved but `--out` and, with `--csv`, one more. Each is checked after the input has been read, and nothing is saved once a check has refused. | The second file's name is only tested. **So is the check itself,** which tells an earlier result from any other file. |
| The chart, the table and the CSV are given nothing about the camp but the published bands, figures and marks, each site's name and indexes and whether it was smoothed, and each need's name, amount and basis. | |

Tests read the SVG and the table back for generated camps. They check each age label, figure, mark,
heading, key entry and tick against its bar, each need's row, and that the CSV reads the same as the
chart. Others check that the output doesn't change when rows of nobody are added, or when people move
inside a merged band in ways that alter no estimate or index.

Tests put generated files at both names, before and during a run, and check that they're replaced just
when each is empty or an earlier result.

Tests also show that a crash or a failing disk leaves each saved file whole. One may then be new and the
other old, so run it again.

Overflow and the ranges of numbers are checked at run time, and the largest allowed population is
tested, with the largest amount.
