# Population pyramid

Turns anonymous age tallies from several intake sites into one SVG population pyramid. It puts
mismatched age bands into common ones, smooths ages that were guessed to round numbers, marks the
figures that are estimates, and merges bands that are too small to publish. From the published
figures, it can also work out needs such as school places and food.

## Running it

Build it with `stet build`, which writes tmp/main. The tallies in examples/ are made up.

    tmp/main examples/*.csv --title "Example camp" --out pyramid.svg
    tmp/main examples/*.csv --bands 0,5,12,18,60 --threshold 10 --text

Each file, or standard input if there's none, is UTF-8 CSV with these columns:

    site,sex,age,count
    River Gate,female,7,41
    North Road,m,5-11,212
    North Road,f,60+,34

A sum over sites would count its people twice, so a row is refused if its site's whole name is Total,
Totals, Subtotal, Grand total, Sum, All or All sites. Case, extra spaces and invisible characters don't
matter. A sum under any other name, such as "Sub-total" or one in Arabic, is still added in.

The invisible direction marks that Arabic, Persian and Urdu spreadsheets put in a cell are dropped
from a site's name.

| Option | Meaning |
|-|-|
| `-o`, `--out PATH` | Save the result instead of printing it. It won't replace a file of tallies or of needs. |
| `-k`, `--threshold N` | The smallest count that may be published. The default is 5. |
| `--bands AGES` | The ages at which the common bands start. The default is every five years to 80+. |
| `--needs PATH` | Work out the needs in this file, and show them with the chart. |
| `--title TEXT` | The chart's heading. |
| `--text` | Write the figures as a plain table instead of SVG. |
| `--csv` | Print the figures as CSV instead. With `--out`, save them beside the chart or the table. |

It exits with 1 for a bad row, a file that can't be read or written, or a file of needs with no rows.
It exits with 2 for a bad option, and 3 if the chart is withheld.

## Figures for a spreadsheet

`--csv` prints the chart's figures as CSV, in place of the chart or the `--text` table:

    first_age,last_age,female,male,female_basis,male_basis
    0,4,1200,1180,counted,counted
    5,59,4310,3975,counted,partly estimated
    60,,210,190,counted,mostly estimated

There's a line for each published band, youngest first. The open band's last age is empty, and a
one-year band gives its age twice. A basis is "partly estimated" for `*`, "mostly estimated" for `**`,
and otherwise "counted". There's no total, title, heaping or table of needs, but `--bands`,
`--threshold` and `--needs` shape the bands as usual.

With `--out`, one run saves both, and prints nothing. This saves camp.svg and camp.csv:

    tmp/main examples/*.csv --out camp.svg --csv

- `.csv` takes the place of the file name's last point and all after it, or is added if there's no point.
- If the path itself ends in `.csv`, in any case, only the CSV is saved, at that path.
- Earlier files with those names are replaced. But if either holds tallies or needs, nothing is saved,
  and it exits with 2. So don't name the chart after a file of tallies in the same folder.
- If either file can't be written, it exits with 1 and names that file.
- The figures aren't tallies, so save them where `*.csv` won't pick them up as an input next time.

## Working out needs

A file of needs is CSV too. This is examples/needs/made-up.csv. **Its rates are made up,** so don't
plan with them.

    need,sex,age,amount,per
    Classrooms,all,6-11,1,40
    Secondary places,all,12-17,1,1
    Grain kg,all,0-4,0.3,1
    Grain kg,all,5+,0.45,1
    Hygiene kits,female,12-49,1,1
    Water liters,all,0+,15,1

A row gives each person of that sex and age a rate of `amount` ÷ `per`, and anyone in none of a need's
rows gets 0. Sex and age are written as in a tally, and sex can also be `all`. An amount is from 0 to
100,000, with at most three digits after a point. `per` is a whole number from 1 to 1,000,000, and is
the same in all of a need's rows. Those rows can't overlap for either sex.

    tmp/main examples/*.csv --needs examples/needs/made-up.csv --text

That ends with this table, which the SVG has just below its key:

    Need              Amount  Basis
    Classrooms            29  estimated
    Secondary places     886  estimated
    Grain kg           2,543  estimated
    Hygiene kits       1,743  estimated
    Water liters      90,000  counted

- **The bands** are also cut where each row's ages start and end, so this chart has 5, 6–9 and 10–11.
- **An amount** comes from the published figures alone, and is rounded up once, at the end.
- **A range,** such as 2,610–2,700, means that ages with different rates were merged for privacy. It runs
  from everyone in such a band getting its lowest rate to everyone getting its highest. So a range can
  be wide: if 12–17 is merged into 12–59, secondary places run from 0 to all the people in that band.
- **The basis** is "estimated" if a broad row or a guessed age reaches across a line between two bands
  whose rates differ. The true need may then be outside even a range. Otherwise it's "counted".

Needs change the bands, so **charts made with different needs are two charts of the same people,** as are
one with needs and one without. Put all the needs in one file, and publish only that chart.

## What it does to the counts

1. **Heaping** is measured for each site and sex by Whipple's index, on single-year ages from 23 to
   62. If the index is 110 or more and chance can't explain it, each round age's excess over its
   four neighbors is spread over those five years. The index is withheld if those who gave a round
   age, or those who didn't, are fewer than the threshold.

   A site may take only some ages. For each sex, they're taken to run from the first age of its
   youngest row to the last age of its oldest, not counting rows of nobody. A round age whose five
   years reach outside them is neither measured nor smoothed. So a real heap at the very edge of a
   site's ages stays. A gap in the middle of them isn't recognized: those ages count as having
   nobody, so a round age beside the gap can look heaped and be smoothed into it.
2. **Broad bands** are divided in whole people, along a slope between the site's neighboring bands.
   An open band such as 60+ thins out toward age 90.
3. **Small bands** are merged until both sexes reach the threshold in every band. If either sex has
   too few people in all, the chart is withheld. With needs, the whole stretches between their cuts
   are merged first, and then the bands inside each, so a cut is only lost if a stretch is too small.
4. **Bars** show people by area. A figure that depends on steps 1 or 2 is striped and starred: `*`
   if at most half of it is estimated, and `**` if more is.

The threshold protects one chart. Comparing two charts of the same people, such as ones with
different `--bands` or `--needs`, can reveal a smaller count, so publish only one. Estimates are worked out from
the true counts, so where one or two sites make up the chart, a reader who knows their bands may be
able to work back to a small count, or to a site's youngest or oldest age. NOTES.md has an example.

## What's proved, and what's tested

Each proof covers every input on which the program doesn't panic.

| Proved | Where the proof stops |
|-|-|
| Each line after a file's header is blank, apart from any direction marks in its site's cell, or gives one row to its own site and sex, or gets the input refused. No two rows for one site and sex overlap. | Guessing the separator, finding the columns, reading a cell's text, dropping direction marks and matching site names are only tested. So is that each named file is read, and that a valid one is accepted. |
| No row is counted under a site whose name matches one of the listed names for a sum. | Matching a name's spellings to the list, and the list itself, are only tested. |
| Smoothing and redistribution keep each site's total for each sex, in whole people. The published counts add up to the recorded total for each sex. | |
| No band's count is below the threshold. The chart is withheld exactly when a sex's total is, and then nothing is written to standard output or saved. Both hold whatever the needs are. | That merging favors the needs' cuts, and keeps as many bands as it can between them, is only tested. |
| A measured heaping index is shown exactly when those who gave a round age, and those who didn't, both reach the threshold. | Counting those two groups is only tested. |
| The published bands cover each age once. Each has the people of the common bands that were merged into it, and its bars span its years. | Reading `--bands` is only tested, and its result is checked at run time. Finding the needs' cuts and adding them to the bands are each proved, but that the chart uses the result is only tested. |
| A band, or a run of bands, has everyone whose row puts them there and nobody whose row rules it out, give or take two years from a round age. No age is doubted unless heaping was detected. | The index, when it counts as detected, how many ages count as guessed, and the slope that divides a broad row are only tested. |
| When a site's people of one sex are smoothed and divided, nobody is put in a common band that's wholly below their youngest age or above their oldest. | Which windows are left out of the index is only tested. |
| A figure that's graded as counted is exactly what the sites recorded for those ages. It's graded as an estimate just when a broad row or a guessed age reaches across an end of its band. | The choice between `*` and `**` is only tested. |
| Each need's amount, or both ends of its range, is exactly what its rates and the published figures give, rounded up. It's "counted" just when no broad row or guessed age reaches across a line at which its low or high rate changes. Nobody has two rates for one need. | Reading a file of needs, and matching a row to a person's sex and age, are only tested. |
| A counted need, worked out person by person and rounded up, equals its amount or is within its range, wherever in their rows people's ages really are. | That says nothing of an estimated need. |
| A bar's length times its years is proportional to its people, to a hundredth of a pixel of length. It fits on the axis, and ends at the right place among the ticks. On one scale, a merged bar is no longer than the longest of its parts, however many there are. | These are the lengths that are worked out. Drawing them, and the numbers on the ticks, are only tested. |
| After its header, the CSV has one line for each published band, in order, with its ages, its figures and the words for their marks, and nothing else. In one run, the CSV and the chart or table are made from the same pyramid. | That the chart as drawn reads the same as the CSV is only tested. So is that each goes to the right file. |
| No file is saved but `--out` and, with `--csv`, the one that's worked out to be beside it. Each has first passed the check for tallies and needs. | Working out the CSV's name, and recognizing tallies and needs, are only tested. |
| The pyramid that the chart, the table and the CSV are made from holds only the threshold, the published bands with their figures and grades, each site's name, indexes and whether it was smoothed, and each need's name, amount and basis. | That doesn't say what a reader can work out from those. |

The SVG and the table are only tested. Tests read both back for generated camps, and check each age
label, figure, mark, heading, key entry and tick against its bar, and each need's row. Others check that the output
doesn't change when people move inside a merged band in ways that alter no estimate or index, or when
rows of nobody are added. `--out` and the CSV beside it are each tested to survive a crash or a failing
disk, and never to replace tallies or needs. Such a failure can leave one new and the other old, so run
it again.

Overflow and the ranges of numbers are checked at run time, and the largest allowed population is
tested, with the largest amount.
