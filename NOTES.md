# Notes

## Open questions

There are none.

## Rules that must always hold

1. Nobody is lost, invented or split: each site's total for each sex survives, in whole people.
2. Every row is counted, or the input is refused, so a stray quote never hides a row.
3. Nobody is counted twice because a site's rows overlap, and a row under one of the names for a sum that
   README.md lists is never counted.
4. Direction marks in the names of sites or needs never change the result.
5. Nobody is moved to an age that their row rules out, except by two years from a guessed round age. Even
   then, they stay between the youngest and the oldest age that their site has for their sex.
6. A row of fewer than five people never changes how another broad row is divided.
7. A figure that isn't marked as estimated is exactly what the sites recorded for those ages.
8. With or without needs, no published count is below the privacy threshold, and nor is either count
   behind a published heaping index. A chart is withheld only when no merging could make it safe, and
   then no figures are printed or saved.
9. The output shows nothing of the counts inside a merged band, and anyone can work out every amount from
   the needs and the published figures alone. Those counts can still affect the bands' ends, the marks,
   the needs' bases, the heaping table and the estimates in other bands.
10. A counted need, worked out person by person from the recorded ages and then rounded up, equals
    its amount or lies within its range.
11. Each age is in exactly one published band, and a bar's label, figure and axis are its own.
12. A bar's area shows its people, so merging never makes a bar longer than the longest of its parts.
13. The CSV has exactly the bands, figures and marks of the chart made with the same options.
14. Saving replaces only an empty file or one that begins as an earlier result does, and never a file
    of tallies or of needs.

## Other rules

### Reading tallies and needs

- Columns can be in any order and case, and others are ignored, but no two can have the same name.
  The separator can be a comma, a semicolon, a tab or a bar. A semicolon file whose header has more
  commas than semicolons is refused.
- A quoted cell spans lines if it has an LF or a CR, even one by itself.
- A row of unknown age, or of another or unknown sex, is refused. Ages run to 130, so that a code such as
  999 is refused too, and all counts together run to 10 billion.
- An age that's in none of a site's rows has nobody.
- A name for a sum is refused as a site even in a row of nobody, but a need can have one.
- An amount can leave out the digits on one side of its point, as in .5 or 5., but can't have a sign, a
  comma or an exponent. So 1.500 is one and a half, and 0,3 is refused.
- A bad file of needs is refused even if the chart would be withheld.

### Names

- Every kind of space is the same in a name. The Greek accents that don't count are the acute, the grave
  and the circumflex. A breathing, as in Ἀ, does count.
- The direction marks are U+061C, U+200E, U+200F, U+202A to U+202E, and U+2066 to U+2069. A name of only
  marks is refused as an empty one is, and a row with nothing else in any cell is skipped as an empty
  row is. In a sex, an age, a number or the name of a required column, they're refused.
- Sites are listed in the order of their names as they're matched, and needs in the order in which they
  first appear.

### Estimates

- Heaping is measured only on 30 people or more, and only in the five-year windows around 25, 30, …
  60. Smoothing applies to every round age from 5 up. Both leave out a window that a broad row reaches into.
- "Chance" means within two standard deviations.
- An index is graded on the United Nations' scale, except that 95 or less reads "few round ages".
- An open band that starts after 80 thins out over ten years. A closed row that's at least ten years
  wide and reaches 89, such as 60-99, thins out as an open one does.
- The chart's open band is drawn up to where it thins out, whatever the oldest person's age.
  That follows from the last common band, so a need's cut above 80 raises it, as `--bands` would.

### Privacy

- Figures are exact, with no rounding or noise, even though an estimate can hint at a small count.
  With a threshold of 10, 1,000 girls aged 0-9, and 5, 6, 7, 8 or 9 aged 10, the figure for 0-4 is 638,
  636, 634, 632 or 630, though age 10 is in a merged band. An index can hint too: with 32 women in all,
  167 is 10 of 30, which leaves two outside the sample. And whether a round age is measured or smoothed
  can hint at a site's youngest or oldest age. README.md has to warn of such hints, and of publishing
  two charts.
- Zero is below the threshold, so an empty band is merged away. A population of only one sex never
  gets a chart, and a site where every measured age is round has its index withheld.
- Merging goes from the youngest band or stretch up, and a remainder that's too small joins the one
  before it.
- No site's own counts are published, and nor is the number of estimated people in a figure. Site
  names, and whether a site was smoothed, are published whatever the threshold.

### Needs

- A row of needs cuts the bands for both sexes, whatever the row's sex, and even if its amount is 0.
- A band's low and high rates are the least and the most that any of its ages gets, up to 130 in the
  open band. So a need for ages 0-99 isn't one for everyone.
- For the basis, each sex is judged by its own rows and rates. Two bands' rates differ if either their
  low or their high ones do.

### Saving

- A file that may not be replaced is reported before a bad input or a withheld chart is. An existing file
  has to be readable, and a refused input leaves it as it was.
- A file with the header of tallies or of needs is kept even if its first column's name starts with `<svg`.
  So is a table or a file of figures that another program has given CR LF line ends or a byte-order mark.
- A link to the file that standard output or error goes to, such as /dev/stdout after `>> log`, is a
  stream. It's written to whatever that file holds, except for tallies or needs.
- A point that starts a file's name counts as its last point, so the CSV beside `.svg` is `.csv`.
- If the chart or the CSV can't be opened for writing, neither is replaced. But two runs at once can
  leave a pair that doesn't match.
- If one of the two names is a symbolic link to the other, and that's missing, empty or figures, only the
  CSV is saved, and it exits with 1.
- `--out /dev/stdout --csv` exits with 1, since no CSV can be saved beside it.
