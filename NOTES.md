# Notes

## Open questions

- **Is zero a count that's too small to publish?** The spec says that no published count falls below
  the threshold, so zero is merged away too: an empty band tells a reader who isn't in the camp. As a
  result, a population of only one sex never gets a chart, and a site where every age is round has
  its index withheld.
- **What about people of another or unrecorded sex, or of unknown age?** A back-to-back chart has no
  place for them, and leaving them out silently would undercount. Their rows are refused.
- **Should two charts of the same tallies be allowed?** The threshold protects one chart. Subtracting
  two charts with different bands, sites or dates can reveal a small count, and the command keeps no
  record of earlier runs with which to prevent it.

## Rules that must always hold

1. Nobody is lost, invented or split: each site's total for each sex survives, in whole people.
2. No published count is below the privacy threshold, and nor is either count behind a published
   heaping index.
3. A chart is withheld only when no merging could make it safe.
4. A bar's area shows its people, so merging never makes a bar longer than the longest of its parts.
5. A figure that isn't marked as estimated is exactly what the sites recorded for those ages.
6. Nobody is moved to an age that their row rules out, except by two years from a guessed round age.
7. Nobody is counted twice because a site's rows overlap.
8. Each age is in exactly one published band, and a bar's label, figure and axis are its own.
9. The output says nothing about the counts inside a merged band, beyond what the bands' ends, the
   marks and the heaping table imply.

## Other rules

- A site's rows for one sex can't overlap or repeat, even across files. That catches "0-5, 5-10", a
  total row, and a file that's given twice. A site with two separate lists needs two names.
- Site names that differ only in case, in invisible characters, or in the kind or number of spaces
  around their words are one site. Sites are listed by name, as it was first spelled.
- An age that's in none of a site's rows has nobody, and writing it out with a count of 0 changes no
  figure. Both ends of a band such as 5-9 are included.
- Ages run to 130, so that a code such as 999 is refused, and all counts together to 10 billion.
- Columns can be in any order and case, and others are ignored. The separator can be a comma, a
  semicolon, a tab or a bar.
- Heaping is measured only on 30 people or more, and only in the five-year windows around 25, 30, …
  60 that no broad row reaches into. "Chance" means within two standard deviations.
- An index is graded on the United Nations' scale, except that 95 or less reads "few round ages".
- Smoothing applies to every round age from 5 up, unless a broad row is within two years of it.
- An open band that starts after 80 thins out over ten years. A closed row that's at least ten years
  wide and reaches 89, such as 60-99, thins out as an open one does.
- The chart's open band is drawn up to where it thins out, whatever the oldest person's age.
- Merging goes from the youngest band up, and a remainder that's too small joins the band before it.
- No site's own counts are published, and nor is the number of estimated people in a figure. Site
  names, and whether a site was smoothed, are published whatever the threshold.
- A withheld chart or a refused input leaves an existing `--out` file as it was. `--out` never
  replaces a file that starts with a tally's header, whether or not it's an input. So an existing one
  has to be readable.
