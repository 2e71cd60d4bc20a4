# Population pyramid

Turns anonymous age tallies from several intake sites into one SVG population pyramid. It puts
mismatched age bands into common ones, smooths ages that were guessed to round numbers, marks the
figures that are estimates, and merges bands that are too small to publish.

## Running it

Build it with `stet build`, which writes tmp/main. The tallies in examples/ are made up.

    tmp/main examples/*.csv --title "Example camp" --out pyramid.svg
    tmp/main examples/*.csv --bands 0,5,12,18,60 --threshold 10 --text

Each file, or standard input if there's none, is UTF-8 CSV with these columns:

    site,sex,age,count
    River Gate,female,7,41
    North Road,m,5-11,212
    North Road,f,60+,34

| Option | Meaning |
|-|-|
| `-o`, `--out PATH` | Save the result instead of printing it. |
| `-k`, `--threshold N` | The smallest count that may be published. The default is 5. |
| `--bands AGES` | The ages at which the common bands start. The default is every five years to 80+. |
| `--title TEXT` | The chart's heading. |
| `--text` | Write the figures as a plain table instead of SVG. |

It exits with 1 for a bad row or a file that can't be read or written, 2 for a bad option, and 3 if
the chart is withheld.

## What it does to the counts

1. **Heaping** is measured for each site and sex by Whipple's index, on single-year ages from 23 to
   62. If the index is 110 or more and chance can't explain it, each round age's excess over its
   four neighbors is spread over those five years.
2. **Broad bands** are divided in whole people, along a slope between the site's neighboring bands.
   An open band such as 60+ thins out toward age 90.
3. **Small bands** are merged until both sexes reach the threshold in every band. If either sex has
   too few people in all, the chart is withheld.
4. **Bars** show people by area. A figure that depends on steps 1 or 2 is striped and starred: `*`
   if at most half of it is estimated, and `**` if more is.

The threshold protects one chart. Comparing two charts of the same people, such as ones with
different `--bands`, can reveal a smaller count, so publish only one.

## What's proved, and what's tested

Proved, for any tallies once they've been read:

- Smoothing and redistribution keep each site's total for each sex, in whole people, and the
  published counts add up to the recorded total for each sex.
- No band's count is below the threshold, and the chart is withheld exactly when a sex's total is.
- The length that's worked out for a bar, times its years, is proportional to its people, to a
  hundredth of a pixel of length. On one scale, two merged bands get a bar that's no longer than the
  longer of their two.
- No two rows that are accepted for one site and sex overlap.

Only tested: reading the CSV and matching site names; the heaping index and when it triggers
smoothing; which bands people land in; that merging keeps as many bands as it can; that an unmarked
figure is exactly what the sites recorded; and that the SVG and the table show those counts and
lengths. Arithmetic overflow is checked at run time, and the largest allowed population is tested.
