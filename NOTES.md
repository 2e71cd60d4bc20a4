# Notes

## Open questions

- **Is zero a count that's too small to publish?** The spec says that no published count falls below
  the threshold, so zero is merged away too: an empty band tells a reader who isn't in the camp. As a
  result, a population of only one sex never gets a chart.
- **What about people of another or unrecorded sex, or of unknown age?** A back-to-back chart has no
  place for them, and leaving them out silently would undercount. Their rows are refused.
- **Should two charts of the same tallies be allowed?** The threshold protects one chart. Subtracting
  two charts with different bands, sites or dates can reveal a small count, and the command keeps no
  record of earlier runs with which to prevent it.

## Rules that must always hold

1. Nobody is lost, invented or split: each site's total for each sex survives, in whole people.
2. No published count is below the privacy threshold.
3. A chart is withheld only when no merging could make it safe.
4. A bar's area shows its people, so merging never makes a bar longer than the longest of its parts.
5. A figure that isn't marked as estimated is exactly what the sites recorded for those ages.
6. Nobody is moved to an age that their row rules out, except by two years from a guessed round age.
7. Nobody is counted twice because a site's rows overlap.
