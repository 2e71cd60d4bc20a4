# Reviews

## 2027-01-07, of d18ab9d

Three bugs were found. Two lose a file of tallies, and one counts a site twice.

### What was tried

- 4,000 generated camps, with random bands, thresholds and needs, against a separate model. Totals,
  merged figures, marks, indexes, needs, bars' areas and withholding were all right, and the SVG and the
  CSV always agreed. How a broad row is divided was only checked against its bounds.
- About 30 odd names for `--out` with `--csv`, hard and symbolic links, folders, a full disk, a write
  that fails partway, two runs at once, and piping the program into itself.
- About 35 odd files of tallies, each as an input and as the file that would be replaced. Odd titles,
  site names and thresholds. The example chart in a browser.
- The largest input (test/largest.sh, 3 s) and 200,000 sites (0.4 s). Nothing panicked or was slow.

### Bugs, worst first

**1. A file of tallies or needs is replaced if it has a flaw that would get it refused.**

    printf 'site,sex,age,count,note,note\nB,f,0+,12,,\nB,m,0+,10,,\n' > camp.csv
    tmp/main examples/clinic.csv --csv --out camp.svg

- Right: exit with 2 and save nothing. Rule 10 says that a file of tallies is never replaced, and
  NOTES.md says that goes for any file that starts with their header, whether or not it's an input. A
  file that was refused, and left out until someone mends it, may be a site's only copy.
- Seen: it exits with 0 and prints nothing, and camp.csv holds the clinic's figures. `--out camp.csv`
  without `--csv` replaces such a file too.
- Each of these is lost in the same way:
  - `site,sex,age,count\rB,f,0+,12\rB,m,0+,10\r`, with the line ends of "CSV (Macintosh)".
  - `site,sex,age,count\nB;f;0+;12\nB;m;0+;10\n`, which has exactly README.md's header. If just one of
    those rows has commas, the file is kept.
  - The needs `need,sex,age,amount,per,source,source\nWater,all,0+,15,1,a,b\n`.

**2. Tallies that reach the output's name after the run has started are replaced.**

    rm -f camp.csv
    (sleep 1; cat examples/clinic.csv) | tee camp.csv | tmp/main --csv --out camp.svg

- Right: camp.csv keeps the tallies, and it exits with 2, by rule 10. They were whole in that file
  before the program's input ended, and so before it saved anything. Someone who pipes an export
  through `tee` is doing so to keep it.
- Seen: it exits with 0, and camp.csv holds the figures. It needs no `sleep`: with a plain `cat`, a small
  file was lost in 38 of 50 runs. `--out camp.csv` without `--csv` replaces it too.

**3. A Turkish site name in capitals is taken for a second site, so its people are counted twice.**

    printf 'site,sex,age,count\nKilis,f,0+,100\nKilis,m,0+,100\nKİLİS,f,0+,100\nKİLİS,m,0+,100\n' |
      tmp/main --text --bands 0

- Right: line 4 is refused as an overlap, as it is with `KILIS`. NOTES.md says that names which differ
  only in case are one site, and `KİLİS` is how Turkish writes `Kilis` in capitals.
- Seen: it exits with 0, lists two sites, and gives 200 women and 200 men as counted. `Adıyaman` and
  `ADIYAMAN` do the same.

### For the owner to decide

Each of these was seen, and could hurt a user. None is counted as a bug, since it could be what's wanted.

These aren't in README.md or NOTES.md as they were reviewed:

- **Ditto marks in a notes column swallow rows.** Two lone `"` are read as one quoted cell, as CSV has it.
  Under `site,sex,age,count,note`, the line `A,m,0-4,100,"` and then `A,f,5+,500,"` lose the 500 women
  without warning, and the figures are still "counted". In a file of needs, the same on README.md's two
  rows of grain gives 315 kg for 2,543. Should a cell that spans lines be refused?
- **A damaged count can pass.** A file that's cut short in its last count reads 1180 as 11. Under a header
  with a last column of notes, the hand-typed `A,f,0+,12,400` is 12 women.
- **Tallies that don't start with a plain header are replaced by `--out` or its CSV.** That was seen with
  a title, `sep=;` or `,,,` above the header, a direction mark or a no-break space in it, and UTF-16.
- **Many small sites all round the same way.** Twenty sites, each with 2 women aged 60+, give 20 aged
  60–64. The same 40 women at one site give 12. Both are marked as estimates.

These are named there already:

- **A sum under another name doubles the camp,** as with `Total:`, `Sub-total`, `Camp total` or `المجموع`.
- **One chart can give away a small count.** With 1,000 girls aged 0-9, the figure for 0–4 tells whether
  1, 2, 3 or 4 are aged 10. Two charts give it by subtraction, as with `--bands 0,5` and `--bands 0,6`.
- **A gap in a site's ages is taken for heaping.** A clinic with 100 of each sex at each age in 0–5 and 60–80
  is called "167 rough, smoothed", and the chart has 20 women and 20 men aged 10–59, where it has nobody.
- **`--csv` replaces any other file at the CSV's name,** such as a registrar's own camp.csv, which the
  command never named.
- **The chart and its CSV can differ.** Two runs at once with different bands left a pair that didn't
  match in 45 of 100 tries, which is also two charts of the same people. A write that failed partway left
  the new CSV beside the old chart, and exited with 1.
- **If camp.csv is a link to camp.svg,** it exits with 1, but the earlier chart has become the CSV.
- **`*.csv --csv --out camp.svg` works only once** in the tallies' folder. The next run refuses camp.csv.
- **An amount of `2.100` is 2.1,** even in a semicolon file, where it may well mean 2,100. So 2.100 kcal
  for 6,000 people comes to 12,600, "counted".
- **A need for ages `0-99` isn't one for everyone.** Water for the examples becomes "89,715–90,000,
  estimated", though no row has anyone known to be over 99.
