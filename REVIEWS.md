# Reviews

## 2027-01-07, of d18ab9d

Three bugs were found. Two lose a file of tallies, and one counts a site twice.

### What was tried

- 4,000 generated camps, with random bands, thresholds and needs, against a separate model. Totals,
  merged figures, marks, indexes, needs, bars' areas and withholding were all right, and the SVG and the
  CSV always agreed. How a broad row is divided was only checked against its bounds.
- About 30 odd names for `--out` with `--csv`, hard and symbolic links, folders, a full disk, a write
  that fails partway, two runs at once, and piping the program into itself.
- About 35 odd files of tallies, each as an input and as the file that would be replaced. Odd titles,
  site names and thresholds. The example chart in a browser.
- The largest input (test/largest.sh, 3 s) and 200,000 sites (0.4 s). Nothing panicked or was slow.

### Bugs, worst first

**1. A file of tallies or needs is replaced if it has a flaw that would get it refused.**

    printf 'site,sex,age,count,note,note\nB,f,0+,12,,\nB,m,0+,10,,\n' > camp.csv
    tmp/main examples/clinic.csv --csv --out camp.svg

- Right: exit with 2 and save nothing. Rule 10 says that a file of tallies is never replaced, and
  NOTES.md says that goes for any file that starts with their header, whether or not it's an input. A
  file that was refused, and left out until someone mends it, may be a site's only copy.
- Seen: it exits with 0 and prints nothing, and camp.csv holds the clinic's figures. `--out camp.csv`
  without `--csv` replaces such a file too.
- Each of these is lost in the same way:
  - `site,sex,age,count\rB,f,0+,12\rB,m,0+,10\r`, with the line ends of "CSV (Macintosh)".
  - `site,sex,age,count\nB;f;0+;12\nB;m;0+;10\n`, which has exactly README.md's header. If just one of
    those rows has commas, the file is kept.
  - The needs `need,sex,age,amount,per,source,source\nWater,all,0+,15,1,a,b\n`.

**2. Tallies that reach the output's name after the run has started are replaced.**

    rm -f camp.csv
    (sleep 1; cat examples/clinic.csv) | tee camp.csv | tmp/main --csv --out camp.svg

- Right: camp.csv keeps the tallies, and it exits with 2, by rule 10. They were whole in that file
  before the program's input ended, and so before it saved anything. Someone who pipes an export
  through `tee` is doing so to keep it.
- Seen: it exits with 0, and camp.csv holds the figures. It needs no `sleep`: with a plain `cat`, a small
  file was lost in 38 of 50 runs. `--out camp.csv` without `--csv` replaces it too.

**3. A Turkish site name in capitals is taken for a second site, so its people are counted twice.**

    printf 'site,sex,age,count\nKilis,f,0+,100\nKilis,m,0+,100\nKİLİS,f,0+,100\nKİLİS,m,0+,100\n' |
      tmp/main --text --bands 0

- Right: line 4 is refused as an overlap, as it is with `KILIS`. NOTES.md says that names which differ
  only in case are one site, and `KİLİS` is how Turkish writes `Kilis` in capitals.
- Seen: it exits with 0, lists two sites, and gives 200 women and 200 men as counted. `Adıyaman` and
  `ADIYAMAN` do the same.

### For the owner to decide

Each of these was seen, and could hurt a user. None is counted as a bug, since it could be what's wanted.

These aren't in README.md or NOTES.md as they were reviewed:

- **Ditto marks in a notes column swallow rows.** Two lone `"` are read as one quoted cell, as CSV has it.
  Under `site,sex,age,count,note`, the line `A,m,0-4,100,"` and then `A,f,5+,500,"` lose the 500 women
  without warning, and the figures are still "counted". In a file of needs, the same on README.md's two
  rows of grain gives 315 kg for 2,543. Should a cell that spans lines be refused?
- **A damaged count can pass.** A file that's cut short in its last count reads 1180 as 11. Under a header
  with a last column of notes, the hand-typed `A,f,0+,12,400` is 12 women.
- **Tallies that don't start with a plain header are replaced by `--out` or its CSV.** That was seen with
  a title, `sep=;` or `,,,` above the header, a direction mark or a no-break space in it, and UTF-16.
- **Many small sites all round the same way.** Twenty sites, each with 2 women aged 60+, give 20 aged
  60–64. The same 40 women at one site give 12. Both are marked as estimates.

These are named there already:

- **A sum under another name doubles the camp,** as with `Total:`, `Sub-total`, `Camp total` or `المجموع`.
- **One chart can give away a small count.** With 1,000 girls aged 0-9, the figure for 0–4 tells whether
  1, 2, 3 or 4 are aged 10. Two charts give it by subtraction, as with `--bands 0,5` and `--bands 0,6`.
- **A gap in a site's ages is taken for heaping.** A clinic with 100 of each sex at each age in 0–5 and 60–80
  is called "167 rough, smoothed", and the chart has 20 women and 20 men aged 10–59, where it has nobody.
- **`--csv` replaces any other file at the CSV's name,** such as a registrar's own camp.csv, which the
  command never named.
- **The chart and its CSV can differ.** Two runs at once with different bands left a pair that didn't
  match in 45 of 100 tries, which is also two charts of the same people. A write that failed partway left
  the new CSV beside the old chart, and exited with 1.
- **If camp.csv is a link to camp.svg,** it exits with 1, but the earlier chart has become the CSV.
- **`*.csv --csv --out camp.svg` works only once** in the tallies' folder. The next run refuses camp.csv.
- **An amount of `2.100` is 2.1,** even in a semicolon file, where it may well mean 2,100. So 2.100 kcal
  for 6,000 people comes to 12,600, "counted".
- **A need for ages `0-99` isn't one for everyone.** Water for the examples becomes "89,715–90,000,
  estimated", though no row has anyone known to be over 99.

## 2027-01-07, of 5b95eaf

The code is the same as in the review above, whose three bugs are still open. This one looked elsewhere,
and found one bug: a wider case of that review's first, in which the lost file has no flaw.

### What was tried

- How a broad row is divided: 2,600 generated tallies against a separate model in exact fractions, year
  by year. All agreed to within rounding, and the order of the rows never mattered.
- A known population, tallied in six sets of bands, and ages that were heaped on purpose.
- 4,000 valid spreadsheets, with each separator, extra columns, quotes and notes that span lines. None was
  misread, but 132 were refused, and none of those was separated by commas. See the bug.
- 1,000 files with and without direction marks in the sites' names. The results were the same.
- Control characters and noncharacters in titles and names. The SVG was always well formed. In a browser,
  long titles in capitals fit the page, and a long site name at worst touched its index.
- Repeated, empty and joined options, `-`, a full or closed standard output, the modes of replaced files,
  and names for `--out` that have `..`, several points, 255 bytes or invalid UTF-8.
- 16,384 columns, a million empty rows, 300 MB at `--out`, and a million rows with 2,000 needs (2 s).

### Bugs

**1. A valid file of tallies is replaced if it has semicolons, and notes with commas that span lines.**

    printf 'site;sex;age;count;note\nA;f;0+;12;"Ali, Monday\nSara, Friday"\nA;m;0+;10;"Ali, Monday\nSara, Friday"\n' > camp.csv
    tmp/main examples/clinic.csv --csv --out camp.svg

- Right: exit with 2 and save nothing, by rule 10. The file starts with a plain header of tallies, and is
  well-formed CSV, as a spreadsheet writes it where decimals take a comma.
- Seen: it exits with 0 and prints nothing, and camp.csv holds the clinic's figures.
- As an input, the same file is refused with "line 1: there's no column called site", which it has.
  NOTES.md allows a refusal when the separator is guessed wrongly, but not the loss. With that note on
  every row, files of 2 to 14 rows were refused, and those of 20 and 40 were read.

### For the owner to decide

Each of these was seen, and could hurt a user. None is counted as a bug, since it could be what's wanted.

These aren't in README.md or NOTES.md:

- **An option that's given twice takes its last value, without warning.** `--needs food.csv --needs water.csv`
  drops every need in food.csv, and `-k 100 -k 5` publishes counts below 100.
- **Site names that read the same are two sites,** so repeated rows are counted twice. That was seen with
  `Cox's Bazar` and `Cox’s Bazar`, a hyphen and a non-breaking hyphen, and `دوميز` and `دومیز`, which are
  typed on an Arabic and a Persian keyboard. So are `Μόρια` and `ΜΟΡΙΑ`, since Greek capitals drop their
  accents. Whoever fixes `KİLİS` above should try that too.
- **A file that's cut short between rows passes.** One with only its header, or with a site's women and
  none of its men, is accepted beside other files, and the figures are still "counted".
- **An age of 99 is believed,** though it's a common code for "unknown". Forty such women are 40 aged 60+,
  "counted".

These follow from rules that are given there:

- **One person can move hundreds.** A site with 4,200 women aged `18-59` has 700 aged 18–24. Add a row for
  one girl of 17, and it has 179, because the slope now runs down to her. Both are marked as estimates.
- **Heaping isn't seen when it's spread over small sites.** Forty sites, each with 28 women aged 23–62 of
  whom 26 gave a round age, have 200 aged 18–29, "counted". The same people at one site are "464 very
  rough, smoothed", and have \*328.
- **Ages guessed to tens leave a zigzag.** With 100 people at each of 0, 10, … 80, the five-year bands
  go 40, 60, 40, 60 after smoothing, since nobody moves more than two years.
- **`80-89` thins out to nobody even if the site has older people.** With 800 aged `80-89` and 600 aged
  `90-99`, the five-year bands are 600, 200, 450 and 150.
- **A site for children seems to have adults.** With 100 at each age from 0 to 17, the last band is "15+",
  so its 300 people are drawn as a thin bar up to age 90.
