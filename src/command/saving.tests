// What's saved where, and what's left when a run fails.
import server/scenarios {
  CommandResult, check_all_or_nothing, main_host, read_file, run_command, write_file,
}
import ../main {
  file_count, large_camp_figures, last_month, north, refusal, run_on_large_camp, tallies_of,
  with_tool,
}

test "standard input is read, and the result can be saved" with scenarios {
  with_tool(() => {
    expect run_command("-o out", input: north) == CommandResult {}
    expect read_file("out") == run_command("north").stdout
  })
}

test "with --out, --csv saves the chart or the table, and the figures beside it" with scenarios {
  with_tool(() => {
    for folder in ["may", "v1.2", "all.csv"] { write_file("{folder}/other", "") }
    (out, beside) = each(
      ("camp.svg", "camp.csv"),
      ("may/camp.svg", "may/camp.csv"),
      ("/tmp/Camp.SVG", "/tmp/Camp.csv"),
      ("camp.2027.01.svg", "camp.2027.01.csv"),
      ("camp.csv.svg", "camp.csv.csv"),
      ("camp", "camp.csv"),
      ("csv", "csv.csv"),
      ("camp.", "camp.csv"),
      ("./camp", "camp.csv"),
      ("v1.2/camp", "v1.2/camp.csv"),
      ("all.csv/camp", "all.csv/camp.csv"),
      (".svg", ".csv"),
      ("may/.camp", "may/.csv"),
      (".camp.svg", ".camp.csv"),
      ("مخيم.svg", "مخيم.csv"),
    )
    format = each("--title May", "--text")
    earlier_count = file_count()
    expect run_on_large_camp("{format} --csv --out {out}") == CommandResult {}
    expect read_file(out) == run_on_large_camp(format).stdout
    expect read_file(beside) == large_camp_figures
    expect file_count() == earlier_count + 2
  })
}

test "if --out ends in .csv, in any case, only the figures are saved" with scenarios {
  with_tool(() => {
    out = each("camp.csv", "camp.CSV", "camp.svg.Csv", ".csv")
    earlier_count = file_count()
    expect run_on_large_camp("--csv --out {out}{each("", " --text")}") == CommandResult {}
    expect read_file(out) == large_camp_figures and file_count() == earlier_count + 1
  })
}

test "without --csv, no figures are saved, whatever --out ends in" with scenarios {
  with_tool(() => {
    write_file("camp.csv", north)
    out = each("camp.svg", "chart.csv")
    expect run_command("camp.csv --out {out}") == CommandResult {}
    expect read_file(out) == run_command("north").stdout and read_file("camp.csv") == north
  })
}

test "a withheld chart prints and saves nothing" with scenarios {
  with_tool(() => {
    withheld = refusal(3, "the chart is withheld: even with all ages merged, a count is below 13")
    expect run_command("north -k 12").exit_code == 0
    expect run_command("north -k 13") == withheld
    expect run_command("north -k 13 -o out") == withheld
    expect read_file("out") is none
  })
}

test "a withheld chart prints and saves no figures" with scenarios {
  with_tool(() => {
    write_file("old.csv", last_month)
    out = each("", " -o new.svg", " -o new.csv", " -o old.svg", " -o old.csv")
    expect run_command(
      "--csv{out}",
      input: tallies_of("North: f,0-17,40 f,18+,60 m,0-17,2 m,18+,2"),
    ) == refusal(3, "the chart is withheld: even with all ages merged, a count is below 5")
    for name in ["new.svg", "new.csv", "old.svg"] { expect read_file(name) is none }
    expect read_file("old.csv") == last_month
  })
}

test "a withheld chart or a refused input leaves the saved file as it was" with scenarios {
  with_tool(() => {
    write_file("out", last_month)
    expect run_command("north -k 13 -o out").exit_code == 3
    expect run_command("north west -o out").exit_code == 1
    expect run_command("north south north -o out")
      == refusal(1, "north: line 2: age 0 overlaps age 0, which this site already has for this sex")
    expect read_file("out") == last_month
  })
}

test "if either file can't be written, it's named, and the other is left as it was" with scenarios {
  with_tool(() => {
    (blocked, other) = each(("camp.svg", "camp.csv"), ("camp.csv", "camp.svg"))
    write_file(other, last_month)
    if each(true, false) {
      write_file("{blocked}/inside", "")
    } else {
      main_host().edit_disk(disk => disk.denied.push(blocked))
    }

    earlier_count = file_count()
    ran = run_on_large_camp("--csv --out camp.svg")
    expect ran.exit_code == 1
      and ran.stdout == ""
      and ran.stderr.starts_with("pyramid: {blocked}: ")
    expect read_file(other) == last_month and file_count() == earlier_count
  })
}

test "--csv exits with 1 if --out is in a missing folder, or has no file name" with scenarios {
  with_tool(() => {
    write_file("may/other", "")
    out = each("missing/figures.csv", "missing/camp.svg", "may", "may/", "may/..", ".")
    earlier_count = file_count()
    ran = run_on_large_camp("--csv --out {out}")
    expect ran.exit_code == 1 and ran.stdout == "" and ran.stderr.starts_with("pyramid: {out}: ")
    expect file_count() == earlier_count
  })
}

test "whatever fails, the saved file is the old one or the new one" with scenarios {
  with_tool(() => {
    write_file("out", last_month)
    check_all_or_nothing("north -o out")
  })
}

test "whatever fails, the saved figures are the old ones or the new ones" with scenarios {
  with_tool(() => {
    write_file("camp.csv", last_month)
    check_all_or_nothing("north --csv -o camp.csv")
  })
}

test "whatever fails, each of the two files is the old one or the new one" with scenarios {
  set_time_limit(120s)
  with_tool(() => {
    for name in ["camp.svg", "camp.csv"] { write_file(name, last_month) }
    check_all_or_nothing("north --csv -o camp.svg", ignored_files: [each("camp.svg", "camp.csv")])
  })
}
