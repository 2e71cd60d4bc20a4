// Which files saving may replace, and which it keeps.
import random
import server/scenarios {
  CommandResult, read_file, read_file_bytes, run_command, start_command, write_file,
}
import ../main {
  csv_of, large_camp_figures, needs_header, north, refusal, run_on_large_camp, south, tallies_of,
  with_tool,
}

// Files that a registrar may keep under the name of a result.
const other_files: List<Text> = [
  "site,sex,age,count,note,note\nB,f,0+,12,,\nB,m,0+,10,,\n",
  "site,sex,age,count\rB,f,0+,12\rB,m,0+,10\r",
  "May intake\nsite,sex,age,count\nB,f,0+,12\nB,m,0+,10\n",
  "site;sex;age;count;note\nA;f;0+;12;\"Ali, Monday\nSara, Friday\"\nA;m;0+;10;\"Ali, Monday\nSara, Friday\"\n",
  "need,sex,age,amount,per,source,source\nWater,all,0+,15,1,a,b\n",
  "tent,blankets\n14,3\n",
]

// What a file holds, going by how it begins.
type Holding = nothing | chart_or_table | figures | other

// Any bytes after one of these beginnings, many of which are nearly an earlier result's.
fn random_existing_file(edit rng: random.Rng) -> (Holding, List<u8>?) {
  header = "first_age,last_age,female,male,female_basis,male_basis"
  holding = Holding.all[rng.below(Holding.all.size)]
  beginnings: List<Text> = match holding {
    :nothing => return (holding, if rng.below(2) == 0 { none } else { List<u8>() })
    :chart_or_table => ["<svg", "Age  Female  Male\n", "Age          Female         Male\n"]
    :figures => ["{header}\n"]
    :other => other_files + [
      "\n",
      "\u{0}",
      " <svg",
      "<SVG",
      "<?xml version=\"1.0\"?><svg",
      "<svg,site,sex,age,count\n",
      "<svg,need,sex,age,amount,per\n",
      "Age,Female,Male\n",
      "Age\tFemale\tMale\n",
      "Age  Female\nMale\n",
      "Age  Female  Male  Site\n",
      "Age  Male  Female\n",
      "May\nAge  Female  Male\n",
      "{header},note\n",
      "{header}\r\n",
      "\u{feff}{header}\n",
      "\n{header}\n",
      "first_age,last_age,female,male\n",
    ]
  }

  rest = List.filled_by(rng.below(3) * rng.below(40), _ => u8(rng.below(256)))
  (holding, concat([beginnings[rng.below(beginnings.size)], rest]))
}

test "running it again replaces the earlier chart and figures" with scenarios {
  with_tool(() => {
    expect run_command("north --csv --out camp.svg") == CommandResult {}
    for title in ["", "--title May"] {
      expect run_on_large_camp("--csv --out camp.svg {title}") == CommandResult {}
      expect read_file("camp.svg") == run_on_large_camp(title).stdout
      expect read_file("camp.csv") == large_camp_figures
    }
  })
}

test "an earlier table and its figures are replaced" with scenarios {
  with_tool(() => {
    write_file("camp.txt", "Age   Female   Male\n0+     1,200  1,100\n")
    write_file("camp.csv", csv_of(["0,,1200,1100,counted,counted"]))
    camp = tallies_of("A: f,0+,50 m,0+,40")
    expect run_command("--out camp.txt --text --csv --bands 0", input: camp) == CommandResult {}
    expect read_file("camp.txt") == run_command("--text --bands 0", input: camp).stdout
    expect read_file("camp.csv") == csv_of(["0,,50,40,counted,counted"])
  })
}

test "--out doesn't replace tallies that are an input, under another name" with scenarios {
  with_tool(() => {
    expect run_command("north south -o ./south")
      == refusal(2, "./south, where --out would save, is a file of tallies, and would be lost")
    expect read_file("south") == south
  })
}

test "--out doesn't replace tallies that aren't named as an input" with scenarios {
  with_tool(() => {
    // These are what the shell makes of `-o north < north` and of `-o *`.
    expect run_command("-o north", input: north).exit_code == 2
    expect run_command("-o south north").exit_code == 2
    expect read_file("north") == north and read_file("south") == south
  })
}

test "tallies that start like a chart are kept, and that's reported before a bad row"
    with scenarios {
  with_tool(() => {
    contents = "<svg,site,sex,age,count\n,B,f,0+,12\n"
    write_file("camp.svg", contents)
    expect run_command("--out camp.svg", input: tallies_of("A: x,0+,50"))
      == refusal(2, "camp.svg, where --out would save, is a file of tallies, and would be lost")
    expect read_file("camp.svg") == contents
  })
}

test "--out doesn't replace needs, whether or not they're an input" with scenarios {
  with_tool(() => {
    contents = needs_header + each("Water,all,0+,15,1", "Water,everyone", "")
    write_file("needs", contents)
    (inputs, out) = each(("north --needs needs", "./needs"), ("north", "needs"))
    expect run_command("{inputs} -o {out}")
      == refusal(2, "{out}, where --out would save, is a file of needs, and would be lost")
    expect read_file("needs") == contents
  })
}

test "the figures never replace tallies or needs, whether or not they're an input" with scenarios {
  with_tool(() => {
    water = "{needs_header}Water,all,0+,15,1"
    (kind, contents, inputs) = each(
      ("tallies", "{north}", "camp.csv"),
      ("tallies", "{north}", "north"),
      ("needs", water, "north --needs camp.csv"),
      ("needs", water, "north"),
    )
    write_file("camp.csv", contents)
    reason = "is a file of {kind}, and would be lost"
    expect run_command("{inputs} --csv -o camp.svg")
      == refusal(2, "camp.csv, where --csv would save, {reason}")
    expect run_command("{inputs} --csv -o camp.csv")
      == refusal(2, "camp.csv, where --out would save, {reason}")
    expect read_file("camp.csv") == contents and read_file("camp.svg") is none

    expect run_command("{inputs} --csv -o south").exit_code == 2
    expect read_file("south") == south and read_file("south.csv") is none
  })
}

test "saving refuses to replace a file that isn't an earlier result" with scenarios {
  with_tool(() => {
    utf16 = concat([[0xff, 0xfe], north.bytes.flat_map(byte => [byte, 0])])
    options = each("--out camp.svg --csv", "--out camp.csv", "--out camp.csv --csv")
    for contents in other_files.map(file => copy file.bytes) + [utf16] {
      write_file("camp.csv", contents)
      ran = run_command("north {options}")
      expect ran.exit_code == 2 and ran.stdout == "" and ran.stderr.contains("camp.csv")
      expect read_file_bytes("camp.csv") == contents and read_file("camp.svg") is none
    }
  })
}

test "saving refuses to replace tallies that arrive while they're being read" with scenarios {
  with_tool(() => {
    tool = start_command(each("--out camp.svg --csv", "--out camp.csv"))
    expect tool.wait_for_exit(1s) is none
    write_file("camp.csv", north)
    tool.type_text(north)
    tool.close_input()
    expect tool.wait_for_exit(1m) == 2 and tool.stderr().contains("camp.csv")
    expect read_file("camp.csv") == north and read_file("camp.svg") is none
  })
}

test "files are replaced just when each is empty or an earlier result, whenever they arrive" (
  seed: u32,
) with scenarios {
  var rng = random.new(seed)
  with_tool(() => {
    for round in 0..8 {
      (at_out, old_out) = random_existing_file(edit rng)
      (at_csv, old_csv) = random_existing_file(edit rng)
      (out, beside) = ("{round}.svg", "{round}.csv")
      (has_csv, is_late) = (rng.below(3) > 0, rng.below(2) == 0)
      command = "--out {out}{if has_csv { " --csv" } else { "" }}"

      started = if is_late { start_command(command) } else { none }
      if started is some(tool) { expect tool.wait_for_exit(1s) is none }
      if old_out is some(contents) { write_file(out, contents) }
      if old_csv is some(contents) { write_file(beside, contents) }
      (exit_code, message) = if started is some(tool) {
        tool.type_text(north)
        tool.close_input()
        (tool.wait_for_exit(1m) else panic("its input has ended"), tool.stderr())
      } else {
        ran = run_command(command, input: north)
        (ran.exit_code, ran.stderr)
      }

      if at_out is :other or (has_csv and at_csv is :other | :chart_or_table) {
        expect exit_code == 2 and message.contains(if at_out is :other { out } else { beside })
        expect read_file_bytes(out) == old_out and read_file_bytes(beside) == old_csv
      } else {
        expect exit_code == 0 and read_file(out) == run_command("north").stdout
        if has_csv {
          expect read_file(beside) == run_command("north --csv").stdout
        }

        if not has_csv { expect read_file_bytes(beside) == old_csv }
      }
    }
  })
}
