// Loading a month: what's remembered, and what's refused.
import file_details
import io
import server/scenarios { read_file, run_command, write_file }
import ../main { late_statements, with_example, with_january }
import ../samples { parts_csv, prices_csv, statements_csv }
import ./steps { add_model_to_rules, add_rows, expect_refused, output, replace_in, unchanged }

// A February that has every file and every column, and whose figures need them all.
const full_february = [
  ("production.csv", "date,model,variant,units\n2026-02-05,Sedan,Sport,100\n"),
  ("parts.csv", "{parts_csv}\nSport,Sedan,1\nSport,chip,5"),
  ("prices.csv", prices_csv),
  ("statements.csv", "{statements_csv}\nS-tw,Comfy,seat,TW,2026-02-01,2026-02-28"),
]

fn with_full_february(scene: fn()) {
  with_january(() => {
    for (name, contents) in full_february { write_file("feb/{name}", contents) }
    scene()
  })
}

fn expect_february_is_refused_for(file: Str) {
  before = read_file("ledger.json")
  result = run_command("load 2026-02 feb")
  expect (result.exit_code, result.stdout) == (1, "")
  expect result.stderr.contains("{file}: ")
  expect read_file("ledger.json") == before
}

type Unreadable = broken_link | circular_link | folder | denied | empty | not_utf8

test "a month is remembered, and loading it again doesn't count it twice" with scenarios {
  with_january(() => {
    expect output("load 2026-01 jan") == unchanged
    expect output("rules rules.json") == unchanged
    expect output("history") == """
      #1 DATE Set the rules for 2026
      #2 DATE Added 3 statements
      #3 DATE Loaded 2026-01
        2026-01 Sedan: 80.00% (80,000.00 of 100,000.00, 100 built)
      """
  })
}

test "a load that's refused changes nothing" with scenarios {
  with_january(() => {
    expect_refused("load 2026-02 nowhere", "nowhere/production.csv: no such file or folder")
    expect_refused("load 2026-03 feb", "production.csv: 2026-02-05 isn't in 2026-03")
    write_file("feb/production.csv", "date,model,units\n2027-02-05,Sedan,100\n")
    expect_refused(
      "load 2027-02 feb",
      "there are no rules for 2027; add them with `regional rules`",
    )
  })
}

test "a month that's refused doesn't leave its statements behind" with scenarios {
  with_january(() => {
    write_file("feb/statements.csv", late_statements)
    write_file("feb/prices.csv", prices_csv.replace("pump", "pomp"))
    expect_refused("load 2026-02 feb", "prices.csv: pump has no price and no parts list")
  })
}

test "a broken link isn't taken for a month with no statements" with scenarios {
  with_january(() => {
    file_details.make_symlink("moved.csv", "feb/statements.csv")
    expect_refused("load 2026-02 feb", "feb/statements.csv: no such file or folder")
  })
}

test "a variant column with a capital isn't taken for an extra one" with scenarios {
  with_january(() => {
    write_file("feb/production.csv", "date,model,Variant,units\n2026-02-05,Sedan,Sport,100\n")
    write_file("feb/parts.csv", parts_csv + "\nSport,Sedan,1\nSport,chip,5")
    expect_refused("load 2026-02 feb", "production.csv: the column Variant has to be named variant")
  })
}

test "a month is refused if any of its files is there but can't be read" with scenarios {
  (name, _) = each(full_february)
  how = each(Unreadable.all)
  with_full_february(() => {
    path: Path = "feb/{name}"
    io.remove(path)
    match how {
      :broken_link => file_details.make_symlink("moved.csv", path)
      :circular_link => {
        file_details.make_symlink("circle.csv", "feb/circle.csv")
        file_details.make_symlink("circle.csv", path)
      }
      :folder => io.make_folders(path)
      :denied => {
        io.save(path, statements_csv)
        file_details.chmod(path, 0)
      }
      :empty => io.save(path, "")
      :not_utf8 => io.save(path, [0xff, 0xfe])
    }

    expect_february_is_refused_for(name)
  })
}

test "a month is refused if any of its columns is named in capitals" with scenarios {
  (name, contents) = each(full_february)
  header = contents.lines()[0]
  column = each(header.split(',').list())
  renamed = each(column.upper_ascii(), " {column[..1].upper_ascii()}{column[1..]} ")
  with_full_february(() => {
    new_header = header.split(',').map(each => if each == column { renamed } else { Text(each) })
    write_file("feb/{name}", contents.replace(header, new_header.join(",")))
    expect_february_is_refused_for(name)
  })
}

test "a month with every file and every column counts them all" with scenarios {
  with_full_february(() => {
    expect output("load 2026-02 feb")
      .contains("2026-02 Sedan: 40.00% (60,000.00 of 150,000.00, 100 built)")
  })
}

test "a parts list that contains itself is refused, though it's in no vehicle" with scenarios {
  part = each("gearbox", "engine")
  with_example(() => {
    replace_in("2026-01/parts.csv", "Sedan,{part},1", "{part},{part},1")
    expect_refused("load 2026-01 2026-01", "parts.csv: {part} contains itself: {part} > {part}")
  })
}

test "two models can't share a variant's name, even with 0 units" with scenarios {
  units = each(0, 100)
  with_example(() => {
    add_model_to_rules("Truck")
    _ = output("rules rules.json --reason truck")
    write_file("2026-01/production.csv", "date,model,variant,units\n")
    add_rows("2026-01/production.csv", ["2026-01-12,Sedan,LX,100", "2026-01-26,Truck,LX,{units}"])
    add_rows("2026-01/parts.csv", ["Truck,body,2", "LX,Sedan,1", "LX,Truck,1"])
    add_rows("2026-01/prices.csv", ["Truck,,40000.00"])
    expect_refused(
      "load 2026-01 2026-01",
      "production.csv: LX is a variant of both Sedan and Truck; give each its own name",
    )
  })
}
