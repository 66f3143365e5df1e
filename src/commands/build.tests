// The build command.
import server/scenarios {
  CommandResult, check_all_or_nothing, read_file_bytes, run_command, write_file,
}
import ../main { build_example, header, refusal, with_tool }
import ./shop { with_awkward_shop }

test "build says how large the table is, and which parts can't be made" with scenarios {
  with_tool(() => {
    write_file("two.csv", "{header}tile,100,100,1,any\nrail,50,400,1,length\n")
    expect run_command("build two.csv --largest 400x250 --kerf 3 -o t") == CommandResult {
      stdout: "Solving 3 lengths by 2 widths, for a table of up to about 1 MB\n",
      stderr: "offcut: rail doesn't fit in 400 x 250, so no plan will make it\n",
    }

    expect read_file_bytes("t") is not none
  })
}

test "build refuses a list that it can't use" with scenarios {
  with_tool(() => {
    options = "--largest 100x100 --kerf 0"
    expect run_command("build x {options} -o t") == refusal("x: no such file or folder")
    expect run_command("build parts.csv {options} -o ./parts.csv")
      == refusal("the table would replace the list of parts")

    write_file("bad.csv", "{header}a,1,1,1,yes\n")
    expect run_command("build bad.csv {options} -o t")
      == refusal("bad.csv: line 2: the grain must be length or any")

    write_file("gems.csv", "{header}gem,10,10,200000.01,any\n")
    result = run_command("build gems.csv {options} -o t")
    expect result.exit_code == 1
    expect result.stderr
      == "offcut: an offcut would be worth over 20000000.00, so give values in a larger unit\n"
    expect read_file_bytes("t") is none
  })
}

test "the largest size and the kerf have to be given, and exactly" with scenarios {
  with_tool(() => {
    options =
      each("--kerf 3", "--largest 9x9", "--largest 9 --kerf 3", "--largest 9x9 --kerf 3.175")
    expect run_command("build parts.csv -o t {options}").exit_code == 2
  })
}

test "whatever fails in a build, the table is the old one or the new one" with scenarios {
  with_tool(() => {
    expect run_command("build parts.csv --largest 100x100 --kerf 3 -o t").exit_code == 0
    check_all_or_nothing(build_example)
  })
}

test "a part can't be called what's thrown away" with scenarios {
  with_tool(() => {
    write_file("waste.csv", "{header}{each("scrap", "Dust")},100,100,1.50,any\n")
    expect run_command("build waste.csv --largest 400x250 --kerf 3 -o t")
      == refusal("waste.csv: line 2: the name can't be scrap or dust, which plans use for waste")
  })
}

test "a list that's refused leaves the table as it was" with scenarios {
  with_awkward_shop(() => {
    table = read_file_bytes("shop.table")
    write_file("bad.csv", "{header}rail,300,100,5.00,length\nScrap,60,60,0.30,any\n")
    expect run_command("build bad.csv --largest 700x400 --kerf 3.2 --out shop.table")
      == refusal("bad.csv: line 3: the name can't be scrap or dust, which plans use for waste")
    expect read_file_bytes("shop.table") == table
  })
}
