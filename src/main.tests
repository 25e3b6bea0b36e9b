// These tests run the real main on a simulated machine.
import server/scenarios { CommandResult, becomes_true, run_command, start_command, write_file }
import ./drawn { Drawn }
import ./samples { full_list, list_file }

const added = "place_code,place_reason,place_shortlist"

fn with_tool(scene: fn()) {
  scenarios.run(main, autostart: false, files: [("in", "town\nTepic\n")], () => {
    write_file("list", list_file)
    scene()
  })
}

test "tags a file or standard input" with scenarios {
  with_tool(() => {
    expected = CommandResult {
      stdout: "town,{added}\nTepic,18017,exact: Tepic (Nayarit),\n",
      stderr: "placetag: 1 coded, 0 unsettled, 0 headings; town from \"town\", no state column, no date column, no postal column\n",
    }

    expect run_command("-p list in") == expected
    expect run_command("--places list", input: "town\nTepic") == expected
  })
}

const readme: Str = embed "../README.md"
const small_table: Str = embed "../example/small.csv"

test "README.md's first example prints just what it shows" with scenarios {
  with_tool(() => {
    write_file("small", small_table)
    result = run_command("--places list small")
    expect result.exit_code == 0
    for text in [copy small_table, result.stdout, result.stderr] {
      block = text.lines().map(line => "    {line}\n").join("")
      expect readme.contains("\n\n{block}\n")
    }
  })
}

test "options choose the columns and the separator" with scenarios {
  with_tool(() => {
    input = "a,b|c|estado\nTuxpan|Nay.|activo\n"
    expect run_command("-p list --separator bar --town a,b --state c", input).stdout
      .contains("|18018|")
    expect run_command("-p list --state ''", "town,estado\nTepic,activo\n").stdout
      .contains(",18017,")
  })
}

test "options overrule a header's first separator and its misleading words" with scenarios {
  with_tool(() => {
    write_file("list", full_list)
    input = """
      Casos (hombres, mujeres);sitio;edo_civil;Periodo
      3,4;Tepic;5;2019
      1,0;San Quintín;2;2019
      2,2;Tonila Chis.;1;2019
      """
    command = "--places list --separator semicolon --town sitio --state '' --date Periodo"
    result = run_command(command, input)
    expect result.exit_code == 0
    expect result.stdout.lines() == [
      "Casos (hombres, mujeres);sitio;edo_civil;Periodo;place_code;place_reason;place_shortlist",
      "3,4;Tepic;5;2019;18017;exact: Tepic (Nayarit);",
      "1,0;San Quintín;2;2019;;too early: 02006 San Quintin (Baja California) was founded 2020-02-27;",
      "2,2;Tonila Chis.;1;2019;07097;\"misspelled: Tonala (Chiapas); stated state\";",
    ]
  })
}

test "two columns of dates, or a code that's listed twice, end the run before any output"
    with scenarios {
  with_tool(() => {
    (more_places, input, named) = each(
      ("", "municipio,fecha_hechos,fecha_registro\nTepic,2019,2021\n", "fecha_registro"),
      ("23005,Cancún,Quintana Roo,,,\n", "municipio\nTepic\n", "23005"),
    )
    write_file("list", "{full_list}\n{more_places}")
    result = run_command("--places list", input)
    expect result.exit_code == 1 and result.stdout.is_empty() and result.stderr.contains(named)
  })
}

test "headings can be turned off" with scenarios {
  with_tool(() => {
    input = "town\nCHIHUAHUA\nTEPIC\n"
    expect run_command("-p list", input).stderr.contains("0 coded, 1 unsettled, 1 heading;")
    expect run_command("-p list --no-headings", input).stderr.contains("2 coded, 0 unsettled")
    expect run_command("-p list --no-headings", "town,n\nSONORA,1\n").stdout.contains(",,no match")
  })
}

test "headings may have totals, unless they're turned off" with scenarios {
  with_tool(() => {
    expect run_command("-p list --heading-totals", "town,n\nCHIHUAHUA,2\nJuarez,2\n").stderr
      .contains("1 coded, 0 unsettled, 1 heading;")
    refused = run_command("-p list --heading-totals --no-headings in")
    expect refused.exit_code == 2 and refused.stdout.is_empty()
    expect refused.stderr.contains("--heading-totals can't be used with --no-headings")
  })
}

test "the table's date is written as a founding date is, and goes with the other options"
    with scenarios {
  with_tool(() => {
    write_file("answers", "town,state,answer\nCamalu,,02006\n")
    date = each("2015", "2020-01", "26/02/2020", "'marzo de 2015'")
    command = "-p list --as-of {date} {each("", "--no-headings", "--heading-totals", "--date ''")}"
    input = "town,fecha\nSan Quintin,2021\nCamalu,\nEmiliano Zapata,ayer\n"
    result = run_command("{command} --answers answers", input)
    expect result.exit_code == 0
      and result.stdout.lines()[..3] == [
        "town,fecha,{added}",
        "San Quintin,2021,,too early: 02006 San Quintin (Baja California) was founded 2020-02-27,",
        "Camalu,,,answer ruled out by date: 02006 San Quintin (Baja California),",
      ]

    expect run_command("{command} --questions", "town\nSan Kintin\n").stdout
      == "town,state,rows,{added},answer\n"
  })
}

test "an --as-of that's no year, month or day is refused, before a file is read or a row is printed"
    with scenarios {
  with_tool(() => {
    text = each("15-ene-24", "24", "", " ", "45306", "01/15/2024", "<2021", "s/f", "--questions")
    expect run_command("-p {each("list", "missing")} --as-of '{text}' in") == CommandResult {
      exit_code: 2,
      stderr: "placetag: --as-of \"{text}\" isn't a date such as 2024, 2024-01 or 2024-01-15\n",
    }

    bare = run_command("-p list in --as-of")
    expect bare.exit_code == 2 and bare.stdout.is_empty() and bare.stderr.contains("--as-of")
  })
}

test "the command prints the tags that the model checks" (drawn: Drawn) with scenarios {
  with_tool(() => {
    write_file("drawn", drawn.list_file())
    result = run_command("-p drawn {drawn.options()}", input: drawn.table_file())
    expect result.exit_code == 0 and result.stdout == drawn.tagged()
  })
}

test "a byte-order mark, blank lines, quotes and line endings go through" with scenarios {
  with_tool(() => {
    expect run_command("-p list", input: "\u{feff}\r\n\"town\"\r\n\r\n\"-\"\r\n").stdout
      == "\u{feff}\r\n\"town\",{added}\r\n\r\n\"-\",,no town,\r\n"
  })
}

test "questions come in place of the table, with commas and nothing else of its form"
    with scenarios {
  with_tool(() => {
    header = "town,state,rows,{added},answer\n"
    input = "\u{feff}\r\ntown;n\r\nTepic;1\r\nTepik;2\r\n\r\nTuxpan;3\r\nTEPIK;4"
    result = run_command("-p list --questions", input)
    expect result.stdout.starts_with("{header}Tepik,,2,18017,misspelled: Tepic (Nayarit),,\n")
    expect result.exit_code == 0 and result.stderr == run_command("-p list", input).stderr
    expect run_command("-p list --questions in").stdout == header
  })
}

test "answered rows stream, and are counted as they come out" with scenarios {
  with_tool(() => {
    write_file("answers", "town,state,answer\nRancho,,18017\nTepik,,none\nEjido,,2001\n")
    process = start_command("-p list --answers answers")
    process.type_text("town\nRancho\n")
    expect becomes_true(1s, () => process.stdout().contains("Rancho,18017,answered"))
    process.close_input()
    expect process.wait_for_exit(1m) == 0

    input = "town,cp\nRancho,\nEjido,\nRancho,63000\nRancho,44100\nTepik,\n"
    expect run_command("-p list --answers answers {each("", "--questions")}", input).stderr
      .starts_with("placetag: 3 coded, 2 unsettled, 0 headings;")
  })
}

test "a mistake in the answers ends the run before any output" with scenarios {
  with_tool(() => {
    command = "-p list in {each("", "--questions")} --answers answers"
    expect run_command(command)
      == CommandResult { exit_code: 2, stderr: "placetag: \"answers\": no such file or folder\n" }
    for (rows, message) in [
      ("Juarez,,08037\nTonala,,14999", "answer \"14999\" isn't a listed code or \"none\""),
      (
        "Tonila,Chiapas,07097\nTONILA.,Chis.,none",
        "town \"TONILA.\" has a different answer in row 2",
      ),
    ] {
      write_file("answers", "town,state,answer\n{rows}\n")
      expect run_command(command)
        == CommandResult { exit_code: 1, stderr: "placetag: answers: row 3: {message}\n" }
    }
  })
}

test "each failure has its message and exit code, and prints no rows" with scenarios {
  with_tool(() => {
    expect run_command("-p list x")
      == CommandResult { exit_code: 2, stderr: "placetag: \"x\": no such file or folder\n" }
    expect run_command("-p in in")
      == CommandResult { exit_code: 1, stderr: "placetag: in: there's no column \"code\"\n" }
    expect run_command("-p list")
      == CommandResult { exit_code: 1, stderr: "placetag: the table is empty\n" }
    expect run_command("in").exit_code == 2
  })
}

test "a row comes out before the input ends" with scenarios {
  with_tool(() => {
    process = start_command("-p list")
    process.type_text("town\nTepic\n")
    expect becomes_true(1s, () => process.stdout().contains("Tepic,18017"))
    process.close_input()
    expect process.wait_for_exit(1m) == 0
  })
}

test "a tied row waits for its neighbors, and no longer" with scenarios {
  with_tool(() => {
    process = start_command("-p list")
    process.type_text("town\nDelicias\nJuarez\nMadera\n")
    expect becomes_true(1s, () => process.stdout().contains("Delicias,08021"))
    expect not process.stdout().contains("Madera")
    process.type_text("Ojinaga\nMonclova\nSaltillo\n")
    expect becomes_true(1s, () => process.stdout().contains("Saltillo,05030"))
    expect process.stdout().contains("Juarez,08037")
    process.close_input()
    expect process.wait_for_exit(1m) == 0
  })
}

test "a reader that goes away ends the tool with 141" with scenarios {
  with_tool(() => {
    process = start_command("-p list in")
    process.close_output()
    expect process.wait_for_exit(1m) == 141
  })
}
