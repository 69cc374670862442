// End-to-end tests of what to switch on for each kind of night, and of --night.
import server/scenarios { CommandResult }
import ./house { Night }
import ./main { night_lines, run_on, summary_lines, with_tool }
import ./samples { nights_house, small_house, too_hot_house }

test "each layout says what to switch on for each kind of night" with scenarios {
  with_tool(() => {
    result = run_on("compare", nights_house())
    expect result.exit_code == 0
    expect night_lines(result.stdout) == [
      "Kind of night  Nights  Watts  Warmth  Coldest  A night   A year  Switch on",
      "Tangihanga          7  3,500  100.0%    40.30    $9.56   $66.92  1 2 3 4 5",
      "Wānanga            31  2,300   98.7%    37.13    $6.28  $194.74  1 2 5",
      "Mild hui            9  2,400  100.0%    31.66    $6.56   $59.00  1 2 3 4",
      "Whānau             13  1,700   96.2%    34.01    $4.64   $60.36  2 5",
      "Kind of night  Nights  Watts  Warmth  Coldest  A night   A year  Switch on",
      "Tangihanga          7  3,000   99.0%    36.67    $8.19   $57.36  1 2 3 4 5",
      "Wānanga            31  2,400   97.8%    35.41    $6.56  $203.21  1 2 4 5",
      "Mild hui            9  2,400  100.0%    31.66    $6.56   $59.00  1 2 3 4",
      "Whānau             13  1,800   94.8%    33.49    $4.92   $63.91  2 4 5",
      "Kind of night  Nights  Watts  Warmth  Coldest  A night   A year  Switch on",
      "Tangihanga          7  2,400   93.4%    31.66    $6.56   $45.89  1 2 3 4",
      "Wānanga            31  2,400   93.3%    31.96    $6.56  $203.21  1 2 3 4",
      "Mild hui            9  2,400  100.0%    31.66    $6.56   $59.00  1 2 3 4",
      "Whānau             13  1,800   88.6%    30.37    $4.92   $63.91  1 2 4",
    ]
  })
}

test "an alternative is called cheaper only if it is once it's switched" with scenarios {
  with_tool(() => {
    printed = run_on("compare", nights_house()).stdout
    expect summary_lines(printed) == [
      "Layout 1  3,500  100.0%    40.30  57.31    $9.56  $573.56   $381.02  recommended",
      "Layout 2  3,000   99.0%    36.67  49.49    $8.19  $491.63   $383.48  safe, but no cheaper",
      "Layout 3  2,400   93.4%    31.66  38.57    $6.56  $393.30   $372.01  safe, and cheaper",
    ]

    expect printed.contains("\nLayout 2: safe, but no cheaper\n")
    expect printed.contains("\nLayout 3: safe, and cheaper\n")
  })
}

test "a layout that's over a limit is switched safely, even if that falls short" with scenarios {
  with_tool(() => {
    result = run_on("compare --layouts 1", too_hot_house())
    expect result.exit_code == 0
    expect summary_lines(result.stdout) == [
      "Layout 1      2,900   97.6%    34.12  45.35    $7.92  $475.24   $409.69  recommended",
      "What we have  3,300   90.5%    14.50  49.27    $9.01  $540.79   $360.53  your own, and OVER A LIMIT",
      "One strip     1,100   39.5%     2.61  16.34    $3.00  $180.26     $0.00  your own, and OVER A LIMIT",
    ]

    expect night_lines(result.stdout) == [
      "Kind of night  Nights  Watts  Warmth  Coldest  A night   A year  Switch on",
      "Tangihanga         20  2,900   97.6%    34.12    $7.92  $158.41  1 2 3 4",
      "Wānanga            40  2,300   97.8%    32.67    $6.28  $251.28  1 2 4",
      "Kind of night  Nights  Watts  Warmth  Coldest  A night   A year  Switch on",
      "Tangihanga         20  2,200   67.6%     9.14    $6.01  $120.18  1 2        falls short",
      "Wānanga            40  2,200  100.0%    45.16    $6.01  $240.35  1 2",
      "Kind of night  Nights  Watts  Warmth  Coldest  A night  A year  Switch on",
      "Tangihanga         20      0    0.0%     0.00    $0.00   $0.00  none       falls short",
      "Wānanga            40      0    0.0%     0.00    $0.00   $0.00  none       falls short",
    ]
  })
}

test "a night may keep all of its warmth or little of it, and may never happen" with scenarios {
  var given = nights_house()
  given.nights = [
    Night { name: "No colder", count: 25, areas: ["left"], keep_percent: 100 },
    Night { name: "Mild, no colder", count: 35, areas: ["left"], keep_percent: 100, target: 25 },
    Night { name: "Thrifty", count: 0, areas: ["left"], keep_percent: 5 },
  ]

  with_tool(() => {
    printed = run_on("compare --layouts 1", given).stdout
    expect summary_lines(printed)
      == ["Layout 1  3,500  100.0%    40.30  57.31    $9.56  $573.56   $353.69  recommended"]

    expect night_lines(printed) == [
      "Kind of night    Nights  Watts  Warmth  Coldest  A night   A year  Switch on",
      "No colder            25  3,500  100.0%    42.72    $9.56  $238.98  1 2 3 4 5",
      "Mild, no colder      35  1,200  100.0%    26.37    $3.28  $114.71  1 2",
      "Thrifty               0    600   37.9%     3.32    $1.64    $0.00  2",
    ]
  })
}

test "--night shows a choice that has nothing on, and leaves the rest of the report"
    with scenarios {
  with_tool(() => {
    usual = run_on("compare", too_hot_house()).stdout
    printed = run_on("compare --night Wānanga", too_hot_house()).stdout
    expect printed.cut_text("\nLayout 1: ").0 == usual.cut_text("\nLayout 1: ").0
    expect night_lines(printed) == night_lines(usual) and not printed.contains("%  OVER")

    section = printed.cut_text("\nOne strip: switched for Wānanga\n\n").1 else panic("no section")
    [map, heaters, surfaces, _] = section.split_text("\n\n").list() else panic("not four parts")
    expect map.count("│{" ".repeat(56)}│") == 20
    expect heaters == "       Mounting place  Heater  Watts"
    expect surfaces.ends_with("Tukutuku           0.00  0.00  45.00        0%")
  })
}

test "--night has to name one of the nights" with scenarios {
  given = each(nights_house(), small_house())
  with_tool(() => {
    expect run_on("compare --night Kura", given)
      == CommandResult { exit_code: 2, stderr: "warmth: there's no night named \"Kura\"\n" }
  })
}
