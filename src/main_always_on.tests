// End-to-end tests of the heaters that a night keeps on.
import server/scenarios
import ./house { Night, Proposal }
import ./main { left_off_lines, rows_of, run_on, summary_lines, table_lines, with_tool }
import ./samples { either_strip_house, nights_house, too_hot_house }

test "a night's other heaters are chosen around one that it keeps on" with scenarios {
  var given = nights_house()
  given.nights[3].always_on = ["left front"]
  with_tool(() => {
    printed = run_on("compare", given).stdout
    expect summary_lines(printed) == [
      "Layout 1  3,500  100.0%    40.30  57.31    $9.56  $573.56   $402.32  recommended",
      "Layout 2  3,000   99.0%    36.67  49.49    $8.19  $491.63   $383.48  safe, and cheaper",
      "Layout 3  2,400   93.4%    31.66  38.57    $6.56  $393.30   $372.01  safe, and cheaper",
    ]

    expect rows_of("Whānau", printed) == [
      "Whānau             13  2,300   98.2%    37.13    $6.28   $81.66  1 2 5",
      "Whānau             13  1,800   94.0%    32.61    $4.92   $63.91  1 2 5",
      "Whānau             13  1,800   88.6%    30.37    $4.92   $63.91  1 2 4",
    ]

    usual = run_on("compare", nights_house()).stdout
    for night in ["Tangihanga", "Wānanga", "Mild hui"] {
      expect rows_of(night, printed) == rows_of(night, usual)
    }
  })
}

test "a heater is kept on though it isn't needed, and an empty mount is passed over"
    with scenarios {
  var given = nights_house()
  (given.nights[1].always_on, given.nights[2].always_on) = (["right back"], ["middle"])
  with_tool(() => {
    printed = run_on("compare", given).stdout
    expect summary_lines(printed) == [
      "Layout 1  3,500  100.0%    40.30  57.31    $9.56  $573.56   $458.85  recommended",
      "Layout 2  3,000   99.0%    36.67  49.49    $8.19  $491.63   $398.22  safe, and cheaper",
      "Layout 3  2,400   93.4%    31.66  38.57    $6.56  $393.30   $372.01  safe, and cheaper",
    ]

    expect rows_of("Wānanga", printed) + rows_of("Mild hui", printed) == [
      "Wānanga            31  2,900   99.8%    39.45    $7.92  $245.54  1 2 4 5",
      "Wānanga            31  2,400   97.8%    35.41    $6.56  $203.21  1 2 4 5",
      "Wānanga            31  2,400   93.3%    31.96    $6.56  $203.21  1 2 3 4",
      "Mild hui            9  3,500  100.0%    40.30    $9.56   $86.03  1 2 3 4 5",
      "Mild hui            9  3,000  100.0%    36.67    $8.19   $73.74  1 2 3 4 5",
      "Mild hui            9  2,400  100.0%    31.66    $6.56   $59.00  1 2 3 4",
    ]
  })
}

test "--night shows the heaters that are kept on like any others" with scenarios {
  var given = nights_house()
  given.nights[3].always_on = ["right back", "right front"]
  with_tool(() => {
    printed = run_on("compare --layouts 1 --night Whānau", given).stdout
    expect summary_lines(printed)
      == ["Layout 1  3,500  100.0%    40.30  57.31    $9.56  $573.56   $423.63  recommended"]
    tables = printed.cut_text("Mounting place  Heater  Watts\n").1 else panic("no heaters")
    expect tables.lines().first_items(7) == [
      "     2  left back       lamp      600",
      "     3  right front     lamp      600",
      "     4  right back      lamp      600",
      "     5  middle          strip   1,100",
      "",
      "     Protected surface   Mean   Peak  Limit  Of limit",
      "     Tukutuku           45.21  50.54  60.00       85%",
    ]

    expect rows_of("Whānau", printed)
      == ["Whānau             13  2,900   99.7%    39.60    $7.92  $102.97  2 3 4 5"]
  })
}

test "heaters are kept on in a layout of our own" with scenarios {
  var given = nights_house()
  given.nights[2] = Night { ..given.nights[2], target: 6, always_on: ["middle", "left back"] }
  given.nights[3] = Night { ..given.nights[3], target: 12, always_on: ["right front"] }
  heaters: Map<Text, Text> =
    Map.of_pairs([("left front", "strip"), ("left back", "strip"), ("right front", "lamp")])
  given.layouts = [Proposal { name: "Ours", heaters }]
  with_tool(() => {
    printed = run_on("compare --layouts 1", given).stdout
    expect summary_lines(printed) == [
      "Layout 1  3,500  100.0%    40.30  57.31    $9.56  $573.56   $346.06  recommended",
      "Ours      2,800   86.4%    12.91  42.78    $7.65  $458.85   $341.95  your own, and safe",
    ]

    expect rows_of("Mild hui", printed) + rows_of("Whānau", printed) == [
      "Mild hui            9  1,700  100.0%    10.22    $4.64   $41.79  2 5",
      "Mild hui            9  1,700  100.0%     9.41    $4.64   $41.79  2 3",
      "Whānau             13  1,200  100.0%    24.84    $3.28   $42.61  2 3",
      "Whānau             13  1,700  100.0%    41.33    $4.64   $60.36  2 3",
    ]
  })
}

test "a heater that's too hot by itself is left off, and the report says so" with scenarios {
  var given = too_hot_house()
  given.nights[1].always_on = ["right back", "middle"]
  with_tool(() => {
    result = run_on("compare --layouts 1 --night Wānanga", given)
    expect result.exit_code == 0 and not result.stdout.contains("%  OVER")
    expect rows_of("Wānanga", result.stdout) == [
      "Wānanga            40  2,300   97.8%    32.67    $6.28  $251.28  1 2 4",
      "Wānanga            40  2,200  100.0%    45.16    $6.01  $240.35  1 2",
      "Wānanga            40      0    0.0%     0.00    $0.00   $0.00  none       falls short",
    ]

    note = `To stay within the limits, Wānanga has to leave "right back" off.`
    expect left_off_lines(result.stdout) == [note, note]
    expect result.stdout.ends_with("falls short\n\n     {note}\n")
  })
}

test "of heaters that are too hot together, the first in the order of the mounts stays on"
    with scenarios {
  var given = either_strip_house()
  given.nights[1].always_on = ["right back", "left back", "left front"]
  if each(false, true) { given.nights[1].always_on.reverse() }
  with_tool(() => {
    printed = run_on("compare --layouts 1", given).stdout
    ours = printed.cut_text("\nWhat we have: ").1 else panic("no section")
    expect rows_of("Wānanga", ours)
      == ["Wānanga            40  1,100   61.2%     5.42    $3.00  $120.18  1"]
    expect left_off_lines(printed)
      == [`To stay within the limits, Wānanga has to leave "left back", "right back" off.`]
  })
}

test "a row that falls short keeps its heater on, though another would be warmer" with scenarios {
  var given = either_strip_house()
  given.nights[1].keep_percent = 90
  with_tool(() => {
    usual = run_on("compare", given).stdout
    expect rows_of("Wānanga", usual).last()
      == "Wānanga            40  1,100   62.5%     5.76    $3.00  $120.18  2          falls short"

    given.nights[1].always_on = ["left front"]
    printed = run_on("compare", given).stdout
    expect rows_of("Wānanga", printed).last()
      == "Wānanga            40  1,100   61.2%     5.42    $3.00  $120.18  1          falls short"
    expect left_off_lines(printed).is_empty()
  })
}

test "--night has on a heater that's kept, and not one that's left off" with scenarios {
  var given = too_hot_house()
  given.layouts.truncate(1)
  given.nights[1].always_on = ["right back", "left back"]
  with_tool(() => {
    printed = run_on("compare --layouts 1 --night Wānanga", given).stdout
    expect table_lines(printed, "Mounting place") == [
      "1  left front      strip   1,100",
      "2  left back       lamp      600",
      "4  right back      lamp      600",
      "1  left front      strip   1,100",
      "2  left back       strip   1,100",
    ]

    expect table_lines(printed, "Protected surface") == [
      "Tukutuku           36.06  42.71  45.00       95%",
      "Tukutuku           10.16  12.15  45.00       27%",
    ]

    expect rows_of("Wānanga", printed) == [
      "Wānanga            40  2,300   97.8%    32.67    $6.28  $251.28  1 2 4",
      "Wānanga            40  2,200  100.0%    45.16    $6.01  $240.35  1 2",
    ]

    expect left_off_lines(printed)
      == [`To stay within the limits, Wānanga has to leave "right back" off.`]
  })
}

test "a row can both fall short and leave off heaters that it asks for" with scenarios {
  var given = either_strip_house()
  given.nights[1].keep_percent = 90
  given.nights[1].always_on = ["right back", "left back", "left front"]
  with_tool(() => {
    printed = run_on("compare --layouts 1", given).stdout
    expect table_lines(printed, "Kind of night") == [
      "Tangihanga         20  1,700   60.9%     6.14    $4.64   $92.86  1 3",
      "Wānanga            40  1,700   65.9%     7.01    $4.64  $185.73  1 3",
      "Tangihanga         20  1,100   40.4%     2.72    $3.00   $60.09  2          falls short",
      "Wānanga            40  1,100   61.2%     5.42    $3.00  $120.18  1          falls short",
    ]

    expect left_off_lines(printed)
      == [`To stay within the limits, Wānanga has to leave "left back", "right back" off.`]
  })
}
