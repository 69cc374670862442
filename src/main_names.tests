// End-to-end tests of names whose accents are stored in different ways.
import json
import random
import server/scenarios { run_command }
import ./house { Proposal }
import ./main { expect_refusal, said_of, summary_lines, with_tool }
import ./samples { nights_house, whole_roof }

// Returns a house that has a macron in every kind of name, and in every place that refers to one.
fn macron_file() -> Text {
  var given = nights_house()
  given.nights[3].always_on = ["left front"]
  given.protected.push(whole_roof(1000))
  heaters: Map<Text, Text> = Map.of_pairs([("left front", "lamp"), ("left back", "strip")])
  given.layouts = [Proposal { name: "Tō mātou", heaters }]
  json.pretty(json.encode(given))
    .replace("back corner", "kaumātua")
    .replace("left front", "tūpuna")
    .replace("lamp", "rama pō")
}

// Stores each macron at random: with its vowel or after it, and as it is or as an escape.
fn respelled(edit rng: random.Rng, file: Str) -> Text {
  var text = ""
  for c in file.chars {
    spellings: List<Text> = match c {
      'ā' => ["ā", "a\u{304}", `\u0101`, `a\u0304`]
      'ō' => ["ō", "o\u{304}", `\u014d`, `\u006f` + "\u{304}"]
      'ū' => ["ū", "u\u{304}", `\u016B`, `\u0075\u0304`]
      else => ["{c}"]
    }

    text.add(spellings[rng.below(spellings.size)])
  }

  text
}

test "--night finds a night however its macron is stored" with scenarios {
  with_tool(() => {
    result = run_command("compare - --layouts 1 --night Wha\u{304}nau", input: macron_file())
    expect result.exit_code == 0
    expect summary_lines(result.stdout) == [
      "Layout 1  3,500  100.0%    40.30  57.31    $9.56  $573.56   $402.32  recommended",
      "Tō mātou  1,700   61.3%     6.47  26.15    $4.64  $278.59   $278.59  your own, and safe",
    ]

    expect result.stdout.contains("\nLayout 1: switched for Whānau\n")
  })
}

test "two nights can't have the same name, however its macron is stored" with scenarios {
  var given = nights_house()
  given.nights[0].name = "Wa\u{304}nanga"
  with_tool(() => expect_refusal(given, `two nights are named "Wānanga"`))
}

test "a layout can't name one mount twice, however its macron is stored" with scenarios {
  input = macron_file().replace(`"left back": "strip"`, "\"tu\u{304}puna\": \"strip\"")
  with_tool(() => {
    result = run_command("compare -", input: input)
    expect result.exit_code == 2 and result.stdout.is_empty()
    expect result.stderr.contains("layouts[0].heaters")
  })
}

test "how the accents are stored changes no report, and no refusal" {
  set_time_limit(120s)
  (before, after, expected) = each(
    ("Whare moe", `Te \"Rā\" \\`, "Te \"Rā\" \\\n"),
    ("Tangihanga", "Wānanga", "two nights are named"),
    (`"right"`, `"kaumātua"`, "two sleeping areas are named"),
    ("middle", "tūpuna", "two mounts are named"),
    ("Tukutuku", "Kōwhaiwhai", "two protected surfaces are named"),
    (`"name": "strip"`, `"name": "rama pō"`, "two heaters are named"),
    (`"layouts": [`, `"layouts": [{"name": "Tō mātou", "heaters": {}},`, "two layouts are named"),
    (`"always_on": []`, `"always_on": ["tūpuna", "tūpuna"]`, `keeps "tūpuna" on twice`),
    ("\"left\",\n        \"k", `"kaumātua", "k`, `uses "kaumātua" twice`),
    (`"left back": "strip"`, `"tūpuna": "strip"`, "layouts[0].heaters"),
    (`"keep_percent"`, `"pō"`, "line 172: "),
  )

  file = macron_file().replace(before, after)
  said = said_of(file, "Whānau")
  expect said.contains(expected)
  var rng = random.new(1)
  for _ in 0..6 {
    night = ["Whānau", "Wha\u{304}nau"][rng.below(2)]
    expect said_of(respelled(edit rng, file), night) == said
  }
}

test "a name with other accents, letters or spaces is another name" {
  other = each("Wananga", "wānanga", "Wánanga", "Wānanga ", "\u{ff37}ānanga")
  expect said_of(macron_file(), other) == "there's no night named \"{other}\""
  expect said_of(macron_file().replace("Tangihanga", other), other)
    .contains("switched for {other}\n")
}
