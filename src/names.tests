// Most of these give their names on the real command line.
import server/scenarios { run_command }
import ./main { expect_refusal, with_tool }
import ./session { Session }

test "a zero-width space makes neither a name nor a different one" with scenarios {
  with_tool(() => {
    expect_refusal("Ann \u{200b}", "blank")
    expect_refusal("Ann Ann\u{200b}", "the same name")
    expect run_command("Eddy\u{200b}").stdout.contains(" 0, Brook 0\n")
  })
}

test "no invisible character makes a name or a different one, wherever it's put" (
  pick: u16,
  place: u8,
) with scenarios {
  ranges = unicode.property_ranges("Default_Ignorable_Code_Point") else panic("it's a property")
  range = ranges.chunks(2).list()[pick % (ranges.size / 2)]
  unseen = Char.of(u32(range[0] + pick % (range[1] - range[0] + 1))) else panic("it's a Char")
  at = place % 7
  name = "{" Eddy "[..at]}{unseen}{" Eddy "[at..]}"
  with_tool(() => {
    expect_refusal("Ann ' {unseen} {unseen}'", "blank")
    expect run_command("Eddy '{name}'").exit_code == 2
    if not unseen.is_unsafe_to_print() {
      expect run_command("'{name}'").stdout.contains("Score: {name} 0, Brook 0\n")
    }
  })
}

test "neither a braille blank nor a lone accent is a name, and the blank is no difference"
    with scenarios {
  with_tool(() => {
    expect_refusal("\u{2800} Bo --seed 1", "blank")
    expect_refusal("\u{301} Bo --seed 1", "blank")
    expect_refusal("Ann Ann\u{2800} --seed 1", "the same name")
  })
}

// All the characters in one of Unicode's general categories.
fn chars_in(category: Str) -> List<Char> {
  ranges = unicode.category_ranges(category) else panic("it's a category")
  var chars = List<Char>()
  for range in ranges.chunks(2) {
    for code in range[0]..=range[1] { chars.push(Char.of(u32(code)) else panic("it's a Char")) }
  }

  chars
}

// This is why `is_blank_name` doesn't go by the key.
expect name_key("\u{345}") == "ι" and not is_name("\u{345}")

test "no combining mark makes a name among blanks, and each may be part of one" {
  blank = each("", " ", "\u{a0}", "\u{2800}", "\u{200b}")
  for mark in chars_in("M") {
    expect not is_name("{blank}{mark}") and not is_name("{mark}{blank}{mark}{blank}")
    expect is_name("{blank}e{mark}")
  }
}

test "every letter, number and symbol that can be seen is a name" {
  for char in chars_in(each("L", "N", "P", "S")) {
    is_seen = char != '\u{2800}' and not unicode.is_default_ignorable(char)
    expect (char, is_name("{char}")) == (char, is_seen)
  }
}

test "a braille blank is judged just as a space is, wherever it's put" with scenarios {
  spaced =
    each(" ", "  ", " Eddy", "eddy ", "Ed dy", " \u{301} ", "\u{200b} Ann ", "Ann Lee", "⠁ ⠃")
  with_blanks = spaced.replace(" ", "\u{2800}")
  with_tool(() => {
    for others in ["", "Ann", "'Ann Lee'"] {
      result = run_command("'{with_blanks}' {others} --seed 1")
      expected = run_command("'{spaced}' {others} --seed 1")
      expect result.exit_code == expected.exit_code
      expect result.stdout.replace("\u{2800}", " ") == expected.stdout
    }
  })
}

test "accented letters, braille and emoji are names, and are printed as they were given"
    with scenarios {
  name = each("Zoë", "E\u{301}", "अनु", "⠁⠝⠝", "⠁\u{2800}⠃", "🐟", "❤\u{fe0f}", "#\u{fe0f}\u{20e3}")
  with_tool(() => {
    expect run_command("{name} Bo").stdout.contains("\n{name} to play.\n")
  })
}

test "the computer plays under its spare name if a person has one of the others" {
  var session = Session(["eddy"], 1, computers: 3)
  reply = session.respond("g5f")
  expect reply.lines().filter(line => line.contains(" played ")) == [
    "eddy played grain 5 F.",
    "Brook played grain 4 E.",
    "Rill played grain 3 D.",
    "Beck played stone 1 F.",
    "Beck played stone 6 F.",
    "Rill played grain 1 A.",
    "Brook played stone 1 D.",
  ]
  expect reply.ends_with(
    "Score: eddy 15, Brook 12, Rill 13, Beck 0\nDice:  [6] [6]\neddy to play.\n"
  )
}
