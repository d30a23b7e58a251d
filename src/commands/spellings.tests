// Refusing to add a second spelling of a district.
import io
import sim
import server/scenarios { CommandResult, check_concurrent, run_command, write_file }
import ../main {
  add_west, already_added, now_added, output_of, prepare, refusal, release_rows, with_empty_disk,
  with_folder,
}

fn second_spelling(name: Str, saved: Str) -> CommandResult {
  refusal("\"{name}\" looks like a second spelling of the district {saved}")
}

test "a second spelling is refused, and the saved one is given" with scenarios {
  with_empty_disk(() => {
    _ = output_of("init shared --threshold 5 --age-bands 0+ Diyarbakır León 'Saint Denis'")
    _ = output_of("add-district shared \"L'Aquila\"")
    (name, saved) = each(
      ("DİYARBAKIR", "Diyarbakır"),
      ("l’ aquila", "L'Aquila"),
      ("Saint  Denis", "Saint Denis"),
      ("Saint\u{a0}Denis", "Saint Denis"),
      ("León\u{200b}", "León"),
    )

    expect run_command("add-district shared '{name}'") == second_spelling(name, saved)
    expect io.list_names("shared") == ["district-000001.json", "policy.json"]
    expect output_of("add-district shared LEÓN") == already_added("LEÓN")
    expect output_of("add-district shared Leon") == now_added("Leon")
  })
}

// Each row is one letter or digit, whichever way it's typed.
table Letter  | ways: Str {
  i           | "i I İ ı i\u{307} I\u{307}"
  i_acute     | "í Í ı\u{301} İ\u{301}"
  i_dot_below | "ị Ị İ\u{323}"
  z           | "z Z"
  z_dot       | "ż Ż z\u{307}"
  sigma       | "σ Σ ς"
  ka          | "क"
  kaa         | "का क\u{200d}ा"
  one         | "1"
  arabic_two  | "٢"
}

// None of these is a letter, a letter's mark or a digit.
const fillers: List<Text> = [
  "",
  "",
  " ",
  "  ",
  "\u{a0}",
  "\u{200b}",
  "\u{2060}",
  "\u{3164}",
  "\u{fe0f}",
  "’",
  "-",
  ".",
  "≠",
  " \u{301}",
]

type Letters = List<Letter> where 1 <= it.size <= 3

fn some_spelling(letters: [Letter]) -> Text {
  typed = letters.map(letter => sim.one_of(fillers) + sim.one_of(letter.ways.split(' ').list()))
  (typed.join("") + sim.one_of(fillers)).trim()
}

test "however it's typed, a name is added just if it has other letters, marks or digits" (
  letters: Letters,
  changed: Letter,
) with scenarios {
  with_folder(() => {
    saved = some_spelling(letters)
    expect output_of("add-district shared -- '{saved}'") == now_added(saved)

    // A table can use just the spellings that were already there.
    name = some_spelling(letters)
    _ = prepare("ann", "{name},all,40\n")
    is_known = run_command("check shared ann.csv").exit_code == 0
    expect run_command("add-district shared -- '{name}'")
      == if is_known {
        CommandResult { stdout: already_added(name) }
      } else {
        second_spelling(name, saved)
      }

    expect io.list_names("shared") == ["district-000001.json", "policy.json"]

    others = letters[1..] + [changed]
    other = some_spelling(others)
    said = run_command("add-district shared -- '{other}'").stdout
    expect (said == now_added(other)) == (others != letters)
  })
}

test "of two spellings that are added at once, one is refused" with scenarios {
  with_folder(() => {
    check_concurrent("add-district shared Diyarbakır", "add-district shared DİYARBAKIR")
    _ = run_command("add-district shared Diyarbakır")
    _ = run_command("add-district shared DİYARBAKIR")
    expect io.list_names("shared") == ["district-000001.json", "policy.json"]
  })
}

test "a folder that already has both spellings keeps them as two districts" with scenarios {
  with_empty_disk(() => {
    _ = output_of("init shared --threshold 5 --age-bands 0-17,18+ Diyarbakır DİYARBAKIR 'A\"B'")
    write_file("shared/district-000001.json", `{"name":"Diyar bakır"}`)
    expect release_rows("ann", "Diyarbakır,all,40\nDİYARBAKIR,18+,38\nDiyar bakır,18+,39\n")
      .starts_with("Released as number 1: 3 published")
    expect output_of("add-district shared dİyarbakir") == already_added("dİyarbakir")
    expect run_command("add-district shared Diyarbakir")
      == second_spelling("Diyarbakir", "Diyarbakır")
    expect run_command("add-district shared AB") == second_spelling("AB", "A\"B")
    expect output_of(add_west) == now_added("West")
  })
}
