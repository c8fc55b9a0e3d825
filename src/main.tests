// These tests run the real main on a simulated machine.
import server/scenarios { CommandResult, check_concurrent, read_file, run_command, write_file }
import ./audience
import ./dinners
import ./typing

const sunday: Str = embed "../examples/sunday.txt"
const supper: Str = embed "../examples/supper.txt"
const overnight: Str = embed "../examples/overnight.txt"

const readme: Str = embed "../README.md"
const toast: Str = "dinner 08:00\nrecipe Toast\nButter: 2 min, hands, no wait"

const pie: Str =
  "recipe Pie\n  Fill: 15 min, hands, no wait\n  Bake: 45 min, oven 190, wait 45 min\n"

fn with_tool(scene: fn()) {
  scenarios.run(main, autostart: false, files: [("sunday.txt", sunday)], scene)
}

fn saved(name: Str) -> Text { read_file("day/{name}") else panic("{name} wasn't saved") }

fn run_menu(text: Str) -> CommandResult {
  write_file("m.txt", text)
  run_command("m.txt out")
}

// ---- A dinner that can be cooked ----

test "prints the checklist, and saves it with the animation" with scenarios {
  with_tool(() => {
    result = run_command("sunday.txt day")
    expect result.exit_code == 0 and result.stderr == ""
    expect result.stdout.contains("Begin at 14:35 for dinner at 18:30.")
    expect not result.stdout.contains("A shorter day")
    expect read_file("day/checklist.txt") == result.stdout
    expect read_file("day/kitchen.svg") is some(drawn) and drawn.starts_with("<svg ")
  })
}

// Each run replaces the files of the one before.
test "what's saved can be followed and watched, and is the dinner that was typed" with scenarios {
  set_time_limit(120s)
  with_tool(() => {
    for seed in 4..12 {
      meant = dinners.real_dinner(u64(seed)).menu
      write_file("typed.txt", typing.typed(meant, u64(seed)))
      result = run_command("typed.txt day")
      expect result == CommandResult { exit_code: 0, stdout: saved("checklist.txt") }
      audience.expect_same_day(meant, result.stdout, saved("kitchen.svg"))
    }
  })
}

test "the overnight loaf is mixed before bed, and can be followed and watched" with scenarios {
  with_tool(() => {
    write_file("overnight.txt", overnight)
    result = run_command("overnight.txt day")
    expect result == CommandResult { exit_code: 0, stdout: saved("checklist.txt") }
    expect result.stdout.contains("Begin at 21:45 the day before for dinner at 13:00.")
    audience.expect_same_day(reader.read_menu(overnight), result.stdout, saved("kitchen.svg"))
  })
}

fn indented(text: Str) -> Text {
  text.lines().map(line => if line.is_empty() { "" } else { "    {line}" }).join("\n")
}

test "the example in README.md prints the checklist that's shown there" with scenarios {
  with_tool(() => {
    result = run_menu(supper)
    expect result.exit_code == 0
    expect readme.contains(":\n\n{indented(supper)}\n\n")
    expect readme.contains("It prints this checklist:\n\n{indented(result.stdout)}\n\n")
  })
}

// ---- A mistake in the menu ----

test "a menu that can't be read is reported" with scenarios {
  with_tool(() => {
    expect run_command("lost.txt day")
      == CommandResult { exit_code: 2, stderr: "rehearse: lost.txt: no such file or folder\n" }
    write_file("typo.txt", "dinner at six")
    expect run_command("typo.txt day") == CommandResult {
      exit_code: 2,
      stderr: "rehearse: typo.txt, line 1: expected a time such as 18:30 or 6:30 pm\n",
    }
  })
}

test "a line that could be misread is refused, with how to write it" with scenarios {
  (lines, words) = each(
    (
      "Pie\n  Bake: 30 min, oven 200, wait 1 h\n  Washing: 10 min",
      "line 4: put a setting above the recipes",
    ),
    (
      "Pie\n  Bake: 30 min, oven 200, wait 1 h\n  Recipe check: 5 min, hands, no wait",
      "don't begin its title with `recipe`",
    ),
    ("Bread\n  Rise: 1:30 h, no wait", "line 3: write a length as `1 h 30 min`, with a space"),
  )
  with_tool(() => {
    result = run_menu("dinner 18:00\nrecipe {lines}\n")
    expect result.exit_code == 2 and result.stdout == ""
    expect result.stderr.contains(words)
  })
}

test "a colon in a title or a recipe's name is refused with its line" with scenarios {
  (recipe, line) = each(
    (
      "Bread\n  Mix: 10 min, hands, no wait\n  Rise: 2 h; knock back: 5 min, hands, no wait\n  Bake: 30 min, oven 220, wait 1 h",
      4,
    ),
    ("Pie\n  Brown: oven 220, time: 10 min, wait any", 3),
    ("Ham. Soak: 12 h.\n  Simmer: 1 h, hob, no wait", 2),
    ("Bread\n  Step 1: Knead: 10 min, hands, no wait", 3),
  )
  with_tool(() => {
    result = run_menu("dinner 18:30\nrecipe {recipe}\n")
    expect result.exit_code == 2 and result.stdout == ""
    expect result.stderr.starts_with("rehearse: m.txt, line {line}: ")
    expect result.stderr.contains("take the colon out, or give each step its own line")
  })
}

test "a time from 10:00 to 12:59 has to say am or pm, if the other one does" with scenarios {
  (menu, question) = each(
    (
      "dinner 09:00\nasleep 10:30 to 7 am\nrecipe Loaf\n  Mix: 15 min, hands, no wait\n  Rise: 10 h, wait any\n  Bake: 40 min, oven 230, wait any\n",
      "`asleep` is `10:30 am` or `10:30 pm`",
    ),
    (
      "dinner 13:00\nout 10:00 to 11:30 pm the day before\nrecipe Ham\n  Brine: 20 h, no wait\n",
      "`out` is `10:00 am` or `10:00 pm`",
    ),
    (
      "dinner 13:00\nout 7 pm to 11:30 the day before\nrecipe Ham\n  Brine: 20 h, no wait\n",
      "`out` is `11:30 am` or `11:30 pm`",
    ),
  )
  with_tool(() => {
    expect run_menu(menu)
      == CommandResult { exit_code: 2, stderr: "rehearse: m.txt, line 2: say whether {question}\n" }
  })
}

test "an absence that would make me miss dinner is refused with its line" with scenarios {
  (settings, line) = each(
    ("out 22:00 to 07:00\ndinner 18:00", 1),
    ("dinner 13:00\nasleep 22:00 to 07:00\nasleep 13:00 to 14:00", 3),
  )
  with_tool(() => {
    result = run_menu("{settings}\n\nrecipe Soup\n  Simmer: 40 min, hob, no wait\n")
    expect result.exit_code == 2 and result.stdout == ""
    expect result.stderr.starts_with("rehearse: m.txt, line {line}: ")
  })
}

test "a second spare time, or one of no length, is refused with its line" with scenarios {
  (settings, line) = each(("spare 15 min\nspare 10 min", 3), ("spare 0 min", 2))
  with_tool(() => {
    result = run_menu("dinner 18:30\n{settings}\n{pie}")
    expect result.exit_code == 2 and result.stdout == ""
    expect result.stderr.starts_with("rehearse: m.txt, line {line}: ")
  })
}

test "a change of temperature with too short a wait is refused, with both remedies" with scenarios {
  recipe = each(
    "Rolls\nProve: 40 min, oven 35, no wait\nBake: 12 min, oven 240, wait 1 h",
    "Pie\nBrown: 15 min, oven 220, wait 5 min\nBake: 30 min, oven 180, no wait",
  )
  with_tool(() => {
    result = run_menu("dinner 18:00\nrecipe {recipe}")
    expect result.exit_code == 2 and result.stdout == ""
    expect result.stderr.starts_with("rehearse: m.txt, line 3: ")
    expect result.stderr.contains("`stays in`") and result.stderr.contains("`wait 15 min`")
  })
}

// ---- An impossible dinner ----

test "an impossible dinner offers no schedule" with scenarios {
  with_tool(() => {
    write_file("late.txt", sunday.replace("start 12:00", "start 14:36"))
    result = run_command("late.txt day")
    expect result.exit_code == 1 and result.stdout == ""
    expect result.stderr.contains("\n  - Start at 14:35.\n")
    expect read_file("day/checklist.txt") is none
  })
}

test "I'm told if another bowl or `stays in` would make the dinner possible" with scenarios {
  (lines, suggestion) = each(
    (
      "recipe Salad\n  Toss: 5 min, hands, bowl, wait any\nrecipe Trifle\n  Layer: 15 min, hands, bowl, wait any",
      "Borrow another bowl, and write `bowls 2`.",
    ),
    (
      "start 17:00\nrecipe Pie\n  Brown: 15 min, oven 220, wait 15 min\n  Bake: 30 min, oven 180, wait 1 h",
      "Write `stays in`, if you can let Pie stay in the oven after \"Brown\".",
    ),
  )
  with_tool(() => {
    result = run_menu("dinner 18:00\n{lines}\n")
    expect result.exit_code == 1 and result.stdout == ""
    expect result.stderr.contains(suggestion)
  })
}

test "a roast that fits in no waking day is impossible, and I'm told when to get up"
    with scenarios {
  with_tool(() => {
    result = run_menu(
      "dinner 18:00\nasleep 22:00 to 07:00\n\nrecipe Pork\n  Slow roast: 16 h, oven 110, wait any\n"
    )
    expect result.exit_code == 1 and result.stdout == ""
    expect result.stderr.contains("`asleep 22:00 to 05:45`")
  })
}

test "a start that leaves no room for the spare time makes the dinner impossible" with scenarios {
  start = each("17:20", "18:15", "18:29")
  with_tool(() => {
    expect run_menu("dinner 18:30\nstart {start}\nspare 15 min\n{pie}") == CommandResult {
      exit_code: 1,
      stderr: "rehearse: Pie can't be made in this kitchen and time. Any one of these would do it:\n  - Start at 17:15.\n",
    }
  })
}

test "I'm told of both dishes that can't wait through my spare time" with scenarios {
  with_tool(() => {
    result = run_menu(
      "dinner 18:30\nspare 5 min\nrecipe Pie\n  Bake: 45 min, oven 190, no wait\nrecipe Soup\n  Simmer: 35 min, hob, no wait\n"
    )
    expect result.exit_code == 1 and result.stdout == ""
    expect result.stderr == """
      rehearse: Soup can't be made in this kitchen and time.
      Pie can't wait through your 5 min of spare time after "Bake".
      Soup can't wait through your 5 min of spare time after "Simmer".

      """
  })
}

// ---- Saving ----

test "the menu is never replaced" with scenarios {
  with_tool(() => {
    write_file("checklist.txt", sunday)
    expect run_command("checklist.txt .").exit_code == 3
    expect run_command("sunday.txt sunday.txt").exit_code == 3
    expect read_file("checklist.txt") == sunday and read_file("sunday.txt") == sunday
  })
}

test "I'm told which file would replace the menu" with scenarios {
  with_tool(() => {
    write_file("checklist.txt", toast)
    result = run_command("checklist.txt .")
    expect result.exit_code == 3 and result.stdout == ""
    expect result.stderr.contains("checklist.txt would replace the menu")
  })
}

test "a run that finds no schedule leaves the earlier files as they were" with scenarios {
  with_tool(() => {
    expect run_command("sunday.txt day").exit_code == 0
    before = [saved("checklist.txt"), saved("kitchen.svg")]
    write_file("late.txt", sunday.replace("start 12:00", "start 14:36"))
    expect run_command("late.txt day").exit_code == 1
    expect [saved("checklist.txt"), saved("kitchen.svg")] == before
  })
}

test "whatever fails, a checklist is never left beside another day's picture" with scenarios {
  with_tool(() => {
    expect run_command("sunday.txt day").exit_code == 0
    write_file("toast.txt", toast)
    result = simulate(() => run_command("toast.txt day"))

    is_toast = saved("checklist.txt").contains("Toast")
    expect not saved("kitchen.svg").contains(if is_toast { "Leek soup" } else { "Toast" })
    if result.exit_code == 0 { expect is_toast and saved("kitchen.svg").contains("Toast") }
  })
}

test "two runs at once leave both files from one of them" with scenarios {
  with_tool(() => {
    write_file("toast.txt", toast)
    check_concurrent("sunday.txt day", "toast.txt day")
  })
}
