// rehearse MENU FOLDER
import cli
import io
import ./advice
import ./checklist
import ./menu { Menu }
import ./picture
import ./plan { Plan }
import ./reader
import ./search

// Fits the recipes in MENU around one cook and one oven. Prints a timed checklist, and saves it in
// FOLDER together with kitchen.svg, an animation of the day to open in a web browser.
data Options { menu: cli.File, folder: cli.File }

Options is cli.Cli { menu as "MENU", folder as "FOLDER" }

table Trouble | exit_code: u8 {
  impossible  | 1
  bad_menu    | 2
  not_saved   | 3
  undecided   | 4
}

type Failure { trouble: Trouble, message: Text }

fn main() -> u8 {
  options = cli.read<Options>("rehearse") catch e { return cli.report(e) }
  run(options) catch failure {
    io.print_error("rehearse: {failure.message}")
    return failure.trouble.exit_code
  }

  0
}

fn run(options: Options) {
  plan = schedule(load(options.menu))
  text = checklist.checklist(plan)
  save(options, [("checklist.txt", text), ("kitchen.svg", picture.svg(plan))]) catch io.Error(e) {
    fail Failure { trouble: :not_saved, message: "{e.unquoted()}" }
  }

  Console.print(text.trim_end())
}

fn load(file: cli.File) -> Menu {
  text = io.read_text(file.path()) catch e {
    fail Failure { trouble: :bad_menu, message: "{e.unquoted()}" }
  }

  reader.read_menu(text) catch mistake {
    place = if mistake.line is some(line) { "{file.text()}, line {line}" } else { file.text() }
    fail Failure { trouble: :bad_menu, message: "{place}: {mistake.message}" }
  }
}

fn schedule(menu: Menu) -> Plan {
  match search.shortest_day(menu) {
    :found(plan) => plan
    :impossible => fail Failure { trouble: :impossible, message: advice.explain(menu) }
    :undecided => fail Failure { trouble: :undecided, message: advice.explain_undecided(menu) }
  }
}

fn save(options: Options, files: [(Str, Text)]) {
  folder = options.folder.path()
  io.make_folders(folder)
  for (name, _) in files {
    if io.is_same_file(options.menu.path(), "{folder}/{name}") {
      fail Failure {
        trouble: :not_saved,
        message: "{name} would replace the menu, so choose another folder",
      }
    }
  }

  for (name, contents) in files { io.save("{folder}/{name}", contents) }
}
