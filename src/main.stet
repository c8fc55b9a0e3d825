// rehearse MENU FOLDER
import cli
import io
import ./advice
import ./checklist
import ./menu { Menu }
import ./picture
import ./plan { Plan }
import ./reader
import ./search

// Fits the recipes in MENU around one cook and one oven. Prints a timed checklist, and saves it in
// FOLDER together with kitchen.svg, an animation of the day to open in a web browser.
data Options { menu: cli.File, folder: cli.File }

Options is cli.Cli { menu as "MENU", folder as "FOLDER" }

table Trouble | exit_code: u8 {
  impossible  | 1
  bad_menu    | 2
  not_saved   | 3
  undecided   | 4
}

type Failure { trouble: Trouble, message: Text }

fn main() -> u8 {
  options = cli.read<Options>("rehearse") catch e { return cli.report(e) }
  run(options) catch failure {
    io.print_error("rehearse: {failure.message}")
    return failure.trouble.exit_code
  }

  0
}

fn run(options: Options) {
  // A run that finds no schedule writes nothing.
  claim before save(_, _, _) { schedule returned _ }
  claim never uses files except [io.read_text, save]

  plan = schedule(load(options.menu))
  text = checklist.checklist(plan)
  save(options, text, picture.svg(plan)) catch io.Error(e) {
    fail Failure { trouble: :not_saved, message: "{e.unquoted()}" }
  }

  Console.print(text.trim_end())
}

fn load(file: cli.File) -> Menu {
  text = io.read_text(file.path()) catch e {
    fail Failure { trouble: :bad_menu, message: "{e.unquoted()}" }
  }

  reader.read_menu(text) catch mistake {
    place = if mistake.line is some(line) { "{file.text()}, line {line}" } else { file.text() }
    fail Failure { trouble: :bad_menu, message: "{place}: {mistake.message}" }
  }
}

fn schedule(menu: Menu) -> Plan {
  // A plan keeps the rules of its own menu, so that mustn't be a looser one than the cook's.
  claim if succeeds { result.menu == menu }

  match search.shortest_day(menu) {
    :found(plan) => plan
    :impossible => fail Failure { trouble: :impossible, message: advice.explain(menu) }
    :undecided => fail Failure { trouble: :undecided, message: advice.explain_undecided(menu) }
  }
}

fn save(options: Options, text: Str, svg: Str) {
  folder = options.folder.path()
  io.make_folders(folder)
  for name in ["checklist.txt", "kitchen.svg"] {
    if io.is_same_file(options.menu.path(), "{folder}/{name}") {
      fail Failure {
        trouble: :not_saved,
        message: "{name} would replace the menu, so choose another folder",
      }
    }
  }

  // The two files can't be replaced at once. So other runs are kept out, and the old picture goes
  // first, or a failure could leave it beside the new checklist.
  _lock = io.lock("{folder}/")
  io.save("{folder}/kitchen.svg", picture.placeholder)
  io.save("{folder}/checklist.txt", text)
  io.save("{folder}/kitchen.svg", svg)
}
