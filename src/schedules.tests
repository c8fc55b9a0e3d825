// The schedules that the program offers, for the tests of what's made from them.
import ./dinners
import ./menu { Menu }
import ./plan { Plan }
import ./reader
import ./samples
import ./search

// For a menu that's known to be possible.
pub fn for_menu(menu: Menu) -> Plan {
  :found(plan) = search.shortest_day(menu) else panic("no schedule was found")
  plan
}

pub fn for_text(text: Str) -> Plan { for_menu(reader.read_menu(text)) }

pub type Kind = plain | with_absences | with_spare

// Returns the schedules for a real dinner and for some small, crowded ones. It leaves out a small
// one that's impossible, and a real one on which the effort runs out.
pub fn offered(kind: Kind, seed: u64) -> List<Plan> {
  menus_of(kind, seed)
    .filter_map(menu => if search.shortest_day(menu, dinners.effort) is :found(plan) {
      plan
    } else {
      none
    })
}

fn menus_of(kind: Kind, seed: u64) -> List<Menu> {
  match kind {
    :plain => [dinners.real_dinner(seed).menu, samples.small_menu(seed, most_steps: 10)]
    :with_absences => [
      dinners.real_dinner(seed, with_absences: true).menu,
      samples.interrupted_menu(seed, most_steps: 8),
      samples.slow_menu(seed, most_steps: 6),
    ]
    :with_spare => [
      dinners.real_dinner_with_spare(seed).menu,
      samples.with_spare(samples.interrupted_menu(seed, most_steps: 8), seed),
      samples.slow_menu_with_spare(seed, most_steps: 6),
    ]
  }
}
