// The schedules that the program offers, for the tests of what's made from them.
import ./menu { Menu }
import ./plan { Plan }
import ./reader
import ./search

// For a menu that's known to be possible.
pub fn for_menu(menu: Menu) -> Plan {
  :found(plan) = search.shortest_day(menu) else panic("no schedule was found")
  plan
}

pub fn for_text(text: Str) -> Plan { for_menu(reader.read_menu(text)) }
