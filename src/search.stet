// Finds a schedule, working backward from dinner.
//
// Every step starts out as late as its own recipe and the cook's absences allow. Then the clash
// that's nearest to dinner is settled by putting one job before the other, which moves it earlier,
// and so on until no clash is left. At a dead end, the search goes back to the last choice that had
// a part in it. Every way of settling a clash gets its turn, so running out of choices means that
// there's no schedule at all.
//
// It also starts over, less and less often, and then settles first the clashes that have led to the
// most dead ends. Otherwise it could rearrange the soup forever while the trouble is with the oven.
import ./away { Away }
import ./jobs { Jobs }
import ./menu { Menu }
import ./network { Mark, Network, Tie }
import ./plan { Plan }
import ./timetable { Timetable }

// `undecided` means that the effort ran out first.
pub type Outcome = found(Plan) | impossible | undecided

// Effort is counted in comparisons and not in seconds, so that a menu always gets the same answer.
pub const usual_effort = 2_000_000_000

// Once there's a schedule to offer, a shorter one isn't worth as long a wait.
const shortening_share = 10

// Following a link takes about as long as this many comparisons of two jobs.
const link_cost = 10

// How many dead ends the search puts up with before it first starts over.
const first_patience = 8

// Returns the schedule that begins latest, of those that it finds.
pub fn shortest_day(menu: Menu, effort: Int = usual_effort) -> Outcome {
  claim if result is :found(plan) { plan.menu == menu }

  outcome = find_and_shorten(menu, effort)
  if outcome is not :undecided { return outcome }

  // A tight start can hide a day that the search finds without one, by shortening a longer day.
  earliest = menu.earliest else return :undecided
  if find_and_shorten(Menu { ..menu, earliest: none }, effort) is :found(plan)
      and plan.begins() >= earliest {
    var offered = offer(menu, plan.day)
    offered.is_known_shortest = plan.is_known_shortest
    return :found(offered)
  }

  :undecided
}

fn find_and_shorten(menu: Menu, effort: Int) -> Outcome {
  claim if result is :found(plan) { plan.menu == menu }

  var effort_left = effort
  first = find(menu, menu.earliest, edit effort_left)
  :found(first_plan) = first else return first

  var best = first_plan
  effort_left = effort / shortening_share
  loop {
    match find(menu, best.begins() + 1, edit effort_left) {
      :found(shorter) => best = shorter
      :undecided => return :found(best)
      :impossible => {
        best.is_known_shortest = true
        return :found(best)
      }
    }
  }
}

// A clash, and the ways of settling it that are still to be tried.
type Choice {
  mark: Mark,
  untried: List<Tie>,    // The most promising is last.
  culprits: List<Size>,  // The choices that ruled out the other ways.
}

// Returns the first schedule that it finds in which nothing begins before `earliest`.
pub fn find(menu: Menu, earliest: Int?, edit effort_left: Int) -> Outcome {
  claim if result is :found(plan) { plan.menu == menu }

  var network = Network.new(Away.new(menu))
  jobs = Jobs.lay_out(menu, earliest, edit network) catch _ { return :impossible }

  outset = network.mark()
  var choices = List<Choice>(), dead_ends = 0, patience = first_patience
  while effort_left > 0 {
    followed_before = network.links_followed
    ways = jobs.worst_clash(network) else return :found(offer(menu, jobs.timetable(menu, network)))
    choice = weigh(ways, choices.size, jobs, edit network)
    if choice.untried.is_empty() {
      dead_ends += 1
      for way in ways { network.note_dead_end(way) }
    }

    choices.push(choice)
    if not take_next_way(edit choices, edit network) { return :impossible }
    effort_left -= jobs.comparisons() + link_cost * (network.links_followed - followed_before)
    if dead_ends > patience {
      network.undo(outset)
      choices.clear()
      patience *= 2
    }
  }

  :undecided
}

fn offer(menu: Menu, day: Timetable) -> Plan {
  claim result.menu == menu

  Plan.checked(menu, day) catch rule {
    panic("the search made a schedule that breaks a rule: {rule.name}")
  }
}

// Tries each way of settling a clash, and ranks those that work by how late they leave the steps.
fn weigh(ways: [Tie], number: Size, jobs: Jobs, edit network: Network) -> Choice {
  mark = network.mark()
  var scored = List<((Int, Int), Tie)>(), culprits = List<Size>()
  for way in ways {
    {
      network.add_tie(way, choice: number)
      scored.push((jobs.lateness(network), way))
    } catch contradiction {
      for culprit in contradiction.choices { culprits.push_unique(culprit) }
    }

    network.undo(mark)
  }

  scored.sort_by(((score, _)) => score)
  Choice { mark, untried: scored.map(((_, way)) => way), culprits }
}

// Applies the newest choice's next way, or if it has none, that of the newest choice to blame for
// that. Returns false if no choice is to blame.
fn take_next_way(edit choices: List<Choice>, edit network: Network) -> Bool {
  loop {
    number = choices.size - 1
    if choices[number].untried.pop() is some(way) {
      network.undo(choices[number].mark)
      network.add_tie(way, choice: number) catch _ { panic("this way worked when it was weighed") }
      return true
    }

    culprits = choices[number].culprits.filter(culprit => culprit < number)
    newest = culprits.max() else return false
    choices.truncate(newest + 1)
    for culprit in culprits { choices[newest].culprits.push_unique(culprit) }
  }
}
