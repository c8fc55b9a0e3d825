// Events that are tied together by rules such as "this is at least 10 minutes before that". Each
// event is kept as late as its ties allow, which is what makes the schedule run backward from
// dinner.

// `earlier` is at least `gap` minutes before `later`. A negative gap is a limit on waiting: it says
// that `earlier` is at most that long after `later`.
pub data Tie { earlier: Size, later: Size, gap: Int }

// Something that's wrong. One of `ways` has to hold to put it right, and none does now.
pub data Clash { urgency: Urgency, ways: List<Tie> }

// How often a clash's events have been in a dead end, and then how late in the day it is.
pub type Urgency = (Int, Int)

// `choice` numbers the decision that added the tie, and is none if the menu itself requires it.
type Link { tie: Tie, choice: Size? }

type Event {
  time: Int,
  floor: Int?,             // The time can't go below this.
  cause: Size? = none,     // The link that last moved it.
  pulls: List<Size> = [],  // The links in which it's the later event.
  dead_ends: Int = 0,      // Undoing leaves this alone.
}

// How an event was before it moved.
type Move { event: Size, time: Int, cause: Size? }

// A state that the network can go back to.
pub type Mark { links: Size, moves: Size }

// A tie can't hold together with the others. These choices are enough to make it so.
pub data Contradiction { choices: List<Size> }

pub type Network {
  events: List<Event> = [],
  links: List<Link> = [],
  moves: List<Move> = [],
  pub readonly links_followed: Int = 0,  // A measure of the work done so far.
}

pub fn Network.new() -> Network { Network {} }

pub fn Network.add_event(edit self, latest: Int, floor: Int?) -> Size {
  require floor is not some(lowest) or lowest <= latest

  @events.push(Event { time: latest, floor })
  @events.size - 1
}

pub fn Network.time(self, event: Size) -> Int { @events[event].time }

pub fn Network.urgency(self, a: Size, b: Size, time: Int) -> Urgency {
  (@events[a].dead_ends + @events[b].dead_ends, time)
}

pub fn Network.note_dead_end(edit self, tie: Tie) {
  @events[tie.earlier].dead_ends += 1
  @events[tie.later].dead_ends += 1
}

pub fn Network.mark(self) -> Mark { Mark { links: @links.size, moves: @moves.size } }

pub fn Network.undo(edit self, mark: Mark) {
  while @moves.size > mark.moves and @moves.pop() is some(move) {
    @events[move.event].time = move.time
    @events[move.event].cause = move.cause
  }

  while @links.size > mark.links and @links.pop() is some(link) {
    _ = @events[link.tie.later].pulls.pop()
  }
}

// Adds a tie, and moves events earlier until every tie holds. If it fails with a Contradiction, the
// network has to be undone to an earlier mark before it's used again.
pub fn Network.add_tie(edit self, tie: Tie, choice: Size? = none) {
  added = @links.size
  @links.push(Link { tie, choice })
  @events[tie.later].pulls.push(added)

  var pending = Deque<Size>(), too_early: Size? = none
  pending.push_back(added)
  while pending.pop_front() is some(link) {
    @links_followed += 1
    Tie { earlier, later, gap } = @links[link].tie
    time = @events[later].time - gap
    if time >= @events[earlier].time { continue }

    // The move has come around to where it began, and would go around forever.
    if earlier == tie.later { fail @blame(link, back_to: added) }
    edit event = @events[earlier]
    if event.floor is some(floor) and time < floor { too_early = link }

    @moves.push(Move { event: earlier, time: event.time, cause: event.cause })
    event.time = time
    event.cause = link
    for next in event.pulls { pending.push_back(next) }
  }

  // This waits until everything has settled, since the causes may run in a circle before then.
  if too_early is some(link) { fail @blame(link, back_to: none) }
}

// Follows the chain of causes behind a link, as far as `back_to` or else to its beginning.
fn Network.blame(self, last: Size, back_to: Size?) -> Contradiction {
  var choices = List<Size>(), link = last
  loop {
    if @links[link].choice is some(choice) { choices.push(choice) }
    if link == back_to { break }
    link = @events[@links[link].tie.later].cause else break
  }

  Contradiction { choices }
}
