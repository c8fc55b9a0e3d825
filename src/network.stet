// Events that are tied together by rules such as "this is at least 10 minutes before that". Each
// event is kept as late as its ties and the cook's absences allow, which is what makes the schedule
// run backward from dinner.
import ./away { Away }
import ./clock
import ./timetable { Span }

// `earlier` is at least `gap` minutes before `later`. A negative gap is a limit on waiting: it says
// that `earlier` is at most that long after `later`.
pub data Tie { earlier: Size, later: Size, gap: Int }

// Something that's wrong. One of `ways` has to hold to put it right, and none does now.
pub data Clash { urgency: Urgency, ways: List<Tie> }

// How often a clash's events have been in a dead end, and then how late in the day it is.
pub type Urgency = (Int, Int)

// `choice` numbers the decision that added the tie, and is none if the menu itself requires it.
type Link { tie: Tie, choice: Size? }

type Event {
  time: Int,
  floor: Int?,             // The time can't go below this.
  needs: Span,             // When the cook has to be there, counting from `time`.
  cause: Size? = none,     // Its latest move.
  pulls: List<Size> = [],  // The links in which it's the later event.
  dead_ends: Int = 0,      // Undoing leaves this alone.
}

type Move {
  event: Size,
  link: Size?,   // What pulled it, or none if it moved out of an absence.
  after: Size?,  // The move that led to this one.
  old_time: Int,
  old_cause: Size?,
}

// A state that the network can go back to.
pub type Mark { links: Size, moves: Size }

// A tie can't hold together with the others. These choices are enough to make it so.
pub data Contradiction { choices: List<Size> }

pub type Network {
  pub readonly away: Away,
  events: List<Event> = [],
  links: List<Link> = [],
  moves: List<Move> = [],
  pub readonly links_followed: Int = 0,  // A measure of the work done so far.
}

pub fn Network.new(away: Away) -> Network { Network { away } }

// An event is only kept out of absences once a tie has moved it.
pub fn Network.add_event(
  edit self,
  latest: Int,
  floor: Int?,
  needs: Span = Span { start: 0, end: 0 },
) -> Size {
  require floor is not some(lowest) or lowest <= latest

  @events.push(Event { time: latest, floor, needs })
  @events.size - 1
}

pub fn Network.time(self, event: Size) -> Int { @events[event].time }

pub fn Network.urgency(self, a: Size, b: Size, time: Int) -> Urgency {
  (@events[a].dead_ends + @events[b].dead_ends, time)
}

pub fn Network.note_dead_end(edit self, tie: Tie) {
  @events[tie.earlier].dead_ends += 1
  @events[tie.later].dead_ends += 1
}

pub fn Network.mark(self) -> Mark { Mark { links: @links.size, moves: @moves.size } }

pub fn Network.undo(edit self, mark: Mark) {
  while @moves.size > mark.moves and @moves.pop() is some(move) {
    @events[move.event].time = move.old_time
    @events[move.event].cause = move.old_cause
  }

  while @links.size > mark.links and @links.pop() is some(link) {
    _ = @events[link.tie.later].pulls.pop()
  }
}

// Adds a tie, and moves events earlier until every tie holds and the cook is there for every event.
// If it fails with a Contradiction, the network has to be undone to an earlier mark before it's
// used again.
pub fn Network.add_tie(edit self, tie: Tie, choice: Size? = none) {
  added = @links.size
  @links.push(Link { tie, choice })
  @events[tie.later].pulls.push(added)

  first_move = @moves.size
  var pending = Deque<Size>()
  pending.push_back(added)
  @follow(pending, added)
  if not @away.is_never() { @avoid_absences(first_move, tie.later) }
}

// Follows these links, and any others that that pulls on. `added` is a new link, if there is one.
fn Network.follow(edit self, take links: Deque<Size>, added: Size?) {
  var pending = links, too_early: Size? = none
  while pending.pop_front() is some(link) {
    @links_followed += 1
    Tie { earlier, later, gap } = @links[link].tie
    time = @events[later].time - gap
    if time >= @events[earlier].time { continue }

    // The move has come around to where it began, and would go around forever.
    if added is some(first) and earlier == @links[first].tie.later {
      fail @blame_circle(link, first)
    }

    @move(earlier, time, link, after: @events[later].cause)
    if @is_too_early(earlier) { too_early = earlier }
    for next in @events[earlier].pulls { pending.push_back(next) }
  }

  // This waits until everything has settled, so that a circle is found first if there is one.
  if too_early is some(event) { fail @blame(event) }
}

// Takes each event that has moved out of any absence that it has landed in, which may drag others
// into one. `origin` is the event that the new tie pulls from.
fn Network.avoid_absences(edit self, first_move: Size, origin: Size) {
  // Waits may be such that some step always falls at night, and then this would go on forever, and
  // take the origin with it. If the ties can hold at all, they can with the origin less than a day
  // earlier, but for the `out` lines, and moving everything back whole days gets clear of those.
  hopeless = @time(origin) - (away.irregular_days + 1) * clock.minutes_per_day

  var checked = first_move
  while @moves.get(checked)?.event is some(event) {
    checked += 1
    @links_followed += 1
    time = @time(event)
    needs = @events[event].needs
    shift = @away.shift_needed(Span { start: time + needs.start, end: time + needs.end })
      else fail @blame(event)
    if shift == 0 { continue }

    @move(event, time - shift, link: none, after: @events[event].cause)
    if @is_too_early(event) { fail @blame(event) }
    var pending = Deque<Size>()
    for link in @events[event].pulls { pending.push_back(link) }
    @follow(pending, added: none)
    if @time(origin) <= hopeless { fail @blame(origin, since: first_move) }
  }
}

fn Network.move(edit self, event: Size, time: Int, link: Size?, after: Size?) {
  edit moved = @events[event]
  @moves.push(Move { event, link, after, old_time: moved.time, old_cause: moved.cause })
  moved.time = time
  moved.cause = @moves.size - 1
}

fn Network.is_too_early(self, event: Size) -> Bool {
  @events[event].floor is some(floor) and @events[event].time < floor
}

// Follows the chain of moves that put an event where it is, back as far as `since`.
fn Network.blame(self, event: Size, since: Size = 0) -> Contradiction {
  var choices = List<Size>(), cause = @events[event].cause
  while cause is some(move) and move >= since {
    if @moves[move].link is some(link) and @links[link].choice is some(choice) {
      choices.push(choice)
    }

    cause = @moves[move].after
  }

  Contradiction { choices }
}

// Follows a circle of links back from its last to its first.
fn Network.blame_circle(self, last: Size, first: Size) -> Contradiction {
  var choices = List<Size>(), link = last
  loop {
    if @links[link].choice is some(choice) { choices.push(choice) }
    if link == first { return Contradiction { choices } }
    link = @events[@links[link].tie.later].cause.map(move => @moves[move])?.link
      else panic("a link has moved every event in the circle")
  }
}
