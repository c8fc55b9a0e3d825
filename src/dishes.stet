// Moves the dishes and the bowls around the kitchen.
import markup
import unicode
import unicode/wrapping
import ./film { Film, Point }
import ./food
import ./layout { Bay, Layout, counter_spot_width, sink_x, worktop }
import ./scene { Scene, Station }

const hop = 46

// How long a dish is drawn steaming after it comes off the heat.
const minutes_hot = 20

table scale_at(station: Station) -> F64 {
  :counter => 1.1
  :hob     => 0.95
  :oven    => 0.92
  :table   => 0.82
}

pub fn dish(scene: Scene, film: Film, layout: Layout, index: Size) -> Html {
  look = food.look_of(scene.plan.menu.dishes[index])
  browned = film.fade(look.top(is_cooked: true), time => scene.doneness(index, time))
  top: Html = "{look.top(is_cooked: false)}{browned}"
  shaped: Html = "{film.grow(top, time => scene.size(index, time))}{look.vessel()}"

  // The bowl hides the lower half, so the dough shrinks less here, to stay in sight.
  mixed = film.grow(look.in_bowl(), time => 0.25 + 0.75 * scene.size(index, time))
  forms: Html = """
    {film.show(look.ingredients(), time => form(scene, index, time) == :ingredients)}
    {film.show(mixed, time => form(scene, index, time) == :mixed)}
    {film.show(food.pastry(), time => form(scene, index, time) == :pastry)}
    {film.show(shaped, time => form(scene, index, time) == :shaped)}
    {film.show(food.steam(), time => is_hot(scene, index, time))}
    """
  sized = film.resize(forms, time => scale_at(scene.station(index, time)))
  named: Html = "<g id='dish-{index}'>{sized}</g>"
  film.place(named, hop, time => layout.spot(index, scene.station(index, time)))
}

type Form = ingredients | mixed | pastry | shaped

// A dish is still its ingredients during a first step such as chopping, and a pie is a lump of
// pastry until the last hands-on step before it's baked.
fn form(scene: Scene, dish: Size, time: Int) -> Form {
  if scene.bowl_of(dish, time) is not none { return :mixed }
  latest = scene.latest_step(dish, time) else return :ingredients
  steps = scene.plan.menu.steps_of(dish)
  is_first = scene.current_step(dish, time) == steps.first()
  is_in_hand = scene.cook_state(time) == :working(dish) and scene.station(dish, time) == :counter
  if is_first and is_in_hand { return :ingredients }

  bake = steps.first_where(step => scene.plan.menu.steps[step].oven is not none) else return :shaped
  is_unshaped = steps.any(step => latest < step < bake and scene.plan.menu.steps[step].hands)
  if is_unshaped and food.look_of(scene.plan.menu.dishes[dish]) == :pie { :pastry } else { :shaped }
}

fn is_hot(scene: Scene, dish: Size, time: Int) -> Bool {
  if scene.station(dish, time) == :oven { return false }  // The steam wouldn't fit.
  scene.plan.menu.steps_of(dish).any(i => {
    span = scene.plan.span(i)
    scene.plan.menu.steps[i].is_on_heat() and span.start <= time < span.end + minutes_hot
  })
}

// Only the bowls that get used are drawn.
pub fn bowls(scene: Scene, film: Film, layout: Layout) -> List<Html> {
  count = scene.plan.day.slots.filter_map(slot => slot.bowl).max() else 0
  List.filled_by(count, index => bowl(scene, film, layout, index + 1, count))
}

fn bowl(scene: Scene, film: Film, layout: Layout, number: Int, count: Int) -> Html {
  drawn: Html = """
    {food.bowl(if scene.plan.menu.kitchen.bowls == 1 { "" } else { "{number}" })}
    {film.show(food.smears(), time => scene.bowl_state(number, time) == :dirty)}
    {film.show(food.suds(), time => scene.bowl_state(number, time) == :being_washed)}
    """
  sized = film.resize(drawn, time => match scene.bowl_state(number, time) {
    :clean => min(0.85, 1.6 / F64(count))
    :dirty => 0.85
    :being_washed => 1.0
    :holding(dish) => scale_at(scene.station(dish, time))
  })

  named: Html = "<g id='bowl-{number}'>{sized}</g>"
  film.place(named, hop, time => match scene.bowl_state(number, time) {
    :clean => Point { x: Bay { left: sink_x - 100, width: 200 }.spot(number - 1, count), y: 83 }
    :dirty => Point {
      x: Bay { left: sink_x - 60, width: 120 }.spot(number - 1, count),
      y: worktop + 6,
    }
    :being_washed => Point { x: sink_x + 16, y: worktop + 2 }
    :holding(dish) => layout.spot(dish, scene.station(dish, time))
  })
}

// A card on the cupboard below a dish's spot, which says how it's getting on.
pub fn card(scene: Scene, film: Film, layout: Layout, dish: Size) -> Html {
  statuses = Set.of(film.beats.map(beat => status(scene, dish, beat.time)))
  shown = statuses.map(
    text => film.show(lines(text, top: 78, most: 3), time => status(scene, dish, time) == text)
  )
  width = counter_spot_width - 14
  """
    <g id='card-{dish}' transform='translate({layout.spot(dish, :counter).x} 340)' text-anchor='middle' font-size='16'>
      <rect x='{-width / 2}' width='{width}' height='132' rx='6' fill='#fffaf0'/>
      <path d='M{-width / 2 + 10} 52h{width - 20}' stroke='{color(dish)}' stroke-width='4'/>
      <g font-weight='bold'>{lines(scene.plan.menu.dishes[dish], top: 22, most: 2)}</g>
      {shown}
    </g>
    """
}

const colors: List<Text> = ["#e0a04a", "#8fb86a", "#de8577", "#86a8d6", "#b99ad1", "#6fbfb4"]

pub fn color(dish: Size) -> Str { colors[dish % colors.size] }

fn status(scene: Scene, dish: Size, time: Int) -> Text {
  if time >= scene.plan.menu.dinner { return "on the table" }
  if scene.current_step(dish, time) is some(step) { return scene.plan.menu.steps[step].title }
  last = scene.latest_step(dish, time) else return "not begun"
  if scene.plan.menu.next_step(last) is none { "ready" } else { "waiting" }
}

const card_columns = 17

// Wraps text to fit on a card. What doesn't fit is cut off, and is still in the captions.
fn lines(text: Str, top: Int, most: Int) -> Html {
  wrapped = wrapping.at_spaces(text, F64(card_columns), part => F64(unicode.display_width(part)))
  count = min(wrapped.size, most)
  Html.join(List.filled_by(count, i => {
    line = if i == count - 1 { wrapped[i..].join(" ") } else { wrapped[i] }
    "<text y='{top + 19 * i + 9 * (most - count)}'>{unicode.truncate(line, card_columns)}</text>"
  }))
}
