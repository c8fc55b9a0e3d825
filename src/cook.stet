// Draws the cook, who stands behind the furniture and goes wherever his hands are needed.
import markup
import ./film { Film, Point }
import ./layout { Layout, sink_x, tea_x, worktop }
import ./scene { Scene }

pub fn cook(scene: Scene, film: Film, layout: Layout) -> Html {
  var figure: Html = """
    <g id='cook'>{body()}</g>
    {film.show(busy_arms(), time => scene.cook_state(time) is :working(_) | :washing)}
    {film.show(tea_arms(), time => scene.cook_state(time) == :resting)}
    {film.show(open_arms(), time => scene.cook_state(time) == :dining)}
    """

  // This asks the menu and not the scene, so that the same menu keeps the same picture, byte for
  // byte. If no absence falls in the day, it only adds a group that's always shown.
  if not scene.plan.menu.absences.is_empty() {
    figure = film.show(figure, time => scene.cook_state(time) != :away)
  }

  film.place(figure, hop: 6, time => Point { x: position(scene, layout, time), y: worktop })
}

fn position(scene: Scene, layout: Layout, time: Int) -> Int {
  match scene.cook_state(time) {
    :resting | :away => tea_x - 16
    :working(dish) => layout.spot(dish, scene.station(dish, time)).x
    :washing => sink_x + 16
    :dining => layout.table.middle()
  }
}

// The origin is level with the worktop.
fn body() -> Html {
  """
    <path d='M-17 40v136M17 40v136' stroke='#5d5a66' stroke-width='28'/>
    <path d='M-38 180h28M10 180h28' stroke='#43342a' stroke-width='14' stroke-linecap='round'/>
    <path d='M-40 50v-140q0-26 26-28h28q26 2 26 28v140z' fill='#6d8fb8'/>
    <path d='M-22-96h44v40q4 14 14 16v110h-72v-110q10-2 14-16z' fill='#ead7ae' stroke='#c4aa74' stroke-width='2'/>
    <path d='M-19-96l7-22M19-96l-7-22' stroke='#ead7ae' stroke-width='5'/>
    <g fill='#f0c6a2'><circle cy='-146' r='31'/><circle cx='-31' cy='-144' r='7'/><circle cx='31' cy='-144' r='7'/></g>
    <path d='M-30-152q-3-13 7-19M30-152q3-13-7-19' fill='none' stroke='#d8d8d8' stroke-width='10' stroke-linecap='round'/>
    <g fill='none' stroke='#43342a' stroke-width='2' stroke-linecap='round'>
      <circle cx='-12' cy='-150' r='9'/><circle cx='12' cy='-150' r='9'/>
      <path d='M-3-150h6M-7-126q7 5 14 0'/><path d='M-12-149h0M12-149h0' stroke-width='5'/>
    </g>
    <path d='M-14-131q6-10 14-5q8-5 14 5q-8 2-14-1q-6 3-14 1' fill='#d8d8d8'/>
    """
}

fn busy_arms() -> Html {
  """
    <g transform='translate(-36 -102)'>{busy_arm(-1)}</g>
    <g transform='translate(36 -102)'>{busy_arm(1)}</g>
    """
}

// `side` is -1 for the left of the picture, and 1 for the right.
fn busy_arm(side: Int) -> Html {
  stirring: Html = "<animateTransform attributeName='transform' type='rotate' values='-11;11;-11' dur='.6s' repeatCount='indefinite'/>"
  """
    <g>
      {stirring}
      <path d='M0 0l{26 * side} 26' stroke='#5b7ca5' stroke-width='19' stroke-linecap='round'/>
      <path d='M{26 * side} 26l{-26 * side} 16' stroke='#f0c6a2' stroke-width='15' stroke-linecap='round'/>
    </g>
    """
}

fn tea_arms() -> Html {
  """
    <path d='M-36-102l-14 42l34 8M36-102l16 38l-26-12' fill='none' stroke='#5b7ca5' stroke-width='18' stroke-linecap='round' stroke-linejoin='round'/>
    <circle cx='-12' cy='-51' r='9' fill='#f0c6a2'/><circle cx='22' cy='-79' r='9' fill='#f0c6a2'/>
    <path d='M-10-92h28v12q0 13-14 13t-14-13z' fill='#d9695f'/>
    <path d='M-1-97q-4-4 0-8M9-97q-4-4 0-8' fill='none' stroke='#fff' stroke-width='3' stroke-linecap='round'/>
    """
}

fn open_arms() -> Html {
  """
    <path d='M-36-102l-32 22l-24-28M36-102l32 22l24-28' fill='none' stroke='#5b7ca5' stroke-width='18' stroke-linecap='round' stroke-linejoin='round'/>
    <circle cx='-97' cy='-114' r='10' fill='#f0c6a2'/><circle cx='97' cy='-114' r='10' fill='#f0c6a2'/>
    """
}
