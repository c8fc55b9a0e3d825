// Draws the kitchen itself: the wall behind the cook, and the furniture in front.
import markup
import ./film { Film }
import ./layout { Bay, Layout, room_height, sink_x, tea_x, worktop }
import ./scene { Scene }

pub fn wall(film: Film, layout: Layout) -> Html {
  width = layout.width()
  """
    <rect width='{width}' height='{room_height}' fill='#f7e9cf'/>
    <pattern id='tiles' width='36' height='26' patternUnits='userSpaceOnUse'>
      <rect width='36' height='26' fill='#fdfaf2' stroke='#d5e1de' stroke-width='2'/>
    </pattern>
    <rect y='208' width='{layout.cooker.right()}' height='104' fill='url(#tiles)'/>
    <rect y='490' width='{width}' height='{room_height - 490}' fill='#c79a6b'/>
    <path d='M0 490h{width}M0 514h{width}' stroke='#ad8054' stroke-width='2'/>
    <path d='M30 88h200' stroke='#a9763f' stroke-width='9' stroke-linecap='round'/>
    <path d='M52 92v18l16-18M208 92v18l-16-18' fill='#8d5f30'/>
    <g transform='translate({layout.counter.middle()} 24)'>{window(film)}</g>
    <g transform='translate({layout.cooker.middle()} 72)'>{wall_clock(film)}</g>
    <g transform='translate({layout.table.middle()} 74)'>
      <path d='M-22-44 0-64 22-44' fill='none' stroke='#8d5f30' stroke-width='2'/>
      <rect x='-38' y='-44' width='76' height='84' rx='4' fill='#fffaf0' stroke='#a9763f' stroke-width='8'/>
      <path d='M0 20C-36-4-15-30 0-11C15-30 36-4 0 20' fill='#d9695f'/>
    </g>
    """
}

fn window(film: Film) -> Html {
  night = film.fade(
    """
      <rect x='-130' width='260' height='130' fill='#27345e'/>
      <path d='M76 18a20 20 0 1 0 18 30a17 17 0 0 1-18-30' fill='#fdf3c4'/>
      <path d='M-80 24h0M-40 46h0M24 20h0M-62 64h0M36 56h0' stroke='#fff' stroke-width='4' stroke-linecap='round'/>
      """,
    time => darkness(time, dawn: 6 * 60, dusk: 19 * 60),
  )
  sunset = film.fade(
    """
      <linearGradient id='sunset' x2='0' y2='1'><stop stop-color='#c58fd6'/><stop offset='.75' stop-color='#ffa640'/></linearGradient>
      <rect x='-130' width='260' height='130' fill='url(#sunset)'/>
      """,
    time => darkness(time, dawn: 8 * 60, dusk: 16 * 60 + 30),
  )
  """
    <rect x='-130' width='260' height='130' fill='#aadcf2'/>
    {sunset}
    <path d='M-84 48a13 13 0 0 1 12-17a17 17 0 0 1 32 2a9 9 0 0 1 2 15z' fill='#fff'/>
    {night}
    <path d='M-130 130v-30q70-36 140-4q60-26 120-8v42z' fill='#86b573'/>
    <path d='M-130 0h260v130h-260zM0 0v130' fill='none' stroke='#fffaf0' stroke-width='8'/>
    <path d='M-146-8h58q-4 60-40 92l8 56h-26zM146-8h-58q4 60 40 92l-8 56h26z' fill='#d9695f'/>
    <path d='M-154-9h308' stroke='#8d5f30' stroke-width='6' stroke-linecap='round'/>
    """
}

// Goes from 1 to 0 over the two hours before dawn, and back over the two after dusk.
fn darkness(time: Int, dawn: Int, dusk: Int) -> F64 {
  minute = time.floor_mod(24 * 60)
  (F64(max(dawn - minute, minute - dusk)) / 120.0).clamp(0.0, 1.0)
}

fn wall_clock(film: Film) -> Html {
  marks: List<Html> =
    List.filled_by(12, hour => "<path d='M0-40v-6' transform='rotate({hour * 30})'/>")
  """
    <circle r='54' fill='#fffdf7' stroke='#4f7f7a' stroke-width='7'/>
    <g stroke='#43342a' stroke-width='2' stroke-linecap='round'>
      {marks}
      {film.turn("<path id='hour-hand' d='M0 0v-25' stroke-width='6'/>", time => F64(time) / 2.0)}
      {film.turn("<path id='minute-hand' d='M0 0v-39' stroke-width='3.5'/>", time => F64(time) * 6.0)}
    </g>
    <circle r='5' fill='#d9695f'/>
    """
}

pub fn furniture(scene: Scene, film: Film, layout: Layout) -> Html {
  """
    <rect x='16' y='{worktop}' width='{layout.counter.right() - 16}' height='188' fill='#7fa8a0'/>
    <rect id='counter' x='10' y='{worktop}' width='{layout.counter.right() - 10}' height='16' rx='4' fill='#b98550'/>
    <rect x='16' y='484' width='{layout.counter.right() - 16}' height='14' fill='#587d77'/>
    <g fill='#90b7af' stroke='#6c958d' stroke-width='2'>
      <rect x='34' y='394' width='92' height='78' rx='5'/><rect x='134' y='394' width='92' height='78' rx='5'/>
      <rect x='246' y='340' width='104' height='132' rx='5'/>
    </g>
    <path d='M114 420h0M146 420h0M262 400h0' stroke='#f3e3c3' stroke-width='10' stroke-linecap='round'/>
    <g transform='translate({tea_x + 22} {worktop})' fill='#5a7fb5' stroke='#5a7fb5' stroke-linecap='round'>
      <ellipse cy='-15' rx='19' ry='15'/><circle cy='-33' r='3'/>
      <path d='M-16-12q-10-2-13-15M17-23q17 2 0 16' fill='none' stroke-width='5'/>
    </g>
    <path d='M{sink_x - 88} {worktop}v-72q0-20 20-20t20 22' fill='none' stroke='#98a4ab' stroke-width='9' stroke-linecap='round'/>
    {cooker(scene, film, layout)}
    {table(layout.table)}
    """
}

// This goes over the bowls, so that they sit down in the sink.
pub fn sink_front() -> Html {
  """
    <rect id='sink' x='{sink_x - 98}' y='{worktop - 2}' width='196' height='72' rx='10' fill='#fdfdfb' stroke='#c9d2d4' stroke-width='3'/>
    <text x='{sink_x}' y='{worktop + 42}' text-anchor='middle' font-size='17' fill='#75858a'>sink</text>
    """
}

fn cooker(scene: Scene, film: Film, layout: Layout) -> Html {
  Bay { left, width } = layout.cooker
  glow = film.fade(
    "<rect x='{left + 14}' y='368' width='{width - 28}' height='100' rx='10' fill='#f0822e'/>",
    time => if scene.oven_state(time) is :ready(_) or scene.oven_state(time - 1) is :ready(_) {
      0.85
    } else {
      0.0
    },
  )
  """
    <rect x='{left}' y='{worktop}' width='{width}' height='188' rx='6' fill='#f4eee0' stroke='#b9ae98' stroke-width='3'/>
    <rect id='hob' x='{left}' y='{worktop - 2}' width='{width}' height='10' rx='3' fill='#4a4542'/>
    <rect id='oven' x='{left + 14}' y='368' width='{width - 28}' height='100' rx='10' fill='#3a3230'/>
    {film.show(glow, time => scene.oven_state(time) != :off)}
    <path d='M{left + 20} 458h{width - 40}M{left + 30} 482h{width - 60}' stroke='#8f8a84' stroke-width='5' stroke-linecap='round'/>
    <path d='M{left + 26} 339h0M{left + width - 26} 339h0' stroke='#4a4542' stroke-width='20' stroke-linecap='round'/>
    <g id='dial' transform='translate({layout.cooker.middle()} 346)' text-anchor='middle' font-size='18' font-weight='bold'>
      <rect x='-84' y='-23' width='168' height='33' rx='6' fill='#2b2624'/>
      {oven_display(scene, film)}
    </g>
    {layout.hob_dishes().map(dish => burner(scene, film, layout, dish))}
    """
}

fn oven_display(scene: Scene, film: Film) -> List<Html> {
  states = Set.of(film.beats.map(beat => scene.oven_state(beat.time)))
  states.map(state => {
    label: Html = match state {
      :off => "<text fill='#a9a29a'>oven off</text>"
      :heating(degrees) => "<text fill='#ffd873'>going to {degrees}°</text>"
      :ready(degrees) => "<text fill='#ff9d5c'>{degrees}°</text>"
    }

    film.show(label, time => scene.oven_state(time) == state)
  })
}

fn burner(scene: Scene, film: Film, layout: Layout, dish: Size) -> Html {
  flames = film.show(
    "<path d='M-30 0q-3-9 5-15q8 8 5 15q0-9 7-15q8 8 5 15q1-9 8-15q7 6 8 15q-3-7 5-15q7 6 7 15q-3-7 5-15q8 6 5 15z' fill='#4aa3f0'/>",
    time => scene.station(dish, time) == :hob,
  )
  """
    <g transform='translate({layout.spot(dish, :hob).x} {worktop - 1})'>
      {flames}<path d='M-40 0v-10h12M40 0v-10h-12' fill='none' stroke='#4a4542' stroke-width='4'/>
    </g>
    """
}

fn table(bay: Bay) -> Html {
  """
    <pattern id='gingham' width='28' height='28' patternUnits='userSpaceOnUse'>
      <rect width='28' height='28' fill='#fffaf0'/>
      <path d='M7 0v28' stroke='#d9695f' stroke-width='14' opacity='.45'/>
      <path d='M0 7h28' stroke='#d9695f' stroke-width='14' opacity='.45'/>
    </pattern>
    <path d='M{bay.left + 24} 400v112M{bay.right() - 24} 400v112' stroke='#8d5f30' stroke-width='16'/>
    <path id='table' d='M{bay.left} 352h{bay.width}l10 70h{-bay.width - 20}z' fill='url(#gingham)' stroke='#d9a69c' stroke-width='2' stroke-linejoin='round'/>
    """
}
