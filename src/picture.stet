// Puts the animated SVG together. Its main parts have ids, by which the tests find them.
import markup
import ./captions { Captions }
import ./cook
import ./dishes
import ./film { Film }
import ./layout { Layout, room_height }
import ./plan { Plan }
import ./room
import ./scene { Scene }
import ./timeline { Timeline }
import ./wording

const controls: Html = embed "controls.html"

pub const placeholder: Str = """
  <svg xmlns='http://www.w3.org/2000/svg' viewBox='0 0 600 60'>
  <text x='20' y='36'>Saving was cut short, so please run rehearse again.</text>
  </svg>

  """

pub fn svg(plan: Plan) -> Text {
  layout = Layout.new(plan.menu)
  scene = Scene.new(plan)
  times = scene.turning_points()
  captions = Captions.new(scene, opening: times[0], picture_width: layout.width())
  film = Film.new(times.map(time => (time, captions.new_rows_at(time))), scene.absences)
  dish_count = plan.menu.dishes.size
  timeline = Timeline.new(times[1..], dish_count, picture_width: layout.width())
  height = captions.height() + room_height + timeline.height()

  picture: Html = """
    <svg xmlns='http://www.w3.org/2000/svg' viewBox='0 0 {layout.width()} {height}' font-family='Helvetica, Arial, sans-serif' fill='#43342a'>
    <title>Baking day: {wording.listed(plan.menu.dishes)}</title>
    <rect width='{layout.width()}' height='{height}' fill='#fffaf0'/>
    <g id='captions'>{captions.draw(film)}</g>
    <g transform='translate(0 {captions.height()})'>
    {room.wall(film, layout)}
    {cook.cook(scene, film, layout)}
    {room.furniture(scene, film, layout)}
    {List.filled_by(dish_count, dish => dishes.card(scene, film, layout, dish))}
    {List.filled_by(dish_count, dish => dishes.dish(scene, film, layout, dish))}
    {dishes.bowls(scene, film, layout)}
    {room.sink_front()}
    </g>
    <g id='chart' transform='translate(0 {captions.height() + room_height})'>
    {timeline.draw(scene, film)}
    {timeline.footer(scene)}
    </g>
    {controls}
    </svg>

    """
  picture.xml()
}
