// Where things stand in the picture. From the left, the room has the sink, the cook's tea corner,
// the counter, the cooker and the table. Each dish has its own spot at each, so the room grows to
// fit.
import ./film { Point }
import ./menu { Menu }
import ./scene { Station }

pub const room_height = 540
pub const worktop = 310
pub const sink_x = 130
pub const tea_x = 300
pub const counter_left = 360
pub const counter_spot_width = 170

const cooker_spot_width = 116
const table_spot_width = 100

// A stretch of the room's width.
pub data Bay { left: Int, width: Int }

pub fn Bay.right(self) -> Int { @left + @width }

pub fn Bay.middle(self) -> Int { @left + @width / 2 }

// Returns the middle of one of `count` spots that share the bay.
pub fn Bay.spot(self, index: Int, count: Int) -> Int {
  @left + @width * (2 * index + 1) / (2 * count)
}

pub type Layout {
  pub readonly counter: Bay,
  pub readonly cooker: Bay,
  pub readonly table: Bay,
  dish_count: Int,
  hob_dishes: List<Size>,
  oven_dishes: List<Size>,
}

pub fn Layout.new(menu: Menu) -> Layout {
  hob_dishes = Set.of(menu.steps.filter(step => step.hob).map(step => step.dish)).keys()
  oven_dishes =
    Set.of(menu.steps.filter(step => step.oven is not none).map(step => step.dish)).keys()
  dish_count = menu.dishes.size
  cooker_spots = max(max(hob_dishes.size, oven_dishes.size), 2)

  counter = Bay { left: counter_left, width: counter_spot_width * max(dish_count, 2) }
  cooker = Bay { left: counter.right(), width: 36 + cooker_spot_width * cooker_spots }
  table = Bay { left: cooker.right() + 40, width: 20 + table_spot_width * max(dish_count, 2) }
  Layout { counter, cooker, table, dish_count, hob_dishes, oven_dishes }
}

pub fn Layout.width(self) -> Int { @table.right() + 36 }

// Returns where the middle of a dish's base goes.
pub fn Layout.spot(self, dish: Size, station: Station) -> Point {
  match station {
    :counter => Point { x: @counter.spot(dish, @dish_count), y: worktop }
    :hob => Point { x: @cooker_spot(dish, @hob_dishes), y: worktop - 12 }
    :oven => Point { x: @cooker_spot(dish, @oven_dishes), y: 456 }
    :table => Point { x: @table.spot(dish, @dish_count), y: 352 }
  }
}

fn Layout.cooker_spot(self, dish: Size, users: [Size]) -> Int {
  index = users.find(dish) else panic("a dish only goes where one of its steps does")
  Bay { left: @cooker.left + 18, width: @cooker.width - 36 }.spot(index, users.size)
}

pub fn Layout.hob_dishes(self) -> [Size] { @hob_dishes }
