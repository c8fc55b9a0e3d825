// Plays a saved SVG as a browser would, as far as the film needs: groups that are moved, scaled,
// turned and faded. It calls none of the program's code.

// A value of an animation, and how many milliseconds in it's reached.
type Key { at: F64, value: List<F64> }

type Element {
  tag: Text,  // What's between its angle brackets.
  parent: Size?,
  text: Text,
  end: Size = 0,      // Its descendants are the elements between it and this one.
  effect: Text = "",  // "opacity", the name of a transform, or nothing.
  keys: List<Key> = [],
}

pub type Viewer { elements: List<Element>, ids: Map<Text, Size>, pub readonly length: Int }

// How an element appears, given all the groups that it's in.
pub data Pose { x: F64 = 0.0, y: F64 = 0.0, degrees: F64 = 0.0, opacity: F64 = 1.0 }

pub data Edge { left: F64, top: F64, width: F64 }

pub fn Viewer.new(svg: Str) -> Viewer {
  var viewer = Viewer { elements: [], ids: Map(), length: 0 }, open = List<Size>()
  for piece in svg.split('<').list()[1..] {
    (tag, some(text)) = piece.cut('>') else panic("`{piece}` isn't closed")
    if tag.strip_prefix("/") is some(name) {
      closed = open.pop() else panic("nothing is open at `{tag}`")
      expect viewer.elements[closed].tag.cut(' ').0 == name
      viewer.elements[closed].end = viewer.elements.size
    } else if tag.contains(" keyTimes=") {
      viewer.animate(open[open.size - 1], tag)
    } else {
      index = viewer.add(tag, open.last(), text)
      if not tag.ends_with("/") { open.push(index) }
    }
  }

  expect open.is_empty()
  viewer
}

fn attribute(tag: Str, name: Str) -> Str? { (try tag.cut_text(" {name}='").1).cut('\'').0 }

fn numbers(text: Str) -> List<F64> {
  text.words().map(word => word.to_float() else panic("`{word}` isn't a number"))
}

fn Viewer.add(edit self, tag: Str, parent: Size?, escaped: Str) -> Size {
  index = @elements.size
  text =
    escaped.replace("&lt;", "<").replace("&gt;", ">").replace("&#39;", "'").replace("&amp;", "&")
  var element = Element { tag, parent, text, end: index + 1 }
  if attribute(tag, "transform") is some(transform) and transform.cut('(') is (name, some(rest)) {
    element.effect = name
    element.keys = [Key { at: 0.0, value: numbers(rest.trim_suffix(")")) }]
  } else if attribute(tag, "opacity") is some(opacity) {
    element.effect = "opacity"
    element.keys = [Key { at: 0.0, value: numbers(opacity) }]
  }

  if attribute(tag, "id") is some(id) {
    expect not @ids.has(id)
    @ids[id] = index
  }

  @elements.push(element)
  index
}

// The whole film has one length, and begins as the still picture does.
fn Viewer.animate(edit self, target: Size, tag: Str) {
  length = attribute(tag, "dur")?.trim_suffix("ms").to_int() else panic("`{tag}` has no length")
  expect @length == 0 or @length == length
  @length = length

  values = (attribute(tag, "values") else "").split(';').map(value => numbers(value))
  shares = numbers((attribute(tag, "keyTimes") else "").replace(";", " "))
  edit element = @elements[target]
  expect (attribute(tag, "type") else attribute(tag, "attributeName")) == element.effect
  expect values.size == shares.size and values[0] == element.keys[0].value
  expect shares[0] == 0.0 and shares.last() == 1.0
  for i in 1..shares.size { expect shares[i - 1] <= shares[i] }
  element.keys =
    List.filled_by(values.size, i => Key { at: shares[i] * F64(length), value: values[i] })
}

fn Element.value(self, part: Size, ms: Int) -> F64 {
  passed = @keys.partition_point(key => key.at <= F64(ms))
  from = @keys[passed - 1]
  to = @keys.get(passed) else return from.value[part]
  from.value[part] + (to.value[part] - from.value[part]) * (F64(ms) - from.at) / (to.at - from.at)
}

fn Viewer.index(self, id: Str) -> Size { @ids.get(id) else panic("the picture has no {id}") }

pub fn Viewer.has(self, id: Str) -> Bool { @ids.has(id) }

pub fn Viewer.all_ids(self) -> List<Text> { @ids.keys() }

pub fn Viewer.pose(self, id: Str, ms: Int) -> Pose { @pose_of(@index(id), ms) }

// Only the clock's hands are turned, and they turn about their own origin.
fn Viewer.pose_of(self, index: Size, ms: Int) -> Pose {
  var pose = Pose {}, next: Size? = index
  while next is some(at) {
    element = @elements[at]
    match element.effect {
      "opacity" => pose.opacity *= element.value(0, ms)
      "rotate" => pose.degrees += element.value(0, ms)
      "translate" => {
        pose.x += element.value(0, ms)
        pose.y += element.value(1, ms)
      }
      "scale" => {
        pose.x *= element.value(0, ms)
        pose.y *= element.value(0, ms)
      }
      else => {}
    }

    next = element.parent
  }

  pose
}

// Returns the elements inside this one that can be seen at all.
fn Viewer.seen(self, id: Str, ms: Int) -> List<Size> {
  outer = @index(id)
  var seen = List<Size>(), at = outer + 1
  while at < @elements[outer].end {
    element = @elements[at]
    if element.effect == "opacity" and element.value(0, ms) < 0.01 {
      at = element.end
    } else {
      seen.push(at)
      at += 1
    }
  }

  seen
}

// Returns all the words that can be read in an element, with single spaces between them.
pub fn Viewer.text(self, id: Str, ms: Int) -> Text {
  @seen(id, ms).map(at => @elements[at].text).join(" ").words().list().join(" ")
}

pub fn Viewer.is_in_sight(self, id: Str, ms: Int) -> Bool {
  @seen(id, ms).any(at => @elements[at].tag.starts_with("path") and @pose_of(at, ms).opacity > 0.99)
}

// Returns the product of all the scalings that can be seen inside an element.
pub fn Viewer.scale(self, id: Str, ms: Int) -> F64 {
  var scale = 1.0
  for at in @seen(id, ms) {
    if @elements[at].effect == "scale" { scale *= @elements[at].value(0, ms) }
  }

  scale
}

fn Element.number(self, name: Str) -> F64 { numbers(attribute(@tag, name) else "0")[0] }

// Returns the top edge of something that never moves: a rectangle, or a path that begins with that
// edge.
pub fn Viewer.edge(self, id: Str) -> Edge { @edge_of(@index(id)) }

fn Viewer.edge_of(self, index: Size) -> Edge {
  element = @elements[index]
  drawn = if attribute(element.tag, "d") is some(path) {
    numbers(path[1..].cut('l').0.replace("h", " "))
  } else {
    [element.number("x"), element.number("y"), element.number("width")]
  }

  pose = @pose_of(index, 0)
  Edge { left: pose.x + drawn[0], top: pose.y + drawn[1], width: drawn[2] }
}

pub fn Edge.spans(self, x: F64) -> Bool { @left <= x <= @left + @width }

// Returns the label of each row of a chart, once for each bar that it has at `x`.
pub fn Viewer.rows_with_bars(self, id: Str, x: F64) -> List<Text> {
  seen = @seen(id, 0)
  bars = seen.filter(at => @elements[at].tag.starts_with("rect")).map(at => @edge_of(at))
  var labels = List<Text>()
  for at in seen {
    label = @elements[at]
    if attribute(label.tag, "text-anchor") != "end" { continue }
    baseline = @pose_of(at, 0).y + label.number("y")
    for bar in bars {
      if bar.spans(x) and bar.top < baseline < bar.top + 25.0 { labels.push(label.text) }
    }
  }

  labels
}

test "groups are moved, scaled and faded as time passes" {
  viewer = Viewer.new("""
    <svg><g id='all' transform='translate(10 20)'>
    <animateTransform type='translate' values='10 20;10 20;30 60' keyTimes='0;0.5;1' dur='1000ms'/>
    <g transform='scale(2)'><g id='dot' transform='translate(1 2)'><text>A &amp; B</text></g></g>
    <g opacity='0'><animate attributeName='opacity' values='0;0;1' keyTimes='0;0.6;1' dur='1000ms'/>
    <text>late</text></g>
    </g></svg>
    """)
  expect [0, 500, 750].map(ms => viewer.pose("dot", ms))
    == [Pose { x: 12.0, y: 24.0 }, Pose { x: 12.0, y: 24.0 }, Pose { x: 22.0, y: 44.0 }]
  expect [500, 750].map(ms => viewer.text("all", ms)) == ["A & B", "A & B late"]
}
