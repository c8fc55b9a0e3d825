// Drawings of food and crockery. Each stands on the origin, and is about 120 wide.
import markup
import ./scene

// `mixture` is the color of what's in the mixing bowl.
pub table Look | words: List<Text> | mixture: Str {
  pie          | ["pie", "pies", "tart", "quiche", "crumble"] | "#efd08a"
  soup         | ["soup", "stew", "broth", "chowder", "gravy", "sauce"] | "#a9c47f"
  bread        | ["bread", "loaf", "rolls", "buns", "sourdough", "brioche"] | "#f0dcb0"
  casserole    | []                | "#e3b27c"
}

pub fn look_of(name: Str) -> Look {
  Look.all.first_where(look => scene.mentions(name, look.words)) else :casserole
}

pub fn Look.ingredients(self) -> Html {
  match self {
    :bread => """
      <path d='M-46 0q-6-34 4-56l-4-10h46l-4 10q10 22 4 56z' fill='#efe3c8' stroke='#bfa97c' stroke-width='2'/>
      <text x='-23' y='-22' text-anchor='middle' font-size='15' fill='#8d5f30'>flour</text>
      <path d='M14 0l2-34l-6-8h32l2 42z' fill='#bfe2f2' stroke='#7fb2c9' stroke-width='2'/>
      <path d='M43-33q16 8 1 22' fill='none' stroke='#7fb2c9' stroke-width='4'/>
      """
    :pie => """
      <g fill='#cf4a3c'><circle cx='-30' cy='-16' r='16'/><circle cx='-14' cy='-42' r='15'/></g>
      <circle cx='2' cy='-16' r='16' fill='#9fbe4f'/>
      <path d='M-14-55q2-12 14-10q-2 11-14 10' fill='#5d8f45'/>
      <rect x='23' y='-17' width='32' height='17' rx='3' fill='#f8e08a' stroke='#d9b950' stroke-width='2'/>
      """
    :soup | :casserole => """
      <path d='M-28-44l-12-18M-28-44l-2-22M-28-44l9-17' stroke='#5d8f45' stroke-width='5' stroke-linecap='round'/>
      <path d='M-39-44h20l-4 30h-10z' fill='#ee8a35'/>
      <circle cx='0' cy='-32' r='16' fill='#9fbe4f'/><ellipse cx='28' cy='-29' rx='15' ry='12' fill='#c9a26b'/>
      <path d='M-50-25h100l-8 25h-84z' fill='#b98550'/><path d='M-46-13h92' stroke='#8d5f30' stroke-width='2'/>
      """
  }
}

pub fn Look.in_bowl(self) -> Html {
  "<path d='M-24-8C-78-104 78-104 24-8z' fill='{@mixture}' stroke='#b89a62' stroke-width='2'/>"
}

pub fn pastry() -> Html {
  """
    <path d='M-40-6C-52-56 28-56 16-6z' fill='#efd08a' stroke='#b89a62' stroke-width='2'/>
    <path d='M-54-3h108' stroke='#b98550' stroke-width='7' stroke-linecap='round'/>
    <circle cx='36' cy='-17' r='10' fill='#d9ab72' stroke='#8d5f30' stroke-width='2'/>
    <circle cx='36' cy='-17' r='3' fill='#8d5f30'/>
    """
}

// The part that rises and browns.
pub fn Look.top(self, is_cooked: Bool) -> Html {
  crust = if is_cooked { "#c67c34" } else { "#f0dcb0" }
  lines = if is_cooked { "#8f5220" } else { "#c9ad74" }
  match self {
    :bread => """
      <path d='M-48-7C-66-84 66-84 48-7z' fill='{crust}' stroke='{lines}' stroke-width='2'/>
      <path d='M-30-34l12-16M-7-36l13-19M17-33l11-16' stroke='#f3dfb4' stroke-width='5' stroke-linecap='round'/>
      """
    :pie => """
      <path d='M-52-24Q0-74 52-24z' fill='{if is_cooked { "#9c3b2a" } else { "#d8cf86" }}'/>
      <path d='M-36-26l26-20M-12-26l24-20M14-26l16-13M36-26l-26-20M12-26l-24-20M-14-26l-16-13M-52-24Q0-74 52-24' fill='none' stroke='{crust}' stroke-width='6' stroke-linecap='round'/>
      <path d='M-54-24h109' stroke='{crust}' stroke-width='13' stroke-linecap='round' stroke-dasharray='0 10.8'/>
      """
    :soup => """
      <ellipse cy='-52' rx='43' ry='11' fill='{if is_cooked { "#e6c063" } else { "#cfe3c2" }}' stroke='#8f342b' stroke-width='3'/>
      <path d='M-22-53h0M4-56h0M24-51h0' stroke='#5d8f45' stroke-width='7' stroke-linecap='round'/>
      <path d='M-9-50h0M13-51h0' stroke='#ee8a35' stroke-width='6' stroke-linecap='round'/>
      """
    :casserole => """
      <path d='M-46-28q4-20 22-16q10-14 26-6q18-8 26 6q16 0 18 16z' fill='{crust}' stroke='{lines}' stroke-width='2'/>
      """
  }
}

// What it's in or on, which is drawn over the top.
pub fn Look.vessel(self) -> Html {
  match self {
    :bread => "<rect x='-58' y='-8' width='116' height='8' rx='4' fill='#8d8f94'/>"
    :pie => "<path d='M-55-20h110l-12 20h-86z' fill='#7f9cc4'/><path d='M-30-17l3 14M0-17v14M30-17l-3 14' stroke='#6380a8' stroke-width='3'/>"
    :soup => """
      <path d='M-56-38h112' stroke='#4a4542' stroke-width='7' stroke-linecap='round'/>
      <path d='M-45-52q4 11 45 11t45-11v40q0 12-12 12h-66q-12 0-12-12z' fill='#c2493c'/>
      <path d='M-33-32v18' stroke='#e58b7f' stroke-width='5' stroke-linecap='round'/>
      """
    :casserole => "<path d='M-58-30h116v8h-7l-5 22h-92l-5-22h-7z' fill='#4f7f7a'/>"
  }
}

pub fn bowl(label: Str) -> Html {
  """
    <path d='M-58-44h116q-4 34-34 44h-48q-30-10-34-44z' fill='#e8b84f' stroke='#b98a2c' stroke-width='2'/>
    <path d='M-55-35h110' stroke='#fffaf0' stroke-width='5'/>
    <text y='-9' text-anchor='middle' font-size='22' font-weight='bold' fill='#7a5616'>{label}</text>
    """
}

pub fn smears() -> Html {
  "<path d='M-42-45v16M-30-45v8M14-45v19M38-45v11M-44-45h18M8-45h32' stroke='#8f6b43' stroke-width='8' stroke-linecap='round'/>"
}

pub fn steam() -> Html {
  """
    <g>
      <animateTransform attributeName='transform' type='translate' values='0 0;0 -14' dur='1.6s' repeatCount='indefinite'/>
      <animate attributeName='opacity' values='0;.9;0' dur='1.6s' repeatCount='indefinite'/>
      <path d='M-22-66q-9-8 0-15t0-15M0-72q-9-8 0-15t0-15M22-66q-9-8 0-15t0-15' fill='none' stroke='#a8b4b8' stroke-width='5' stroke-linecap='round'/>
    </g>
    """
}

pub fn suds() -> Html {
  """
    <path d='M-68-50q4 16 22 30' fill='none' stroke='#7cc4ec' stroke-width='7' stroke-dasharray='9 4'>
      <animate attributeName='stroke-dashoffset' values='13;0' dur='.25s' repeatCount='indefinite'/>
    </path>
    <g fill='#f2fbff' stroke='#8fcbe8' stroke-width='2'>
      <animateTransform attributeName='transform' type='translate' values='0 0;2 -6;0 0' dur='.7s' repeatCount='indefinite'/>
      <circle cx='-34' cy='-44' r='12'/><circle cx='-14' cy='-50' r='15'/><circle cx='10' cy='-46' r='11'/>
      <circle cx='32' cy='-48' r='13'/><circle cx='54' cy='-72' r='7'/><circle cx='-40' cy='-78' r='6'/>
    </g>
    """
}
