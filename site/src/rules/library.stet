// Ready-made icons to start from. Each corner is written as its x, its y and its edge's bend.
import ./icon { Icon, Swatch }
import ./outline { Corner, Outline, Tone, quarter_bend }

const round = quarter_bend

pub type Starter = bowl | scooter | house | bag | receipt | marker | bell | tick | heart | star

pub fn Starter.icon(self) -> Icon {
  match self {
    :bowl => named("Bowl", :tangerine, bowl())
    :scooter => named("Scooter", :violet, scooter())
    :house => named("House", :mint, house())
    :bag => named("Bag", :honey, bag())
    :receipt => named("Receipt", :sky, receipt())
    :marker => named("Marker", :raspberry, marker())
    :bell => named("Bell", :honey, bell())
    :tick => named("Tick", :mint, tick())
    :heart => named("Heart", :raspberry, heart())
    :star => named("Star", :honey, star())
  }
}

fn named(name: Str, swatch: Swatch, outlines: List<Outline>) -> Icon {
  Icon { name, color: swatch.color, outlines }
}

fn shape(tone: Tone, corners: [(Int, Int, Int)]) -> Outline {
  Outline { corners: corners.map(((x, y, bend)) => Corner { x, y, bend }), tone }
}

fn circle(tone: Tone, x: Int, y: Int, radius: Int) -> Outline {
  (left, top, right, bottom) = (x - radius, y - radius, x + radius, y + radius)
  shape(tone, [(x, top, round), (right, y, round), (x, bottom, round), (left, y, round)])
}

// A level stripe with round ends.
fn stripe(tone: Tone, left: Int, right: Int, top: Int) -> Outline {
  shape(tone, [(left, top, 0), (right, top, 1000), (right, top + 40, 0), (left, top + 40, 1000)])
}

fn steam(x: Int) -> Outline {
  shape(:solid, [(x + 20, 80, -200), (x + 30, 180, 400), (x - 20, 280, -200), (x - 30, 180, 400)])
}

fn bowl() -> List<Outline> {
  [
    shape(:soft, [(180, 520, 500), (340, 400, 500), (620, 400, 500), (780, 520, 0)]),
    shape(:solid, [
      (100, 500, 0), (860, 500, 280), (620, 820, 0), (620, 880, 0), (340, 880, 0), (340, 820, 280),
    ]),
    steam(380),
    steam(580),
    stripe(:white, 360, 600, 600),
  ]
}

fn scooter() -> List<Outline> {
  [
    shape(:soft, [
      (140, 180, 0),
      (360, 180, round),
      (400, 220, 0),
      (400, 420, 0),
      (100, 420, 0),
      (100, 220, round),
    ]),
    shape(:solid, [
      (60, 620, round),
      (240, 440, 0),
      (440, 440, 0),
      (440, 560, -round),
      (480, 600, 0),
      (540, 600, -300),
      (640, 460, 0),
      (600, 240, 0),
      (520, 240, 1000),
      (520, 160, 0),
      (680, 160, 0),
      (760, 460, 300),
      (900, 620, 0),
      (660, 620, 0),
      (600, 700, 0),
      (400, 700, 0),
      (340, 620, 0),
    ]),
    circle(:solid, 220, 740, 100),
    circle(:solid, 780, 740, 100),
    circle(:white, 220, 740, 40),
    circle(:white, 780, 740, 40),
  ]
}

fn house() -> List<Outline> {
  [
    shape(:soft, [(220, 160, 0), (340, 160, 0), (340, 400, 0), (220, 400, 0)]),
    shape(:solid, [
      (480, 100, 0), (900, 500, 0), (780, 500, 0), (780, 860, 0), (580, 860, 0), (580, 680, -1000),
      (380, 680, 0), (380, 860, 0), (180, 860, 0), (180, 500, 0), (60, 500, 0),
    ]),
    circle(:white, 480, 400, 80),
  ]
}

fn bag() -> List<Outline> {
  [
    shape(:soft, [
      (300, 340, 0), (300, 280, 1000), (660, 280, 0), (660, 340, 0), (600, 340, 0),
      (600, 280, -1000), (360, 280, 0), (360, 340, 0),
    ]),
    shape(:solid, [
      (220, 320, 0),
      (740, 320, 0),
      (800, 800, round),
      (740, 860, 0),
      (220, 860, round),
      (160, 800, 0),
    ]),
    shape(:white, [(340, 540, -500), (620, 540, 1000), (660, 580, 560), (300, 580, 1000)]),
  ]
}

fn receipt() -> List<Outline> {
  [
    shape(:solid, [
      (280, 100, 0), (680, 100, round), (760, 180, 0), (760, 860, 0), (660, 780, 0), (580, 860, 0),
      (480, 780, 0), (380, 860, 0), (300, 780, 0), (200, 860, 0), (200, 180, round),
    ]),
    stripe(:white, 340, 620, 280),
    stripe(:white, 340, 620, 420),
    stripe(:white, 340, 500, 560),
  ]
}

fn marker() -> List<Outline> {
  [
    shape(:soft, [(320, 760, 0), (640, 760, 1000), (640, 880, 0), (320, 880, 1000)]),
    shape(:solid, [(480, 80, 580), (720, 500, 0), (480, 820, 0), (240, 500, 580)]),
    circle(:white, 480, 360, 100),
  ]
}

fn bell() -> List<Outline> {
  [
    circle(:soft, 480, 760, 120),
    shape(:solid, [
      (420, 160, 1000), (540, 160, 340), (720, 400, -160), (840, 740, 0), (120, 740, -160),
      (240, 400, 340),
    ]),
  ]
}

fn tick() -> List<Outline> {
  [
    circle(:soft, 480, 480, 400),
    shape(:solid, [
      (320, 460, 0), (420, 560, 0), (640, 320, 1000), (700, 380, 0), (420, 680, 0),
      (260, 520, 1000),
    ]),
  ]
}

fn heart() -> List<Outline> {
  [shape(:solid, [(480, 260, 900), (800, 520, 0), (480, 840, 0), (160, 520, 900)])]
}

fn star() -> List<Outline> {
  [
    shape(:solid, [
      (480, 80, 0), (600, 340, 0), (880, 380, 0), (680, 580, 0), (720, 860, 0),
      (480, 720, 0), (240, 860, 0), (280, 580, 0), (80, 380, 0), (360, 340, 0),
    ]),
  ]
}
