// The water, the eggs, the lemon and the salt, which show how much of each is left.
import browser
import math { pi, tau }
import ../rules/addition { Addition, Counter }
import ../rules/vector { Vector }
import ./drawing { Pen, fill, fill_along, fill_around, oval, placed, shadow, stroke, trace_line }
import ./outline
import ./scene { prop_reach }

// Where the thing that each addition comes from stands on the counter.
table middle_of(addition: Addition) -> Vector {
  :pinch    => Vector(70.0, 216.0)
  :squeeze  => Vector(74.0, 366.0)
  :spoonful => Vector(884.0, 400.0)
  :yolk     => Vector(850.0, 572.0)
}

const egg_places = [
  Vector(-16.0, -22.0), Vector(30.0, -16.0), Vector(-36.0, 0.0), Vector(12.0, 6.0),
]

const dish_center = Vector { y: 12.0 }
const dish_foot = Vector { y: 20.0 }
const dish_radius = 78.0
const dish_rim = 5.0
const spoon = [Vector(-12.0, 34.0), Vector(42.0, -84.0)]
const spoon_width = 5.0

// Whether a pixel is by an ingredient, or on the dish or the spoon that goes with it.
pub fn is_near(pixel: Vector, addition: Addition) -> Bool {
  offset = pixel - middle_of(addition)
  offset.length() < prop_reach
    or (addition == :yolk and is_on_dish(offset))
    or (addition == :spoonful and outline.is_on(spoon, spoon_width, offset))
}

fn is_on_dish(offset: Vector) -> Bool {
  [dish_center, dish_foot].any(center => scene.is_on_oval(offset - center, dish_radius, dish_rim))
}

pub fn draw(pen: Pen, counter: Counter) {
  draw_water(pen, counter.left(:spoonful))
  draw_eggs(pen, counter.left(:yolk))
  draw_lemon(pen, counter.left(:squeeze))
  draw_salt(pen, counter.left(:pinch))
}

fn draw_eggs(pen: Pen, count: Size) {
  placed(pen, middle_of(:yolk), 0.0, () => {
    shadow(pen, Vector(10.0, 28.0), 96.0)
    oval(pen, dish_foot, dish_radius - 2.0)
    fill(pen, "#1a3a70")
    oval(pen, dish_center, dish_radius)
    fill_along(pen, Vector(-78.0, 0.0), Vector(78.0, 0.0), ["#bfc6c8", "#f7f5ec"])
    stroke(pen, "#27539c", dish_rim)
    for place in egg_places[..count] { placed(pen, place, place.x / 80.0, () => draw_egg(pen)) }
  })
}

fn draw_egg(pen: Pen) {
  shadow(pen, Vector(6.0, 20.0), 28.0)
  pen.begin_path()
  pen.ellipse(0, 4, 23, 34, 0, pi, 0)
  pen.ellipse(0, 4, 23, 23, 0, 0, pi)
  fill_around(pen, Vector(-9.0, -10.0), 44.0, ["#fbe3c4", "#e3b183", "#a56c40"])
}

fn draw_water(pen: Pen, spoonfuls: Size) {
  placed(pen, middle_of(:spoonful), 0.0, () => {
    shadow(pen, Vector(10.0, 46.0), 52.0)
    trace_line(pen, spoon)
    stroke(pen, "#c9d3d8", spoon_width)
    oval(pen, Vector(-10.0, 36.0), 14.0)
    fill(pen, "#c9d3d8")

    if spoonfuls > 0 {
      top = 40.0 - 62.0 * F64(spoonfuls) / F64(Addition.spoonful.spare)
      tumbler(pen, top)
      fill(pen, "#8fd4f070")
      oval(pen, Vector(0.0, top), glass_radius(top))
      fill(pen, "#d4f2ff70")
    }

    tumbler(pen, -40.0)
    fill_along(pen, Vector(-38.0, 0.0), Vector(38.0, 0.0), ["#ffffff50", "#ffffff0c", "#ffffff24"])
    stroke(pen, "#cfe9efb0", 2.0)
    oval(pen, Vector(0.0, -40.0), glass_radius(-40.0))
    stroke(pen, "#e6f7fad0", 2.0)
  })
}

fn glass_radius(y: F64) -> F64 { 33.0 - y / 10.0 }

// The outline of the glass, from its base up to `top`.
fn tumbler(pen: Pen, top: F64) {
  pen.begin_path()
  pen.ellipse(0, top, glass_radius(top), glass_radius(top) * scene.squash, 0, pi, 0)
  pen.ellipse(0, 40, glass_radius(40.0), glass_radius(40.0) * scene.squash, 0, 0, pi)
  pen.close_path()
}

// Half a lemon, cut side up, with a juicy segment for each squeeze that's left.
fn draw_lemon(pen: Pen, squeezes: Size) {
  placed(pen, middle_of(:squeeze) + Vector(0.0, -14.0), 0.0, () => {
    shadow(pen, Vector(10.0, 42.0), 56.0)
    pen.begin_path()
    pen.ellipse(0, 0, 48, 52, 0, 0, pi)
    fill_around(pen, Vector(-22.0, 14.0), 76.0, ["#ffe95c", "#f2c91c", "#a87c08"])
    oval(pen, Vector {}, 46.0)
    fill(pen, "#fffbe2")
    stroke(pen, "#f7d62e", 5.0)

    arc = tau / F64(Addition.squeeze.spare)
    for segment in 0..Addition.squeeze.spare {
      pen.begin_path()
      pen.move_to(0, 0)
      pen.ellipse(0, 0, 39, 39.0 * scene.squash, 0, arc * F64(segment), arc * F64(segment + 1))
      pen.close_path()
      fill(pen, if segment < squeezes { "#f5dc3c" } else { "#b9b08a" })
      stroke(pen, "#fffbe2", 3.0)
    }
  })
}

// A pot, whose heap of salt shrinks with each pinch.
fn draw_salt(pen: Pen, pinches: Size) {
  placed(pen, middle_of(:pinch) + Vector(0.0, -12.0), 0.0, () => {
    shadow(pen, Vector(10.0, 38.0), 52.0)
    pen.begin_path()
    pen.ellipse(0, 0, 40, 40.0 * scene.squash, 0, pi, 0)
    pen.ellipse(0, 30, 35, 35.0 * scene.squash, 0, 0, pi)
    fill_along(pen, Vector(-40.0, 0.0), Vector(40.0, 0.0), ["#a8662f", "#dba368", "#5e3516"])
    oval(pen, Vector {}, 38.0)
    fill(pen, "#40220c")
    stroke(pen, "#e6b882", 4.0)
    if pinches == 0 { return }

    radius = 10.0 + 24.0 * F64(pinches) / F64(Addition.pinch.spare)
    pen.begin_path()
    pen.ellipse(0, 1, radius, radius * scene.squash, 0, 0, pi)
    pen.quadratic_curve_to(0, -1.9 * radius, radius, 1)
    fill_around(pen, Vector(-8.0, -14.0), 50.0, ["#ffffff", "#eef2f4", "#b4c0c6"])
  })
}
