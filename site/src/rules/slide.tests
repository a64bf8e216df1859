import ./droplets { Droplets }
import ./mixture { Trouble }

pub fn settled(contents: Mixture, split: Trouble? = none) -> Slide {
  var slide = Slide()
  for _ in 0..60 { slide.show(Patch { mixture: contents, split }, 0.0, 0.016) }
  slide
}

test "a droplet's parts appear where it was" {
  var slide = settled(Mixture { droplets: Droplets { large: 1 } })
  parent = slide.bodies[0]
  slide.show(Patch { mixture: Mixture { droplets: Droplets { medium: 3 } } }, 0.0, 0.016)
  expect slide.bodies.count(body => (body.at - parent.at).length() < parent.radius + 0.02) == 3
}

test "in a crowded patch, every piece is in view and no droplet hides behind another" {
  slide =
    settled(Mixture { droplets: Droplets { large: 3, small: 30, fine: 500 }, pool: 200, yolk: 99 })
  for i, body in slide.bodies {
    expect body.at.length() + body.radius < 1.001
    for other in slide.bodies[..i] {
      expect (body.at - other.at).length() > max(body.radius, other.radius)
    }
  }
}

test "a droplet's area is in proportion to its butter" {
  slide = settled(Mixture { droplets: Droplets { medium: 1, fine: 1 } })
  expect slide.bodies[0].radius.is_near(0.15, 0.001) and slide.bodies[1].radius.is_near(0.05, 0.001)
}
