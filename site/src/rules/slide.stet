// Lays out a patch's pieces under the lens, which is a disc of radius 1.
import math { tau }
import random { Rng }
import ./mixture { Mixture }
import ./patch { Patch }
import ./specimen { Kind, Piece, pieces_in }
import ./vector { Vector }

// `radius` takes a moment to swell to its piece's size, so that newcomers don't flicker.
pub data Body { at: Vector, radius: F64 = 0.0 }

// Each piece is drawn where its body is.
pub type Slide {
  pub readonly pieces: List<Piece> = [],
  pub readonly bodies: List<Body> = [],
  rng: Rng,
}
  claim @pieces.size == @bodies.size

pub fn Slide.new() -> Slide { Slide { rng: random.new(3) } }

pub fn Slide.show(edit self, patch: Patch, agitation: F64, seconds: F64) {
  claim @pieces == pieces_in(patch)
  claim never panics

  pieces = pieces_in(patch)
  var bodies = rehouse(pieces, by_kind(@pieces, @bodies), edit @rng)
  area = F64(area_for(patch.mixture))
  for i, piece in pieces {
    edit body = bodies[i]
    full_size = radius_of(piece, area)
    body.radius = min(body.radius + full_size * seconds * 7.0, full_size)
    body.drift(agitation, seconds, edit @rng)
  }

  jostle(edit bodies)
  @pieces = pieces
  @bodies = bodies
}

// How many units would fill the lens. It draws back as the patch fills, so that everything fits.
fn area_for(contents: Mixture) -> Int {
  max(max(contents.volume(), contents.butter() * 4 / 3), 400)
}

fn radius_of(piece: Piece, area: F64) -> F64 {
  (F64(piece.units) / area).sqrt() * (if piece.kind == :grain { 0.4 } else { 1.0 })
}

fn by_kind(pieces: [Piece], bodies: [Body]) -> Map<Kind, List<Body>> {
  var found = Map<Kind, List<Body>>()
  for i, piece in reverse pieces { found.get_or_insert(piece.kind, []).push(bodies[i]) }
  found
}

// Gives each piece a body of its kind from the last frame. A newcomer starts where something has
// just gone, so that a droplet is seen to break into its parts.
fn rehouse(pieces: [Piece], take known: Map<Kind, List<Body>>, edit rng: Rng) -> List<Body> {
  claim result.size == pieces.size

  kept = pieces.map(piece => known.get_or_insert(piece.kind, []).pop())
  gone = known.values().flat_map(bodies => bodies).max_by(body => body.radius)
  kept.map(body => body else somewhere_in(gone else Body { at: Vector {}, radius: 0.95 }, edit rng))
}

fn somewhere_in(body: Body, edit rng: Rng) -> Body {
  Body {
    at: body.at + Vector.at_angle(rng.float() * tau) * ((body.radius + 0.01) * rng.float().sqrt()),
  }
}

// Everything trembles a little, and the whisk sets it swirling.
fn Body.drift(edit self, agitation: F64, seconds: F64, edit rng: Rng) {
  turn = Vector.at_angle((0.05 + 2.5 * agitation) * (1.2 - @at.length_squared()) * seconds)
  tremble = Vector(rng.float() - 0.5, rng.float() - 0.5) * (0.15 * seconds)
  @at = @at * turn.x + @at.quarter_turn() * turn.y + tremble
}

// Pushes neighbors apart. Going from left to right, each need only meet the next few.
fn jostle(edit bodies: [Body]) {
  // They share out the empty space, so that they spread over the slide and don't clump.
  empty = max(1.0 - bodies.sum(body => body.radius * body.radius), 0.0)
  elbow_room = (empty / F64(bodies.size + 100)).sqrt()

  order = List.filled_by(bodies.size, i => i).sorted_by(i => bodies[i].at.x - bodies[i].radius)
  for rank, i in order {
    for j in order[rank + 1..] {
      reach = bodies[i].radius + bodies[j].radius + elbow_room
      if bodies[j].at.x - bodies[i].at.x > reach { break }
      if (bodies[j].at.y - bodies[i].at.y).abs() < reach { separate(edit bodies, i, j, elbow_room) }
    }

    bodies[i].at = bodies[i].at.limited_to(1.0 - bodies[i].radius)
  }
}

// Two bodies part at once if they overlap, and gently if they're only close. The smaller one gives
// way more.
fn separate(edit bodies: [Body], i: Int, j: Int, elbow_room: F64) {
  gap = bodies[j].at - bodies[i].at
  (distance, touching) = (gap.length(), bodies[i].radius + bodies[j].radius)
  if touching == 0.0 or not (0.0 < distance < touching + elbow_room) { return }
  parting = max(touching - distance, 0.0) + 0.1 * min(touching + elbow_room - distance, elbow_room)
  push = gap * (parting / distance / touching)
  bodies[i].at -= push * bodies[j].radius
  bodies[j].at += push * bodies[i].radius
}
