// One attempt at the sauce: the bowl, the tools, the spare ingredients and the clock.
import random { Rng }
import ./addition { Addition, Counter, dose, one_yolk, spoonful, units_in, water_in_squeeze }
import ./bowl { Bowl, first_water, first_yolk }
import ./bowl_specs {
  are_fairly_judged, are_only_poorer, gain_of, have_same_splits, robs_no_patch, total_of,
}
import ./grid { Place, patch_count }
import ./heat { Flame }
import ./mixture { Ingredient, Trouble, is_fit_to_mend, suffers_from }
import ./patch { is_untroubled }
import ./portion { tick_seconds }
import ./pouring { Pour, jugful }
import ./summary { Summary }
import ./vector { Vector }
import ./whisk { Whisk }

// A finished sauce gives off steam every six seconds.
const ticks_between_steam = 6 * 30

// The latest addition can be taken back for five seconds.
const ticks_to_take_back = 5 * 30

// `circling` is for a cook who has asked the page to do the whisking.
pub type Hand = away | at(Vector) | circling

// The chance to take back an addition. `before` is the bowl that it went into.
type Offer { addition: Addition, before: Bowl, made_at: F64, ticks_left: Size = ticks_to_take_back }

pub type Kitchen {
  pub flame: Flame = :low,
  pub readonly bowl: Bowl = Bowl(),
  pub readonly whisk: Whisk = Whisk {},
  pub readonly pour: Pour = :stop,
  // The jug is on the counter at 0, and over the bowl at 1.
  pub readonly jug_lift: F64 = 0.0,
  pub readonly counter: Counter = Counter(),
  offer: Offer? = none,
  // The clock runs from the first drop of butter to the first peaks.
  pub readonly ticks_taken: Int = 0,
  pub readonly has_peaked: Bool = false,
  pub readonly was_helped: Bool = false,
  // This many units of water have steamed off since the first peaks.
  pub readonly steam: Size = 0,
  ticks_to_steam: Size = ticks_between_steam,
  pub readonly seconds: F64 = 0.0,
  unticked_seconds: F64 = 0.0,
  rng: Rng,
}
  // The bowl has the yolk and water that it began with, and just what the cook has added since,
  // less the steam.
  claim total_of(:yolk, @bowl.patches) == first_yolk + @counter.used(:yolk) * one_yolk
  claim total_of(:water, @bowl.patches) + @steam
    == first_water
      + @counter.used(:spoonful) * spoonful
      + @counter.used(:squeeze) * water_in_squeeze
  // Each unit of lemon and of salt is on the counter or in a patch.
  claim @counter.left(:squeeze) * dose + total_of(:lemon, @bowl.patches)
    == Addition.squeeze.spare * dose
  claim @counter.left(:pinch) * dose + total_of(:salt, @bowl.patches) == Addition.pinch.spare * dose
  // The page and the advice go by what's left, which is just what hasn't been used.
  claim every addition: Addition {
    @counter.left(addition) + @counter.used(addition) == addition.spare
  }
  // Only what has left the counter is on offer, and never for more than five seconds.
  claim if @offer is some(offer) { @counter.used(offer.addition) > 0 }
  claim if @offer is some(offer) { 1 <= offer.ticks_left <= 150 }
  // Only adding something makes an offer, or gives it more time. So nothing is taken back twice.
  claim every method except [add] { is_not_renewed(old @offer, @offer) }
  // Only taking it back, or time, ends one.
  claim every method except [take_back, advance, tick, run_offer_down] {
    ticks_left_of(@offer) >= ticks_left_of(old @offer)
  }
  // Nothing steams before the first peaks.
  claim @has_peaked or (@steam == 0 and @ticks_to_steam == ticks_between_steam)
  claim 1 <= @ticks_to_steam <= ticks_between_steam
  claim every method except [advance, tick, run_steam] {
    @steam == old @steam and @ticks_to_steam == old @ticks_to_steam
  }
  claim @bowl.melted == jugful or @bowl.melted == 2 * jugful
  // An empty jug is never set to pour.
  claim if @bowl.jug == 0 { @pour == :stop }
  // While the jug is stopped, nothing that the cook does changes how much butter is in the bowl.
  claim every method {
    if old @pour == :stop { gain_of(:butter, old @bowl.patches, @bowl.patches) == 0 }
  }
  // Nothing is poured, melted or added unless the cook asks for it.
  claim every method except [set_pour] { @pour == old @pour or @pour == :stop }
  claim every method except [refill] {
    @bowl.melted == old @bowl.melted and @bowl.jug <= old @bowl.jug
  }
  claim every method except [add, take_back] { @counter == old @counter }
  // The clock stops at the first peaks, and help is never forgotten.
  claim every method {
    if old @has_peaked { @has_peaked and @ticks_taken == old @ticks_taken }
  }
  claim every method {
    if old @was_helped { @was_helped }
  }
  claim every method except [advance, tick, run_clock] {
    @has_peaked == old @has_peaked and @ticks_taken == old @ticks_taken
  }
  // A patch only splits or mends as time passes.
  claim every method except [advance, tick] { have_same_splits(old @bowl.patches, @bowl.patches) }

pub fn Kitchen.new(seed: Int) -> Kitchen { Kitchen { rng: random.new(seed) } }

pub fn Kitchen.seconds_taken(self) -> Int { @ticks_taken / 30 }
fn Kitchen.is_timing(self) -> Bool { @bowl.butter() > 0 and not @has_peaked }
pub fn Kitchen.is_pouring(self) -> Bool { @pour != :stop and @jug_lift >= 1.0 }

pub fn Kitchen.set_pour(edit self, pour: Pour) {
  if @bowl.jug > 0 { @pour = pour }
}

// There's butter for one more jug.
pub fn Kitchen.can_refill(self) -> Bool { @bowl.jug == 0 and @bowl.melted == jugful }

pub fn Kitchen.refill(edit self) {
  claim never panics

  if @can_refill() { @bowl.melt(jugful) }
}

// Returns false if there's none left.
pub fn Kitchen.add(edit self, addition: Addition) -> Bool {
  claim never panics
  claim result == (old @counter.left(addition) > 0)
  claim if result {
    @offered() == addition and is_new(@offer, old @bowl)
  } else {
    identical(self, old self)
  }

  // Just one leaves the counter, and nothing else does.
  claim every kind: Addition {
    @counter.left(kind)
      == old @counter.left(kind) - (if result and kind == addition { 1 } else { 0 })
  }

  if not @counter.has(addition) { return false }
  @offer = Offer { addition, before: @bowl, made_at: @seconds }
  @counter.use_one(addition)
  @bowl.add(addition)
  true
}

// What the cook can take back now.
pub fn Kitchen.offered(self) -> Addition? {
  claim never panics
  claim match @offer {
    none => result is none
    some(offer) =>
      result == offer.addition or (result is none and is_boiled_away(offer.addition, @bowl))
  }

  addition = try @offer?.addition

  // In a sauce that had boiled dry, some of the new water may have gone for good.
  if @bowl.total(:water) < units_in(addition, :water) { none } else { addition }
}

pub fn Kitchen.offered_at(self) -> F64? { @offer?.made_at }

spec fn is_boiled_away(addition: Addition, bowl: Bowl) -> Bool {
  water = total_of(:water, bowl.patches)
  (addition == :spoonful and water < 15_000) or (addition == :squeeze and water < 5000)
}

pub fn Kitchen.take_back(edit self) {
  claim never panics
  claim if old @offered() is none { identical(self, old self) } else { @offer is none }

  // Just what was on offer goes back on the counter.
  claim every addition: Addition {
    @counter.used(addition)
      == old @counter.used(addition) - (if old @offered() == addition { 1 } else { 0 })
  }

  // Nothing else is undone. That covers the clock, the steam, the jug, the flame and any help.
  claim identical(self, Kitchen { ..old self, bowl: @bowl, offer: @offer, counter: @counter })

  claim @bowl.jug == old @bowl.jug and are_only_poorer(old @bowl.patches, @bowl.patches)
  claim if old @offer is some(offer) {
    every kind: Ingredient {
      robs_no_patch(kind, offer.before.patches, old @bowl.patches, @bowl.patches)
    }
  }

  if @offered() is none { return }
  offer = @offer.take() else panic("something is on offer")
  @bowl.take_out(offer.addition, offer.before)
  @counter.put_back(offer.addition)
}

spec fn ticks_left_of(offer: Offer?) -> Int { offer?.ticks_left else 0 }

spec fn is_new(offer: Offer?, before: Bowl) -> Bool {
  offer is some(made) and made.ticks_left == 150 and identical(made.before, before)
}

spec fn is_not_renewed(before: Offer?, after: Offer?) -> Bool {
  if after is some(offer) {
    before is some(was)
      and identical(offer, Offer { ..was, ticks_left: offer.ticks_left })
      and offer.ticks_left <= was.ticks_left
  }
}

// A hand may take the whisk up between frames, even before a frame has shown it lifted.
pub fn Kitchen.take_up_whisk(edit self, hand: Vector) {
  claim has_gone_straight_in(@whisk, hand) and identical(@bowl, old @bowl)

  @whisk.dip(hand)
}

// The whisk is at the hand, or as near as the wall allows. It's still, so it has stirred nothing.
spec fn has_gone_straight_in(held: Whisk, hand: Vector) -> Bool {
  held.is_dipped
    and identical(held.position, hand.limited_to(whisk.range))
    and held.velocity == Vector {}
}

// The sauce moves on in fixed ticks, so that it behaves the same at any frame rate.
pub fn Kitchen.advance(edit self, hand: Hand, seconds: F64) {
  // The clock's count would take millions of years to overflow.
  claim never panics except [Kitchen.run_clock]
  claim has_cause_for_each_change(old @bowl, @bowl)
  claim if Kitchen.tick called { hides_no_trouble(@bowl) } else { identical(@bowl, old @bowl) }
  claim ticks_left_of(@offer) == max(ticks_left_of(old @offer) - Kitchen.tick.calls.size, 0)

  // A time isn't by hand if the page whisked for any of it.
  claim if hand == :circling and @ticks_taken != old @ticks_taken { @was_helped }
  claim if hand != :circling or old @has_peaked { @was_helped == old @was_helped }

  ticks_before = @ticks_taken
  steps = (seconds / tick_seconds).ceil().to_int_clamped(0)
  for _ in 0..steps {
    // Each tick judges every patch, and nothing between ticks touches the bowl.
    invariant has_cause_for_each_change(old @bowl, @bowl)

    // So the latest tick, if there has been one, has left no trouble hidden.
    invariant if Kitchen.tick called {
      hides_no_trouble(@bowl)
    } else {
      identical(@bowl, old @bowl)
    }

    @move_tools(hand, seconds / F64(steps))
    @unticked_seconds += seconds / F64(steps)
    if @unticked_seconds >= tick_seconds {
      @unticked_seconds -= tick_seconds
      @tick()
    }
  }

  // The clock may have started or stopped partway through.
  if hand == :circling and (@is_timing() or @ticks_taken != ticks_before) { @was_helped = true }
}

// A frame may have several ticks, and a patch's trouble can pass before the last of them. So this
// asks for one tick that left the patch with the trouble that it names, or whisked and fit to mend.
spec fn has_cause_for_each_change(before: Bowl, after: Bowl) -> Bool {
  every place in 0..patch_count {
    split = after.patches[place].split
    split == before.patches[place].split
      or any Kitchen.tick(then) returned _ { gives_cause(then, place, split) }
  }
}

spec fn gives_cause(then: Kitchen, place: Place, split: Trouble?) -> Bool {
  contents = then.bowl.patches[place].mixture
  match split {
    some(trouble) => suffers_from(contents, trouble)
    none => then.whisk.agitation(grid.center_of(place)) > 0.0 and is_fit_to_mend(contents)
  }
}

spec fn hides_no_trouble(bowl: Bowl) -> Bool {
  every patch in bowl.patches {
    if patch.split is none { is_untroubled(patch.mixture) }
  }
}

fn Kitchen.move_tools(edit self, hand: Hand, seconds: F64) {
  claim if hand is :at(point) and not old @whisk.is_dipped { has_gone_straight_in(@whisk, point) }

  @seconds += seconds
  match hand {
    :away => @whisk.follow(none, seconds)
    :at(point) if not @whisk.is_dipped => @whisk.dip(point)
    :at(point) => @whisk.follow(point, seconds)
    :circling => @whisk.follow(circling_at(@seconds), seconds)
  }

  lifting = if @pour == :stop { -2.0 } else { 3.0 }
  @jug_lift = (@jug_lift + lifting * seconds).clamp(0.0, 1.0)
}

// The circles wander, so that they reach the middle and the edge. They keep up with a thread, and
// leave a stream to a cook with a faster wrist.
fn circling_at(seconds: F64) -> Vector {
  Vector.at_angle(seconds * 6.0) * 0.5 + Vector.at_angle(seconds * -1.9) * 0.24
}

fn Kitchen.tick(edit self) {
  claim are_fairly_judged(old @bowl.patches, @bowl.patches, @whisk)
  claim gain_of(:butter, old @bowl.patches, @bowl.patches)
    == if @jug_lift >= 1.0 { min(old @pour.units_a_tick, old @bowl.jug) } else { 0 }

  claim ticks_left_of(@offer) == max(ticks_left_of(old @offer) - 1, 0)

  // Once butter has been poured, the clock counts each tick, and only peaks stop it.
  claim if @bowl.jug < @bowl.melted and not old @has_peaked {
    @ticks_taken == old @ticks_taken + 1 and @has_peaked == (Summary.of(@bowl).stage() == :peaks)
  } else {
    @ticks_taken == old @ticks_taken and @has_peaked == old @has_peaked
  }

  if @is_pouring() { @bowl.pour(@pour.units_a_tick) }
  if @bowl.jug == 0 { @pour = :stop }

  // The steam goes first, so that this tick judges the patches on the water that's left.
  if @has_peaked { @run_steam() }
  @bowl.tick(@whisk, @flame, edit @rng)
  if @is_timing() { @run_clock() }
  @run_offer_down()
}

fn Kitchen.run_offer_down(edit self) {
  if edit @offer is some(offer) and offer.ticks_left > 1 {
    offer.ticks_left -= 1
  } else {
    @offer = none
  }
}

fn Kitchen.run_steam(edit self) {
  proved require @has_peaked

  if @ticks_to_steam > 1 {
    @ticks_to_steam -= 1
  } else {
    @ticks_to_steam = ticks_between_steam
    @steam += @bowl.steam()
  }
}

fn Kitchen.run_clock(edit self) {
  proved require not @has_peaked

  @ticks_taken += 1
  @has_peaked = Summary.of(@bowl).stage() == :peaks
}
