// What a friend at the cook's elbow would say.
import ./grid { patch_count }
import ./kitchen { Kitchen }
import ./mixture { Mixture, most_surface_for, scrambling_point, water_reach, yolk_reach }
import ./pouring { jugful }
import ./seasoning { Standing, least_butter_a_dose }
import ./summary { Summary, mean }
import ./tasting { Serving }
import ./texture

// With this little water to spare, a patch is 36 to 42 seconds of steam from splitting.
const scant_water = 6

// A high flame is warned of once a patch is this warm, which a low flame never makes it.
const warning_point = 62.0

// This percentage of the patches may split under the jug, and mend with the next stroke.
const passing_split = 3

// The advice counts on whisking to make this percentage of the butter fine, and to put this
// percentage of the yolk into coats. Each is a little under the most that whisking can do.
const fine_butter_percent = 99
const coating_yolk_percent = 88

pub type Tone = calm | wary | alarmed | delighted

// What may have to be said beside a piece of advice, depending on the sauce.
// - `drying` warns that it's drying out. Heat and pools come first, but they can last long enough
//   to hide that.
// - `excess` names the seasoning that there's too much of.
type Aside = nothing | drying | excess

pub table Advice | tone: Tone | headline: Str                                | detail: Str                                        | aside: Aside = :nothing {
  // On the way to peaks
  begin          | :calm      | "Two yolks, a jug of butter and your wrist." | "Click the jug to pour a thread, then circle the pointer in the bowl to whisk."
  keep_pouring   | :calm      | "That's it. Keep the whisk moving."          | "Each stroke breaks droplets smaller, so the sauce turns paler and thicker."
  keep_whisking  | :calm      | "All it needs now is whisking."              | "Go right out to the edges, until every droplet is fine."
  pour_more      | :calm      | "It's holding nicely."                       | "It needs more butter before it will stand. Pour it in a thread."
  melt_more      | :wary      | "It's too watery to stand."                  | "Melt another jug, and whisk in a little more butter."
  too_coarse     | :wary      | "The yolk is stretched thin."                | "The droplets can't get any smaller without a fresh yolk to coat them."
  too_cool       | :wary      | "It's going cold."                           | "Cool butter is slow to break up, so light the flame."
  pooling        | :wary      | "Butter is pooling on top."                  | "Stop the jug, and whisk in what's there a little at a time." | :drying
  pools_left     | :wary      | "Butter is pooling on top."                  | "Whisk the pools in, a little at a time."          | :drying

  // Too much heat
  getting_hot    | :wary      | "Careful, it's getting hot."                 | "Warm butter breaks up faster, but yolk scrambles at 72 °C." | :drying
  scrambling     | :alarmed   | "The yolks are scrambling!"                  | "Turn the flame off, and keep whisking."
  cool_down      | :alarmed   | "It's still too hot to hold."                | "Keep it off the flame, or whisk in a spoonful of cold water."
  cool_slowly    | :alarmed   | "It's still too hot to hold."                | "Keep it off the flame until it has cooled."

  // Splitting
  stop_pouring   | :alarmed   | "It's splitting!"                            | "The droplets are running together. Stop pouring, and whisk hard."
  add_water      | :alarmed   | "It has split, and it's short of water."     | "Add a spoonful to keep the droplets apart, and whisk."
  add_yolk       | :alarmed   | "It has split, and it's short of yolk."      | "Add a fresh yolk to coat the droplets, and whisk."
  add_both       | :alarmed   | "It has split, but you can save it."         | "Add a spoonful of water and a fresh yolk, and whisk."
  whisk_back     | :wary      | "It has all that it needs to come back."     | "Whisk all over the bowl, and watch the grease go back in." | :drying
  start_over     | :alarmed   | "This one may be past saving."               | "You've run out of what it needs. Every cook has been here, so start over."

  // Drying out
  drying         | :wary      | "It's drying out."                           | "Steam has left it little water. Whisk in a spoonful before it splits."
  dry_in_places  | :wary      | "It's drying out."                           | "Whisk right out to the edges, so that every patch gets its share of water."
  dry_for_good   | :wary      | "It's drying out."                           | "The glass is empty, so keep it off the flame to end the steam."

  // Too much seasoning
  yolk_for_cure  | :delighted | "Quivering peaks!"                           | "More butter will cure that, but first add a fresh yolk." | :excess
  water_for_cure | :delighted | "Quivering peaks!"                           | "More butter will cure that, but first add a spoonful of water." | :excess
  melt_for_cure  | :delighted | "Quivering peaks!"                           | "More butter will cure that, so melt another jug." | :excess
  pour_for_cure  | :delighted | "Quivering peaks!"                           | "More butter will cure that, so pour a thread as you whisk." | :excess
  curing         | :delighted | "Quivering peaks!"                           | "Keep whisking while more butter goes in."         | :excess
  no_cure        | :delighted | "Quivering peaks!"                           | "You've run out of what it takes to cure that, so start over." | :excess

  // Finishing
  warm_it        | :wary      | "Quivering peaks, but it's gone cold."       | "Light a low flame to warm it."
  warming        | :wary      | "Quivering peaks, but it's still cold."      | "Leave it on the flame to warm it through."
  enough_butter  | :delighted | "Quivering peaks!"                           | "That's all the butter that it needs. Stop the jug."
  add_lemon      | :delighted | "Quivering peaks!"                           | "Now it needs lemon, so add a squeeze."
  add_salt       | :delighted | "Quivering peaks!"                           | "Now it needs salt, so add a pinch."
  whisk_in       | :delighted | "Quivering peaks!"                           | "Whisk the seasoning in, right out to the edges."
  done           | :delighted | "Quivering peaks!"                           | "That's hollandaise. Take the whisk away to watch it stand, and then serve it."
}

// The detail, with its aside if that applies to this sauce.
pub fn words_for(advice: Advice, now: Kitchen) -> Text {
  claim never panics

  match advice.aside {
    :drying if is_drying_out(now) => "{advice.detail} It's drying out, too."
    :excess => {
      is_sharp = Standing.of(:lemon, now.bowl).amount == :too_much
      is_salty = Standing.of(:salt, now.bowl).amount == :too_much
      "It's too {excess(is_sharp, is_salty)}. {advice.detail}"
    }
    :drying | :nothing => advice.detail
  }
}

table excess(is_sharp: Bool, is_salty: Bool) -> Str {
  true  | true  => "sharp and salty"
  true  | false => "sharp"
  false | _     => "salty"
}

pub fn advice_for(now: Kitchen) -> Advice {
  claim never panics

  // A sauce that's called ready has peaks, and the table finds no fault in it but curds.
  claim if result == :done { Summary.of(now.bowl).stage() == :peaks }
  claim if result == :done { Serving.of(now.bowl).taste() is :perfect | :lumpy }
  claim if result == :done { Serving.of(now.bowl).faults().is_empty() }

  // No more butter is on its way to a sauce that's called ready, or whose whisk is sent away.
  claim if result == :done or says(result, "whisk away") { now.pour == :stop }

  // The cook is only told to stop a jug that's set to pour, and has butter in it.
  claim if says_to_stop(result) { now.pour != :stop and now.bowl.jug > 0 }

  // Nothing is asked for once it has run out.
  claim if says(result, "spoonful") { now.counter.left(:spoonful) > 0 }
  claim if says(result, "fresh yolk") { now.counter.left(:yolk) > 0 }
  claim if says(result, "squeeze") { now.counter.left(:squeeze) > 0 }
  claim if says(result, "pinch") { now.counter.left(:pinch) > 0 }
  claim if says(result, "another jug") { now.can_refill() }
  claim if says(result, "thread") { now.bowl.jug > 0 }

  // Seasoning only comes up at peaks, and never ahead of heat or pools.
  claim if is_about_seasoning(result) {
    Summary.of(now.bowl).stage() == :peaks and result.headline == "Quivering peaks!"
  }

  claim if is_about_seasoning(result) {
    Summary.of(now.bowl).in_pools <= 10_000 and not has_reached(now, 72.0)
  }

  // A finished sauce that five more puffs of steam would split gets a warning, and no other advice
  // but that on heat, splitting or pools.
  claim if now.has_peaked and now.pour == :stop and is_about_to_dry(now) {
    result.headline == "It's drying out."
      or result.tone == :alarmed
      or result is :getting_hot | :whisk_back | :pools_left
  }

  summary = Summary.of(now.bowl)

  // Heat comes first, since curds can't be undone. The edge can be far hotter than the whole.
  if has_reached(now, scrambling_point) {
    if now.flame == :high { return :scrambling }
    return if now.counter.has(:spoonful) { :cool_down } else { :cool_slowly }
  }

  if now.flame == :high and has_reached(now, warning_point) { return :getting_hot }
  if now.pour != :stop and summary.split > passing_split { return :stop_pouring }
  if now.pour == :stop and summary.split > 0 { return remedy(now) }
  if summary.is_pooling() {
    return if now.pour == :stop { :pools_left } else { :pooling }
  }

  if is_drying_out(now) { return drying_step(now) }
  if summary.stage() == :peaks { return finishing_step(now, summary) }
  if now.flame == :off and summary.is_cold() { return :too_cool }
  if now.pour != :stop { return :keep_pouring }
  if summary.butter() == 0 { :begin } else { next_step(now) }
}

// These go by the words, so they cover any advice that's added later. Filtering the table has the
// prover read it a row at a time.
spec fn says(advice: Advice, words: Str) -> Bool {
  Advice.all.filter(row => row.detail.contains(words)).has(advice)
}

spec fn says_to_stop(advice: Advice) -> Bool { says(advice, "Stop") or says(advice, "stop") }

spec fn is_about_seasoning(advice: Advice) -> Bool {
  says(advice, "lemon") or says(advice, "salt") or says(advice, "season") or advice.aside == :excess
}

spec fn is_about_to_dry(now: Kitchen) -> Bool {
  any patch in now.bowl.patches {
    Mixture { droplets, water, warmth, .. } = patch.mixture
    warmth >= 50.0 and water > 0 and 16 * (water - 5) < droplets.thirst()
  }
}

fn has_reached(now: Kitchen, warmth: F64) -> Bool {
  now.bowl.patches.any(patch => patch.mixture.warmth >= warmth)
}

fn remedy(now: Kitchen) -> Advice {
  lacks_water = mean(now.bowl, it => it.water) <= mean(now.bowl, it => it.water_to_mend())
  lacks_yolk = mean(now.bowl, it => it.yolk) <= mean(now.bowl, it => it.yolk_to_mend())
  if (lacks_water and not now.counter.has(:spoonful))
      or (lacks_yolk and not now.counter.has(:yolk)) {
    return :start_over
  }

  match (lacks_water, lacks_yolk) {
    (true, true) => :add_both
    (true, false) => :add_water
    (false, true) => :add_yolk
    (false, false) => :whisk_back
  }
}

fn is_drying_out(now: Kitchen) -> Bool {
  patches = now.bowl.patches
  if not now.has_peaked { return false }

  // The patches under a running jug are always short of water for a moment.
  if now.pour != :stop and has_water_to_share(now) { return false }

  // With no water to add, a sauce that has stopped steaming is as safe as it can be made.
  if not now.counter.has(:spoonful) and not patches.any(patch => patch.mixture.can_steam()) {
    return false
  }

  patches.any(patch => patch.mixture.water - patch.mixture.water_needed() <= scant_water)
}

fn has_water_to_share(now: Kitchen) -> Bool {
  mean(now.bowl, it => it.water) - mean(now.bowl, it => it.water_needed()) > 2 * scant_water
}

fn drying_step(now: Kitchen) -> Advice {
  if has_water_to_share(now) { return :dry_in_places }
  if now.counter.has(:spoonful) { :drying } else { :dry_for_good }
}

// This asks whether whisking alone could bring the sauce to peaks, with a little to spare.
fn next_step(now: Kitchen) -> Advice {
  by_butter = mean(now.bowl, it => it.butter()) * fine_butter_percent / 100
  by_yolk = mean(now.bowl, it => it.yolk) * yolk_reach * coating_yolk_percent / 100
  at_best = texture.thickness_for(min(by_butter, by_yolk), mean(now.bowl, it => it.water), 0)
  if at_best == 100 { return :keep_whisking }
  if by_yolk < by_butter {
    return if now.counter.has(:yolk) { :too_coarse } else { :start_over }
  }

  if now.can_refill() { return :melt_more }
  if now.bowl.jug > 0 { :pour_more } else { :start_over }
}

// More butter changes how much seasoning is right, so the butter is settled first.
fn finishing_step(now: Kitchen, summary: Summary) -> Advice {
  if summary.is_cold() {
    return if now.flame == :off { :warm_it } else { :warming }
  }

  (lemon, salt) = (Standing.of(:lemon, now.bowl), Standing.of(:salt, now.bowl))
  if lemon.amount == :too_much or salt.amount == :too_much { return cure(now) }

  // A pouring jug is stopped before the sauce is called ready. The first may run on while the cook
  // seasons, but the rest of a second could be more than the yolk can coat.
  step = seasoning_step(lemon, salt)
  is_second_jug = now.bowl.melted > jugful
  if now.pour != :stop and (step == :done or is_second_jug) { :enough_butter } else { step }
}

fn seasoning_step(lemon: Standing, salt: Standing) -> Advice {
  if lemon.amount == :too_little { return :add_lemon }
  if salt.amount == :too_little { return :add_salt }
  if lemon.is_uneven or salt.is_uneven { :whisk_in } else { :done }
}

// This looks ahead to a patch that has enough butter for all the seasoning.
fn cure(now: Kitchen) -> Advice {
  doses = max(now.counter.used(:squeeze), now.counter.used(:pinch))
  butter = doses * least_butter_a_dose / patch_count
  yolk = mean(now.bowl, it => it.yolk)
  if yolk * yolk_reach < butter {
    return if now.counter.has(:yolk) { :yolk_for_cure } else { :no_cure }
  }

  if mean(now.bowl, it => it.water) < water_to_take(butter, yolk, now.pour != :stop) {
    return if now.counter.has(:spoonful) { :water_for_cure } else { :no_cure }
  }

  if now.pour != :stop { return :curing }
  if now.can_refill() { :melt_for_cure } else { :pour_for_cure }
}

// The water that a patch needs in order to take in a thread until it has this much butter.
fn water_to_take(butter: Int, yolk: Size, is_pouring: Bool) -> Int {
  // Each droplet that there's no yolk to make fine stays small, and has three more thirst.
  left_small = max(butter - most_surface_for(yolk), 0)

  // These were found by trial. The large droplets under a thread take about 25 more, and up to 10
  // steam off while it's poured.
  (butter + 3 * left_small) / water_reach + 25 + if is_pouring { 0 } else { 10 }
}
