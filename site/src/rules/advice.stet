// What a friend at the cook's elbow would say.
import ./kitchen { Kitchen }
import ./mixture { scrambling_point, yolk_reach }
import ./summary { Summary, mean }
import ./tasting { Serving }
import ./texture

pub type Tone = calm | wary | alarmed | delighted

pub table Advice | tone: Tone | headline: Str {
  begin          | :calm      | "Two yolks, a jug of butter and your wrist."
  keep_pouring   | :calm      | "That's it. Keep the whisk moving."
  keep_whisking  | :calm      | "All it needs now is whisking."
  pour_more      | :calm      | "It's holding nicely."
  melt_more      | :wary      | "It's too watery to stand."
  too_coarse     | :wary      | "The yolk is stretched thin."
  pooling        | :wary      | "Butter is pooling on top."
  pools_left     | :wary      | "Butter is pooling on top."
  too_cool       | :wary      | "It's going cold."
  getting_hot    | :wary      | "Careful, it's getting hot."
  whisk_back     | :wary      | "It has all that it needs to come back."
  scrambling     | :alarmed   | "The yolks are scrambling!"
  cool_down      | :alarmed   | "It's still too hot to hold."
  stop_pouring   | :alarmed   | "It's splitting!"
  add_water      | :alarmed   | "It has split, and it's short of water."
  add_yolk       | :alarmed   | "It has split, and it's short of yolk."
  add_both       | :alarmed   | "It has split, but you can save it."
  start_over     | :alarmed   | "This one may be past saving."
  done           | :delighted | "Quivering peaks!"
}

pub table detail(advice: Advice) -> Str {
  :begin         => "Click the jug to pour a thread, then circle the pointer in the bowl to whisk."
  :keep_pouring  => "Each stroke breaks droplets smaller, so the sauce turns paler and thicker."
  :keep_whisking => "Go right out to the edges, until every droplet is fine."
  :pour_more     => "It needs more butter before it will stand. Pour it in a thread."
  :melt_more     => "Melt another jug, and whisk in a little more butter."
  :too_coarse    => "The droplets can't get any smaller without a fresh yolk to coat them."
  :pooling       => "Stop the jug, and whisk in what's there a little at a time."
  :pools_left    => "Whisk the pools in, a little at a time."
  :too_cool      => "Cool butter is slow to break up, so light the flame."
  :getting_hot   => "Warm butter breaks up faster, but yolk scrambles at 72 °C."
  :whisk_back    => "Whisk all over the bowl, and watch the grease go back in."
  :scrambling    => "Turn the flame off, and keep whisking."
  :cool_down     => "Keep it off the flame, or whisk in a spoonful of cold water."
  :stop_pouring  => "The droplets are running together. Stop pouring, and whisk hard."
  :add_water     => "Add a spoonful to keep the droplets apart, and whisk."
  :add_yolk      => "Add a fresh yolk to coat the droplets, and whisk."
  :add_both      => "Add a spoonful of water and a fresh yolk, and whisk."
  :start_over    => "You've run out of what it needs. Every cook has been here, so start over."
  :done          => "That's hollandaise. Take the whisk away to watch it stand, and then serve it."
}

pub fn advice_for(now: Kitchen) -> Advice {
  claim never panics

  // A sauce that's called ready has peaks, and the table finds no fault in it but curds.
  claim if result == :done { Summary.of(now.bowl).stage() == :peaks }
  claim if result == :done { Serving.of(now.bowl).taste() is :perfect | :lumpy }

  // The cook is only told to stop a jug that's set to pour, and has butter in it.
  claim if says_to_stop(result) { now.pour != :stop and now.bowl.jug > 0 }

  sauce = Summary.of(now.bowl)

  // Heat comes first, since curds can't be undone. The edge can be far hotter than the whole.
  if has_reached(now, scrambling_point) {
    return if now.flame == :high { :scrambling } else { :cool_down }
  }

  if now.flame == :high and has_reached(now, 62.0) { return :getting_hot }

  // A patch or two may split under the jug, and mend with the next stroke.
  if now.pour != :stop and sauce.split > 3 { return :stop_pouring }
  if now.pour == :stop and sauce.split > 0 { return remedy(now) }
  if sauce.is_pooling() {
    return if now.pour == :stop { :pools_left } else { :pooling }
  }

  if sauce.stage() == :peaks { return :done }
  if now.flame == :off and sauce.warmth < 40.0 { return :too_cool }
  if now.pour != :stop { return :keep_pouring }
  if sauce.butter() == 0 { :begin } else { next_step(now) }
}

// This goes by the words, so it covers any advice that's added later.
spec fn says_to_stop(advice: Advice) -> Bool {
  detail(advice).contains("Stop") or detail(advice).contains("stop")
}

fn has_reached(now: Kitchen, warmth: F64) -> Bool {
  now.bowl.patches.any(patch => patch.mixture.warmth >= warmth)
}

fn remedy(now: Kitchen) -> Advice {
  lacks_water = mean(now.bowl, it => it.water) <= mean(now.bowl, it => it.water_to_mend())
  lacks_yolk = mean(now.bowl, it => it.yolk) <= mean(now.bowl, it => it.yolk_to_mend())
  if (lacks_water and now.spoonfuls_left == 0) or (lacks_yolk and now.yolks_left == 0) {
    return :start_over
  }

  match (lacks_water, lacks_yolk) {
    (true, true) => :add_both
    (true, false) => :add_water
    (false, true) => :add_yolk
    (false, false) => :whisk_back
  }
}

// This asks whether whisking alone could bring the sauce to peaks, with a little to spare.
fn next_step(now: Kitchen) -> Advice {
  by_butter = mean(now.bowl, it => it.butter()) * 99 / 100
  by_yolk = mean(now.bowl, it => it.yolk) * yolk_reach * 88 / 100
  at_best = texture.thickness_for(min(by_butter, by_yolk), mean(now.bowl, it => it.water), 0)
  if at_best == 100 { return :keep_whisking }
  if by_yolk < by_butter {
    return if now.yolks_left > 0 { :too_coarse } else { :start_over }
  }

  if now.can_refill() { :melt_more } else { :pour_more }
}
