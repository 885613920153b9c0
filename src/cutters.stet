// What's known about the cutter in one pocket: how much it has cut, and whether it's sound.
import ./plan { Load, Microns, Policy, Seconds, Tool }
import ./rules

// Wear is counted in hundredths of a second of rated life.
pub const wear_per_second = 100

// The wear from one second of cutting.
pub type Rate = Int where wear_per_second <= it <= 1000 * wear_per_second

pub table Fault | description: Str {
  broken        | "broken"
  wrong_length  | "not the length that the plan gives"
  overloaded    | "overloaded the motor"
}

pub table BadMeter | message: LogLine {
  ran_backward     | "a meter ran backward, though the machine hasn't restarted"
  too_large        | "its meters add up to an impossible time"
}

pub BadMeter is Shown {
  fn text(self) -> LogLine { @message }
}

pub data Cutter {
  // These two belong to the pocket, so they carry on when the cutter is replaced.
  meter: Seconds = 0,       // the reading that has been charged, since the machine last started
  total_seconds: Size = 0,  // all the seconds that the machine has ever reported
  wear: Size = 0,
  first_length_um: Microns? = none,
  fault: Fault? = none,
}

// A load above the rated one wears a cutter faster, in proportion. A lighter one earns nothing.
pub fn wear_rate(tool: Tool, load: Load) -> Rate {
  claim result * tool.rated_load >= 100 * max(load, tool.rated_load)
  claim result == rules.rate(tool, load)

  max(wear_per_second, (wear_per_second * load).ceil_div(tool.rated_load))
}

// Charges the seconds by which the meter has gone up since it was last charged.
pub fn Cutter.charge(edit self, reading: Seconds, rate: Rate) {
  claim if succeeds {
    @meter == reading
      and reading >= old @meter
      and @total_seconds == old @total_seconds + reading - old @meter
      and @wear == old @wear + (reading - old @meter) * rate
  }

  // A reading that hasn't gone down is taken, short of millions of years of wear.
  claim if reading >= old @meter and old @wear < 1 << 55 and old @total_seconds < 1 << 55 {
    succeeds
  }

  if reading < @meter { fail BadMeter.ran_backward }
  seconds = reading - @meter
  total_seconds = Size.of(@total_seconds + seconds) else fail BadMeter.too_large
  @add_wear(seconds, rate)
  @total_seconds = total_seconds
  @meter = reading
}

pub fn Cutter.add_wear(edit self, seconds: Seconds, rate: Rate) {
  @wear = Size.of(@wear + seconds * rate) else fail BadMeter.too_large
}

// How long it can cut at this load before it reaches its reserve.
pub fn Cutter.seconds_left(self, tool: Tool, load: Load, policy: Policy) -> Seconds {
  claim every seconds in 1..=result { rules.lasts(self, tool, seconds, load) }

  // No life is wasted: one more second would reach into the reserve.
  claim if @fault is none and load <= tool.max_load {
    @wear + (result + 1) * wear_rate(tool, load)
      > tool.life_seconds * (100 - policy.reserve_percent)
  }

  claim (result == 0) == rules.is_used_up(self, tool, load, policy)

  usable = tool.life_seconds * (100 - policy.reserve_percent) - @wear
  if @fault is not none or load > tool.max_load or usable <= 0 { return 0 }
  rate = wear_rate(tool, load)
  prove every seconds in 1..=usable / rate { rules.lasts(self, tool, seconds, load) } by {
    rounding_is_safe(seconds, rate, usable, max(load, tool.rated_load), tool.rated_load)
  }

  usable / rate
}

// Rounding the rate up and the time down never allows more cutting than exact arithmetic would.
proof fn rounding_is_safe(seconds: Int, rate: Int, usable: Int, load: Int, rated_load: Int) {
  require rate > 0, rated_load > 0, usable > 0, 0 <= seconds <= usable / rate
  require 100 * load <= rate * rated_load
  claim 100 * seconds * load <= usable * rated_load

  prove seconds * rate <= usable
}

// How long a run lets it go on roughing, if each second adds this much wear. That's `seconds_left`,
// unless the plan has changed the tool since the cut was ordered.
pub fn Cutter.seconds_until_swap(self, tool: Tool, load: Load, policy: Policy, rate: Rate) -> Int {
  // That's the first second after which it's used up.
  claim result >= 0
  claim if rules.is_used_up(self, tool, load, policy) {
    result == 0
  } else {
    limit = tool.life_seconds * (100 - policy.reserve_percent) - rules.rate(tool, load)
    @wear + (result - 1) * rate <= limit and @wear + result * rate > limit
  }

  if @seconds_left(tool, load, policy) == 0 { return 0 }
  usable = tool.life_seconds * (100 - policy.reserve_percent) - @wear
  (usable - wear_rate(tool, load)) / rate + 1
}

pub fn Cutter.is_worn_out(self, tool: Tool, policy: Policy) -> Bool {
  @seconds_left(tool, tool.rated_load, policy) == 0
}

pub fn Cutter.is_past_rated_life(self, tool: Tool) -> Bool {
  @wear > tool.life_seconds * wear_per_second
}

// Judges a measured length, and returns whether it passed. No two cutters sit in a holder alike, so
// the plan's length is only a rough guide, and a break is found by the cutter's first measurement.
pub fn Cutter.check_length(edit self, length_um: Microns, tool: Tool, policy: Policy) -> Bool {
  // No plan or tolerance lets a pocket pass if the probe found nothing in it.
  claim if length_um == 0 { not result and @fault is not none }

  if @first_length_um is some(first) and (length_um - first).abs() > policy.break_tolerance_um {
    @fault = :broken
    return false
  }

  if length_um == 0 or (length_um - tool.length_um).abs() > policy.setup_tolerance_um {
    @fault = :wrong_length
    return false
  }

  if @first_length_um is none { @first_length_um = length_um }
  true
}

pub fn Cutter.replace(edit self, used_seconds: Seconds) {
  self = Cutter {
    meter: @meter,
    total_seconds: @total_seconds,
    wear: used_seconds * wear_per_second,
  }
}
