// Works out which of a machine's cutters to replace before the night.
import ./plan { Tool }
import ./projection { Projection }
import ./rules

// The tools are in the plan's order, and the time is what the machine cuts for if they're new.
pub data Advice { tools: List<Tool>, cutting_seconds: Int }

// Starts from replacing all the old cutters, and keeps each one that costs no cutting time.
pub fn advise(night: Projection) -> Advice? {
  // The promise is what the machine is forecast to cut with just those replaced, and is a gain.
  claim if result is some(advice) {
    advice.cutting_seconds == night.with_new(advice.tools).played().cutting_seconds()
      and advice.cutting_seconds > night.played().cutting_seconds()
  }

  // No cutter is taken from a cut that hasn't had its length check, and none is new already.
  claim if result is some(advice) {
    every tool in advice.tools {
      night.machine.tools.has(tool)
        and night.busy_pocket != tool.pocket
        and (rules.cutter_in(night.magazine, tool.pocket).wear > 0
          or rules.cutter_in(night.magazine, tool.pocket).fault is not none)
    }
  }

  old_tools = night.machine.tools.filter(tool => is_worth_trying(night, tool))
  var best = trial(night, old_tools)
  if best.cutting_seconds <= night.played().cutting_seconds() { return none }
  for kept in old_tools.sorted_by(tool => -life_left(night, tool)) {
    fewer = trial(night, best.tools.filter(tool => tool.pocket != kept.pocket))
    if fewer.cutting_seconds >= best.cutting_seconds { best = fewer }
  }

  best
}

fn trial(night: Projection, take tools: List<Tool>) -> Advice {
  cutting_seconds = night.with_new(tools).played().cutting_seconds()
  Advice { tools, cutting_seconds }
}

// Replacing the cutter of an open cut would make its piece suspect.
fn is_worth_trying(night: Projection, tool: Tool) -> Bool {
  cutter = night.magazine.cutter(tool.pocket)
  (cutter.wear > 0 or cutter.fault is not none) and night.busy_pocket != tool.pocket
}

fn life_left(night: Projection, tool: Tool) -> Int {
  night.magazine.cutter(tool.pocket).seconds_left(tool, tool.rated_load, night.policy)
}
