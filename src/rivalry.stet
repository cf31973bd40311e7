// Says when heaters may have to compete for power, which is when the planner's drops and shortfalls
// are only a best effort.
import ./missions { Mission }
import ./schedules { motor_milliwatts, spare_after_motors }
import ./units { Minute }

// Two or more zones may need heat, and in some minute they couldn't all be warmed at once, beside
// the motors at these starts and those of the dropped activity.
pub spec fn may_compete(mission: Mission, starts: [Minute?], dropped: Size) -> Bool {
  require starts.size == mission.activities.size and dropped < starts.size

  // It takes two zones that activities use to excuse a drop or a shortfall.
  claim if result {
    any first in 0..mission.zones.size {
      any second in 0..mission.zones.size {
        first != second
          and (any activity in mission.activities { activity.uses_zone(first) })
          and any activity in mission.activities { activity.uses_zone(second) }
      }
    }
  }

  rivals = range_list(0, mission.zones.size).filter(zone => may_need_heat(mission, zone))
  wanted = rivals.sum(zone => mission.zones[zone].warm_power.units)
    + mission.activities[dropped].motor_power.units
  rivals.size >= 2 and any minute in 0..mission.minutes() {
    wanted + motor_milliwatts(mission, starts, minute) > mission.power_limit.units
  }
}

// An activity uses the zone, and it starts the day too cold for one of its joints, or the air gets
// that cold. A joint that no activity moves needs no margin.
fn may_need_heat(mission: Mission, zone: Size) -> Bool {
  require zone < mission.zones.size

  is_used = mission.activities.any(activity => activity.uses_zone(zone))
  is_used and mission.joints.any(joint => {
    if joint.zone != zone { return false }
    moves = mission.activities.any(activity => activity.joints.has(joint))
    lowest = joint.min_with(if moves { mission.margin } else { 0 })
    mission.zones[zone].start_temperature < lowest or mission.air.any(air => air < lowest)
  })
}

pub fn finds_rivalry(mission: Mission, starts: [Minute?], dropped: Size) -> Bool {
  require starts.size == mission.activities.size and dropped < starts.size
  claim result == may_compete(mission, starts, dropped)

  rivals = mission.zone_positions().filter(zone => may_need_heat(mission, zone))
  wanted = rivals.sum(zone => mission.zones[zone].warm_power.units)
    + mission.activities[dropped].motor_power.units
  rivals.size >= 2 and spare_after_motors(mission, starts).any(spare => spare.units < wanted)
}
