// Tells early that the battery can't pay for more activities. Most of a tight battery's activities
// are like that, and it would take far longer to find their best starts.
import ./drafts { Draft }
import ./fits { lone_fits }
import ./missions { Mission }
import ./pricing { least_heats, lowest_offer, rough_heat }
import ./units { WattMinutes, smallest_energy }
import ./waits { starts_after }

// Whether the battery would pay for these activities, if nothing needed heat.
pub fn pays_for_motors(mission: Mission, these: [Int]) -> Bool {
  mission.can_afford(mission.motor_energy_of(these))
}

// Whether it's sure not to pay for more activities at any starts, with the draft's own staying put.
pub fn is_out_of_reach(mission: Mission, draft: Draft, added: [Int]) -> Bool {
  battery = mission.battery else return false
  heats = least_heats(mission, draft.starts, mission.zone_positions())
  var left = battery - heats.sum() - mission.motor_energy_of(draft.running(mission) + added)

  // They may share their heat, so only one of them is charged for each zone.
  var charged = List<Int>()
  for at in added {
    zones = mission.zones_of(at)
    if left < 0 or zones.any(zone => charged.has(zone)) { continue }
    left -= heat_added(mission, draft, at, heats, left) else return true
    charged.extend(zones)
  }

  left < 0
}

// An activity adds at least this much to the draft's `heats`, wherever it starts. It's none if no
// start fits. There's no need to count much past what's `left`.
fn heat_added(
  mission: Mission,
  draft: Draft,
  at: Size,
  heats: [WattMinutes],
  left: WattMinutes,
) -> WattMinutes? {
  fits = lone_fits(mission, draft, at, starts_after(mission, draft.starts, at))

  // The guess only sets the caps, so its air makes no difference.
  guess = (try fits.min_by(fit => fit.energy)).lead_start()
  starts = fits.map(fit => fit.lead_start())
  zones = mission.zones_of(at)

  // The battery does pay for exactly what's left, so a cap has to be above that to rule anything
  // out.
  too_much = left + smallest_energy
  caps = zones.map(zone => {
    min(rough_heat(mission, draft.starts, at, guess, zone), heats[zone] + too_much)
  })

  offer = lowest_offer(mission, draft.starts, at, starts, zones, caps).offer
  offer.energy - zones.sum(zone => heats[zone])
}
