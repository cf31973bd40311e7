// Plans for whole days on the example's rover.
import ../mission_file
import ../missions { Activity, Mission, with_needs }
import ../planner { make_plan }
import ../samples { following }
import ../units { Minute, Power, TimeOfSol, WattMinutes }

const example: [u8] = embed "../../examples/sol.json"

// It has no battery limit.
fn sol(activities: [Activity]) -> Mission {
  Mission { ..mission_file.parse(example), activities: with_needs(activities), battery: none }
}

fn at(time: Str) -> Minute { (TimeOfSol.read(time) else panic("it's a time")).minute }

// It has priority 1.
fn work(
  minutes: Minute,
  motor_power: Power,
  joints: [Str],
  from: Str = "00:00",
  to: Str = "24:40",
) -> Activity {
  Activity {
    name: joints.join(" and "),
    priority: 1,
    minutes,
    motor_power,
    joints: sol([]).joints.filter(joint => joints.has(joint.name)),
    earliest_start: at(from),
    latest_end: at(to),
  }
}

fn watt_hours(amount: WattMinutes) -> WattMinutes { amount * 60 }

test "a battery that's enough keeps a follow-up whose heater takes turns with its need's" {
  unstow = Activity { ..work(10, 10, ["shoulder"], "08:07", "08:27"), priority: 3 }
  drive = following(work(20, 90, ["drive"], to: "08:37"), 0, max: 30)
  mission = sol([unstow, drive])
  battery = watt_hours(each(164.734, 175, 183))
  expect make_plan(Mission { ..mission, battery }).dropped.is_empty()
}

test "a battery that's enough keeps two activities that both have to move for it" {
  mission = sol([
    work(90, 10, ["shoulder", "steering"], to: "06:55"),
    work(90, 25, ["steering"], "05:55", "08:35"),
  ])
  battery = watt_hours(each(300.467, 305))
  expect make_plan(Mission { ..mission, battery }).dropped.is_empty()
}

test "a drive ends early enough for its follow-up to warm up" {
  drill = following(work(60, 90, ["drill"], to: "16:00"), 0)
  mission = Mission { ..sol([work(180, 110, ["drive"]), drill]), power_limit: 120 }
  expect make_plan(mission).dropped.is_empty()
}

test "another activity moves aside for a chain that needs a pause" {
  drill = following(work(60, 90, ["drill"], to: "16:00"), 1)
  activities = [work(120, 110, ["pan"]), work(180, 110, ["drive"]), drill]
  mission = Mission { ..sol(activities), power_limit: 120 }
  expect make_plan(mission).dropped.is_empty()
}

test "two activities share a warm-up, though both have to move for it" {
  mission =
    sol([work(20, 90, ["steering"], to: "04:55"), work(20, 10, ["drive"], "03:55", "09:25")])
  plan = make_plan(mission)
  expect plan.dropped.is_empty() and plan.schedule.energy(mission) <= watt_hours(137.334)
}

test "a lesser activity that the battery can't pay for as well costs no greater one its place" {
  unstow = Activity { ..work(10, 10, ["shoulder"], "08:07", "08:27"), priority: 3 }
  drive = following(work(20, 90, ["drive"], to: "08:37"), 0, max: 30)
  look = Activity { ..work(60, 30, ["pan"]), priority: 9 }
  mission = Mission { ..sol([unstow, drive, look]), battery: watt_hours(165) }
  expect make_plan(mission).dropped.map(loss => loss.activity) == [2]
}

test "with twenty activities, a battery that's enough still keeps them all" {
  unstow = work(10, 10, ["shoulder"], "08:07", "08:27")
  drive = following(work(20, 90, ["drive"], to: "08:37"), 1, max: 30)
  looks = List.filled(18, work(1, 0, ["pan"], "14:00", "14:18"))
  mission = Mission { ..sol([drive, unstow] + looks), battery: watt_hours(164.734) }
  expect make_plan(mission).dropped.is_empty()
}
