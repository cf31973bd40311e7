// The starts that an activity's links leave it, with the others where they're planned. A link to an
// activity that has no start yet rules nothing out.
import graph
import ./missions { Link, Mission }
import ./safety { may_follow }
import ./units { Minute }

// The starts in its window that keep its own waits.
pub fn starts_after(mission: Mission, planned: [Minute?], at: Size) -> List<Int> {
  require planned.size == mission.activities.size and at < planned.size

  // None that the rules allow is left out.
  claim every start in mission.activities[at].earliest_start
      ..mission.activities[at].latest_start() + 1 {
    if may_follow(mission, planned, mission.activities[at], start) { result.has(start) }
  }

  activity = mission.activities[at]
  activity.starts().filter(start => activity.after.all(link => {
    planned[link.activity] is not some(earlier) or is_kept(mission, link, earlier, start)
  }))
}

// Those of them that keep its follow-ups' waits too.
pub fn open_starts(mission: Mission, planned: [Minute?], at: Size) -> List<Int> {
  var open = starts_after(mission, planned, at)
  for follower_at, follower in mission.activities {
    later = planned[follower_at] else continue
    link = follower.after.first_where(link => link.activity == at) else continue
    open.retain(start => is_kept(mission, link, start, later))
  }

  open
}

// These activities, and those of `among` that a run of links joins them to, in either direction.
pub fn linked_with(mission: Mission, these: [Int], among: [Int]) -> Set<Int> {
  graph.reachable(these, at => among.filter(other => {
    mission.activities[at].follows(other) or mission.activities[other].follows(at)
  }))
}

// An activity, and then all that it needs which has no start.
pub fn with_missing_needs(mission: Mission, planned: [Minute?], at: Size) -> List<Int> {
  claim result.has(at)

  [at] + mission.activities[at].needs.keys().filter(need => planned[need] is none)
}

fn is_kept(mission: Mission, link: Link, earlier: Int, later: Int) -> Bool {
  wait = later - earlier - mission.activities[link.activity].minutes
  link.min_wait <= wait and (link.max_wait is not some(most) or wait <= most)
}
