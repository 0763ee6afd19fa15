// Decides which departures affect a bearing wall, and so need an engineer.
import ./bearing { BearingWall }
import ./findings { Finding }
import ./site { Site }

// What a finding has to say about a bearing wall.
pub type Effect = removed | moved

pub fn effect_on(site: Site, finding: Finding, wall: BearingWall) -> Effect? {
  (before, after) = (site.plan.room_of[wall.before], site.plan.room_of[wall.after])
  if before == after and finding.planned.has(before) { return :removed }

  has_moved = finding.walls.any(moved => {
    moved.axis == wall.axis and moved.before.room == before and moved.after.room == after
  })

  if has_moved { :moved } else { none }
}
