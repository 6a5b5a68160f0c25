// The poses that a climber has used. A stuck climber tries many ways that begin alike, and finding
// their poses again would be nearly all of that work.

import ./body { Limb }
import ./posture { Climber, Pose }
import ./route { Stance }

pub type PoseBook { pub readonly climber: Climber, known: Map<(Stance, Limb?), Pose?> = Map() }
  claim every key, pose in @known { pose == @climber.easiest_pose(key.0, key.1) }

pub fn PoseBook.new(climber: Climber) -> PoseBook { PoseBook { climber } }

pub fn PoseBook.easiest(edit self, stance: Stance, idle: Limb? = none) -> Pose? {
  claim result == @climber.easiest_pose(stance, idle)

  if @known.get((stance, idle)) is some(pose) { return pose }

  pose = @climber.easiest_pose(stance, idle)
  @known[(stance, idle)] = pose
  pose
}
