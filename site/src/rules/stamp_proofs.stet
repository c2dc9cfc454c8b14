// Shows that stamping never leads a player astray. None of this is built.
import ./division { Division }
import ./pose { Pose }
import ./rival_proofs { extends, is_within }
import ./slab { Slab }
import ./work { Work }

// The cherry has been placed, and the cuts, the sketch and the stamps all agree with a solution.
spec fn is_right_so_far(work: Work, slab: Slab, solution: Division) -> Bool {
  solution.divides(work.cut_slab(slab))
    and extends(solution.cutter, work.sketch.cutter, [])
    and is_within(work.poses(), solution.poses)
}

// So if the cutter fits a chip in only one way, that's how its cookie really lies.
pub proof fn the_true_way_is_never_ruled_out(
  work: Work,
  slab: Slab,
  solution: Division,
  pose: Pose,
) {
  require is_right_so_far(work, slab, solution) and solution.poses.has(pose)
  claim work.ways_at(slab, pose.chip).has(pose)

  rival_proofs.a_part_fits(solution.cutter, work.sketch.cutter, work.cut_slab(slab), pose)
  prove Pose.all_at(pose.chip).has(pose)
  prove every other in work.poses() {
    if other != pose { not work.sketch.cutter.overlaps(pose, other) }
  } by {
    prove not solution.cutter.overlaps(pose, other)
  }
}
