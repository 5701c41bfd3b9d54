// A model of what becomes of a folder as its move's records change, and the laws that it obeys.
// This file is only here for its proofs.
//
// A move starts sound, and each write keeps it so. The laws therefore hold after any number of
// steps, cancellations, sweeps and lost writes, in any order.

import ./moving/protocol { Records, can_follow, next_step }

// What one volume has of the folder. `hidden` and `visible` are both the whole of it.
pub type Holding = nothing | part | hidden | visible

pub spec data World { records: Records, source: Holding, target: Holding }

// What each volume holds once its record has changed.
pub spec fn World.after(self, now: Records) -> World {
  source: Holding = if now.source == :handed_over {
    :hidden
  } else if @records.source == :handed_over {
    :nothing
  } else {
    @source
  }

  target: Holding = match now.target {
    some(:copying) => :part
    some(:complete) => :hidden
    some(:published) => :visible
    else => if @records.target is some(:copying | :complete) { :nothing } else { @target }
  }

  World { records: now, source, target }
}

pub spec fn World.is_sound(self) -> Bool {
  match (@records.source, @records.target) {
    (some(:offered | :withdrawn), none | some(:swept)) =>
      @source == :visible and @target == :nothing
    (some(:offered | :withdrawn), some(:copying)) => @source == :visible and @target == :part
    (some(:offered | :withdrawn), some(:complete)) => @source == :visible and @target == :hidden
    (some(:handed_over), some(:complete)) => @source == :hidden and @target == :hidden
    (some(:handed_over), some(:published)) => @source == :hidden and @target == :visible
    (none, some(:published)) => @source == :nothing and @target == :visible
    (none, none) => (@source, @target) is (:visible, :nothing) | (:nothing, :visible)
    else => false
  }
}

pub proof fn a_move_starts_sound(world: World) {
  require world.records == Records { source: :offered, target: none }
  require world.source == :visible and world.target == :nothing
  claim world.is_sound()
}

pub proof fn each_write_keeps_it_sound(world: World, now: Records) {
  require world.is_sound() and can_follow(world.records, now)
  claim world.after(now).is_sound()
}

pub proof fn the_folder_is_never_lost_or_seen_twice(world: World) {
  require world.is_sound()
  claim world.source is :hidden | :visible or world.target is :hidden | :visible
  claim not (world.source == :visible and world.target == :visible)
}

pub proof fn recovery_leaves_one_visible_folder(world: World) {
  require world.is_sound()

  spec step = next_step(world.records.source, world.records.target)
  claim step != :mismatch
  claim if step == :done { (world.source == :visible) != (world.target == :visible) }
  claim if step == :done { world.source == :nothing or world.target == :nothing }
}

// Once a move is swept, each write leaves it swept, withdrawn or ended, with the folder in place.
pub proof fn a_swept_move_can_only_retreat(world: World, now: Records) {
  require world.is_sound() and can_follow(world.records, now)
  require world.records.target == :swept or world.records.source == :withdrawn
  claim now.target == :swept or now.source == :withdrawn or now.are_absent()
  claim world.after(now).source == :visible and world.after(now).target != :visible
}

// This holds of any two records, even those of an out-of-date copy of a volume. The one exception
// is a sweep, which only drops a copy that's incomplete.
pub proof fn nothing_is_deleted_unless_the_other_volume_says_so(world: World, now: Records) {
  require can_follow(world.records, now)
  claim if world.source != :nothing and world.after(now).source == :nothing {
    world.records.target == :published
  }

  claim if world.target != :nothing and world.after(now).target == :nothing {
    world.records.source == :withdrawn
      or (world.records.target == :copying and now.target == :swept)
  }
}
