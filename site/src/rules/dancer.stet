// The three kinds of dancer. A rival's scout dances more slowly than the player can, and a recruit
// dances less well than either.
import random { Rng }
import ./dance { Dance }
import ./hunt { Hunt }
import ./level { Rival }
import ./place { Place }
import ./routine { Manner, Routine }
import ./site { Hollow }
import ./vector { Vector }

pub data Dancer {
  dance: Dance,
  routine: Routine,
  // This is none for a scout, who never tires.
  runs_left: Int? = none,
  // For each step of her flair, this share of idle bees' strolls head for her.
  charm: F64 = 0.0,
  hunt: Hunt = :peaceful,
}

// Her routine is used only for the demonstration, which is staged high enough to clear the
// briefing.
pub fn Dancer.player(oak: Place, edit rng: Rng) -> Dancer {
  routine = Routine(Vector { y: -70.0 }, oak, Manner { sloppiness: 45.0, pause: 0.0 }, edit rng)
  Dancer { dance: Dance(:oak, 40.0), routine, charm: 0.08 }
}

pub fn Dancer.rival(rival: Rival, center: Vector, edit rng: Rng) -> Dancer {
  manner = Manner { sloppiness: 45.0, pause: rival.pause }
  routine = Routine(center, rival.hollow.place, manner, edit rng)
  hunt = rival.hunts_from.map(time => Hunt.due(time)) else :peaceful
  Dancer { dance: Dance(rival.hollow.site, 37.0), routine, charm: 0.03, hunt }
}

pub fn Dancer.recruit(hollow: Hollow, center: Vector, edit rng: Rng) -> Dancer {
  routine = Routine(center, hollow.place, Manner { sloppiness: 130.0, pause: 0.3 }, edit rng)
  Dancer { dance: Dance(hollow.site, 18.0), routine, runs_left: 3 }
}

// Whatever breaks off her dance, she takes it up again from the start of a run.
pub fn Dancer.set_hunt_stage(edit self, stage: Hunt) {
  @hunt = stage
  @routine.start_afresh()
}
