// What a hole keeps of the washers and the direction that a bolt was given. tracking.stet keeps it
// up to date.
import json { Json }
import ./geometry { Point }
import ./joint { Fitting, Own, Spot }

pub data OwnFitting {
  spot: Spot,
  own: Own,
  // One bolt's holes share an id, and `home` is where that bolt last stood.
  id: Int? = none,
  home: Point? = none,
  standing: Standing = :sure,
}

pub type Standing =
  // The hole is in the bolt that was given the fitting.
  | sure
  // The hole's bolt shows the fitting, but may not be the one that was given it. The joint is held.
  | doubtful(Doubt)
  // The hole has been moved off that bolt. The fitting counts for nothing here, and only shows
  // where its bolt has gone should the other holes follow. It can't show even that once the hole
  // has been mixed up with another bolt's.
  | aside(mixed_at: Point?)

pub type Doubt =
  // The bolt's holes have left its place, and the doubt ends when they're together again.
  | on_its_way
  // Two bolts could have the fitting, since they were mixed up here. Only the detailer can choose.
  | disputed(at: Point)

pub fn Standing.is_aside(self) -> Bool { self is :aside(_) }

pub fn Standing.is_doubtful(self) -> Bool { self is :doubtful(_) }

// Where the hole was mixed up with another bolt's, if it has been.
pub fn Standing.mixed_at(self) -> Point? {
  match self {
    :sure | :doubtful(:on_its_way) => none
    :doubtful(:disputed(at)) => at
    :aside(at) => at
  }
}

// It's saved in the form that earlier pages wrote, and can read.
pub OwnFitting is StandIn {
  fn stand_in(self) -> SavedFitting {
    standing: SavedStanding = match @standing {
      :sure => :sure
      :doubtful(_) => :doubtful
      :aside(_) => :aside
    }

    SavedFitting {
      spot: @spot,
      own: @own,
      id: @id,
      home: @home,
      standing,
      mixed_at: @standing.mixed_at(),
    }
  }

  fn from_stand_in(take saved: SavedFitting) -> OwnFitting? {
    standing: Standing = match (saved.standing, saved.mixed_at) {
      (:sure, _) => :sure
      (:doubtful, none) => :doubtful(:on_its_way)
      (:doubtful, some(at)) => :doubtful(:disputed(at))
      (:aside, at) => :aside(at)
    }

    OwnFitting { spot: saved.spot, own: saved.own, id: saved.id, home: saved.home, standing }
  }
}

type SavedStanding = sure | doubtful | aside
pub SavedStanding is Json

data SavedFitting {
  spot: Spot,
  own: Own,
  id: Int? = none,
  home: Point? = none,
  standing: SavedStanding = :sure,
  mixed_at: Point? = none,
}

pub SavedFitting is Json {
  version = 2
  fn upgrade(take old: OwnFittingV1) -> SavedFitting {
    own = Own { nut_side: old.fitting.nut_side, washers: old.fitting.washers() }
    SavedFitting { spot: old.spot, own }
  }
}

// A bolt that was saved like this has both its direction and its washers as its own.
data OwnFittingV1 { spot: Spot, fitting: Fitting }
pub OwnFittingV1 is Json
