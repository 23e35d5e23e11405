// A plan's buildings and clearances.

import ./geometry { Solid }

pub type BlockKind = building | clearance

// Shoots keep out of both kinds, so they're in one list, with the buildings first.
pub type Obstacles { pub readonly all: List<Solid>, building_count: Size }
  claim @building_count <= @all.size

pub fn Obstacles.new(take buildings: List<Solid>, take clearances: List<Solid>) -> Obstacles {
  Obstacles { building_count: buildings.size, all: buildings + clearances }
}

pub fn Obstacles.buildings(self) -> [Solid] { @all[..@building_count] }
pub fn Obstacles.clearances(self) -> [Solid] { @all[@building_count..] }

// Puts a solid after the others of its kind.
pub fn Obstacles.add(edit self, kind: BlockKind, take solid: Solid) {
  match kind {
    :building => {
      @all.insert(@building_count, solid)
      @building_count += 1
    }
    :clearance => @all.push(solid)
  }
}
