// Lights a scene and its leaves without a plan, for the tests of the light and of shadows.

import ../geometry { Point }
import ../leaves { Leaves }
import ../light { Scene }
import ../sky { Light, Sky, Sun }
import ../spot_shade { Canopy, SpotCrowns, SpotShade }
import ../twig_shade { TwigShade }

pub type Target = twigs | spots

// A scene, and a list of leaves for each tree in it.
pub data Garden { scene: Scene, cube_size: i32 = 500, trees: List<List<Leaves>> = [] }

pub fn Garden.light_on(self, target: Target, points: [Point], sky: Sky) -> List<Light> {
  match target {
    :twigs => @scene.light_on(points, sky, TwigShade(@cube_size, @trees))
    :spots => {
      crowns = SpotCrowns(@cube_size, @trees.map(leaves => Canopy { leaves }))
      @scene.light_on(points, sky, SpotShade { crowns, in_leaf: @trees.map(_ => 1.0) })
    }
  }
}

pub fn Garden.hours_at(self, target: Target, at: Point, suns: [Sun]) -> F64 {
  @light_on(target, [at], Sky(suns))[0].hours
}

// Returns a spot's hours where there are no leaves.
pub fn hours_at(scene: Scene, at: Point, suns: [Sun]) -> F64 {
  Garden { scene }.hours_at(:spots, at, suns)
}
