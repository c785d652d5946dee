// All that a canvas shows, as a plain value, so that it's painted again only when that changes.
import ../rules/order { Glows }
import ../rules/space { Grid }
import ../rules/tube { Tube }

pub type Scene = | sign(tube: Tube, glows: Glows)

pub fn Scene.grid(self) -> Grid {
  match self {
    :sign(tube, _) => tube.grid
  }
}
