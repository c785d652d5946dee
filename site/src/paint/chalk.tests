import ../input/grip { Grip }
import ../rules/space { Spot }

test "a dip or a rise is chalked out to its arrow" {
  at = Spot { x: each(0, 9), y: 3, layer: each(space.front, space.back) }
  arrow = Grip { at, length: 1, open: [], behind: none }.handle(at.through())
  [from, to] = course(Run { from: at, to: at.moved(at.through(), 1) })
  expect from == point_of(at) and to.distance_to(arrow) <= 0.005
}
