# grasp
This Stet package finds where a two-jaw gripper can hold a flat part without slipping. You give it the part's outline, two rough contacts and the gripper. It slides the contacts along the outline until both are inside the friction cone, and the opening between them fits the gripper's stroke.

## Getting a grasp
Add the package to your project with `stet add DIR local/grasp`, where DIR is this folder. This program then grips an oval part:

```stet
import local/grasp { Gripper, Outline, Point, Stall }

fn main() {
  outline = Outline([
    Point { x: 30.0, y: 0.0 },
    Point { x: 0.0, y: 20.0 },
    Point { x: -30.0, y: 0.0 },
    Point { x: 0.0, y: -20.0 },
  ])

  gripper = Gripper { friction: 0.3, min_opening: 10.0, max_opening: 50.0 }
  first = outline.nearest(Point { x: 12.0, y: 18.0 })
  second = outline.nearest(Point { x: 5.0, y: -22.0 })

  found = grasp.refine(outline, first, second, gripper) catch Stall(stall) {
    Console.print("no grasp here: {stall}")
    return
  }

  margin = found.margin.to_degrees()
  Console.print("open to {found.opening.to_fixed(1)}, with {margin.to_fixed(1)} degrees to spare")
}
```
It prints `open to 39.2, with 6.6 degrees to spare`. For a longer example, `stet run demo/main.stet` tries three grippers on one part.

An `Outline` is a smooth closed curve through your points (a centripetal Catmull-Rom spline). The points may be in any unit, and may run either way round. If they make no outline, you get an `OutlineError` that says why.

A `Position { segment, fraction }` is a place on the outline. Segment i starts at `outline.points[i]`, any index wraps, and the fraction runs from 0 to 1. `outline.nearest(point)` finds the position nearest to a point. `outline.contact(position)` gives the `Contact` there, which has its wrapped `position`, its `point` and its inward unit `normal`.

`refine` returns a `Grasp`, which has the contacts `first` and `second`, the `opening` between them, and a `margin`. The margin is the angle in radians that the worse contact has left inside its cone. Starts that are already a grasp stay where they are. A call can also fail in three ways:
- A `Stall` means that no grasp was found. Its `limit` is `:friction_cone`, `:stroke` or `:clearance`, and its `nearest` is the nearest miss, with contacts, an opening and a margin.
- An `OnLoop` means that a jaw at its `contact` would be inside the part, on a loop where the outline crosses itself. You also get one if the only contacts that held had a jaw in a *cut* of no width, such as joins a window to the edge. Mend the outline there, or try other starts.
- A `GripperError` means that the friction, the stroke or the clearance is bad, and `SameStart` means that both starts are at one point.

## Corners
To make some points sharp, list their indexes as `corners`, in any order. This program grips a rectangular plate, and also uses the clearance and squaring, which are described next.

```stet
import local/grasp { Gripper, Outline, Point }

fn main() {
  points = [
    Point { x: 0.0, y: 0.0 },
    Point { x: 80.0, y: 0.0 },
    Point { x: 80.0, y: 30.0 },
    Point { x: 0.0, y: 30.0 },
  ]

  plate = Outline(points, corners: [0, 1, 2, 3])
  gripper = Gripper { friction: 0.3, min_opening: 10.0, max_opening: 50.0, clearance: 5.0 }
  first = plate.nearest(Point { x: 10.0, y: 0.0 })
  second = plate.nearest(Point { x: 15.0, y: 30.0 })

  found = grasp.refine(plate, first, second, gripper, squared: true)
  if found.is_squared {
    Console.print("squared at x = {found.first.point.x}, open to {found.opening}")
  }
}
```
It prints `squared at x = 40, open to 30`.

A *side* runs from one corner to the next. If it's a single segment, it's a straight line, and is called *straight*. At a corner, a position has the normal of the segment that it names.

Straight sides come with a promise, so long as the outline doesn't cross itself. If both starts are on straight sides that have a grasp with room to spare, you get a grasp on those sides. Otherwise, you get some grasp if two straight sides have one with room to spare, where each is a start's side or next to it. *Room to spare* is a tenth of a degree in the cone, and a thousandth of the opening in the stroke and in the clearance. The outline may touch itself, but the promise leaves out any side that another runs along, since a jaw is never put in a cut.

## Clearance
A gripper's `clearance` is how far each contact must stay, in a straight line, from both corners of its own side. Starts that are too near are moved. The default is 0, which keeps a contact off a corner but lets it be very near one, so give at least half the width of a jaw.

## Squaring
A grasp that holds may still be askew, and flat jaws then twist the part as they close. The plate's starts above are 9.5 degrees askew, and would stay so without `squared: true`.

Squaring begins from the grasp that you'd get without it. It needs both contacts to be on straight sides that are parallel to within one degree. The *overlap* is the stretch of the first contact's side from which a line along its inward normal meets the second's side. The first contact moves to the middle of the overlap, and the second to where that line meets its own side. A grasp that is already there counts as squared.

**Check `is_squared`.** It's false, and you get the same grasp as without asking, in these cases:
- A side is curved, the sides aren't parallel, or they have no overlap of any length.
- The squared contacts wouldn't be a grasp. Squaring usually narrows the opening, so it may no longer fit the stroke.
- The grasp would have to move, and the outline is nearer than the clearance straight behind either squared jaw.

## The tolerance
In a drawing or a scan, the end of one edge and the start of the next often differ slightly. A curve through both would have a kink that seems to hold a jaw. So a point is left out if it's within the *tolerance* of the last one that was kept, and so are last points that are as near to the first. If it was a corner, the point that it was too near becomes one. `outline.points` has the points that were kept, and `outline.corners` has indexes of those.

The default tolerance is a millionth of the points' width or height, whichever is larger. You can give any finite length from 0 up, as in `Outline(points, tolerance: 0.01)`. It only chooses which points are kept.

Make it larger than the worst slip between two points that are meant to be one, such as 0.005 if your coordinates are rounded to 0.001. Keep it well below the smallest real feature, or the outline may change shape or be rejected. Give 0 if the points are exact and their details are very fine, as on a sliver or with several million points.

## Limits
**The search is local.** Apart from the promise on straight sides, a stall doesn't mean that the part has no grasp, so try other starts. A wider stroke or more friction can occasionally lose a grasp. The search stops at the first grasp that holds, so the margin may be small. For a safety factor, pass less friction than you have.

**How you draw the part matters.**
- Give a straight edge as just its two corners. With points between them it doesn't count as straight, and if those are corners too, each piece is a side with its own clearance.
- A round part that's drawn as many short sides usually stalls, so give it with no corners.
- Put points close together along a thin wall or a narrow notch, or the curve may bulge across the gap and cross itself. That isn't rejected, but near the crossing you may get an `OnLoop`, or an opening that isn't the part's.
- Smooth a noisy scan first, since the tolerance doesn't. A ripple can trap the contacts, or give a grasp that slips on the real part.

**The jaws have no size, apart from the clearance.** Nothing checks that they can reach the contacts, which may slide into a slot. Squaring looks along one line behind each jaw, and doesn't see what's beside that line. A grasp that it doesn't move isn't checked for room at all.

**Squaring has two more limits.** It may move a grasp from solid material to across a gap, as on a fork. Rounding decides whether a part that is exactly at a limit is squared.

**Time isn't limited on an outline with no corners.** `refine` typically takes 0.1 ms to find a grasp there and 0.3 ms to stall, even with a million points, but a rare call on a very thin spike or sliver takes seconds. Making an outline that large takes about 0.25 s. `nearest` on it takes 0.1 s, or 5 s if the whole outline is equally near, as it is from a disc's center.

**The steps are limited on an outline with corners.** With up to 20 points, any answer comes within a quarter of a second. That very rarely costs a grasp, mostly on a long thin spike, and never a promised one. A grasp typically takes under 1 ms and a stall 3 ms, or 30 ms with a million corners.

**Two mistakes cause a panic.** They are a fraction outside 0 to 1, and a point for `nearest` that isn't finite.

## What's proved
The proofs are about the angles and distances that 64-bit floats give. Points are "the same" if they're within rounding, which NOTES.md defines.

**Every grasp is checked before it's returned,** and it's proved that none skips these checks, whether or not it's squared. Both contacts are inside the friction cone, and on an outline with corners, not only by rounding. The opening fits the stroke. Neither contact is on a corner of its side, or nearer to one than the clearance. Neither was found to be on a loop or in a cut. If squaring moved the grasp, no outline was found within the clearance behind either jaw.

The rest is proved for every input.

**Answers.** Each contact of a grasp or a stall is the one that `outline.contact` gives, and the opening and the margin are theirs. Input is refused exactly when the gripper is bad or the starts are the same, and for the right reason. Other starts that pass the checks above are returned where they are, unless they're squared. An `OnLoop` names a contact that was found to be on a loop or in a cut.

**Stalls.** A stall names the first limit that its nearest miss doesn't meet: the cone, then the stroke, then the clearance. It never names the clearance on an outline with no corners. Unless your starts held only by rounding, neither does the nearest miss, and it's no worse than they were. If they were outside the cone, it's no further outside. If they were inside, so is it, and its opening fits the stroke or is no further from it than theirs.

**Squaring.** A grasp says that it was squared only if you asked. Asking never costs a grasp, moves a contact to another segment, or changes a failure. A grasp that isn't squared is exactly the one that you'd get without asking.

**Outlines.** An outline is rejected if it has fewer than three points, or a coordinate that isn't finite. After that, it's rejected for its tolerance, and then for the first bad corner, exactly when those are bad. An accepted outline has no two neighbors within the tolerance. If none of yours were within that or within rounding, it has all your points and just your corners. Its corners are rising indexes of its points. Those points and corners alone give the same outline again, with a tolerance of 0 or the one that you gave.

**Every call.** Each segment index that you get back is in range. Nothing panics, apart from the two mistakes above. Every call ends, since each gradient step is checked for progress, but the proofs put no useful limit on time.

## What's only tested
**The curve.** The proofs take its points and normals as given. Tests check that it matches the textbook spline, or the polygon if every point is a corner, and that `nearest` finds the nearest position. They check that points and normals are finite, and that normals point into the part, even on deep notches, thin walls and slivers.

**That a grasp is real.** Tests check that it obeys Coulomb's law of friction, and that it holds on the exact polygon, even at a wedge's tip or across a foil. Finding loops, cuts and the outline behind a jaw is only tested, and so is that sound parts get no `OnLoop`.

**That a grasp is found.** The proofs promise one only if your starts already are one. Tests check the promise on straight sides, the gradient, and that the steps reach a grasp that is near, without crawling. They check that a stall names the clearance when only that is in the way, and that with no clearance, neither a stall's nearest miss nor its starts have room to spare.

**Squaring.** Which grasps are squared, and where they end up, is tested against a model.

**Which points are kept.** Tests check which near repeats are left out, which points get their corners, and the size of the default tolerance. They check that degenerate outlines are rejected and sound ones accepted, and that the end of a segment is the same point as the start of the next.

**Smooth outlines and time.** Tests check that the clearance changes no answer on an outline with no corners, and that a sample of those answers stays the same. `stet test --scripts` holds 1,200 calls on outlines with corners to the quarter of a second.
