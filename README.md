# grasp
A Stet package that finds where a two-jaw gripper can hold a flat part without slipping. Give it the part's outline, two rough contacts and the gripper. It slides both contacts along the outline by gradient steps, until both normals lie inside the friction cone and the opening fits the stroke. The outline may have sharp corners, which the jaws keep clear of.

Add it to your project with `stet add DIR local/grasp`, where DIR is this folder.

```stet
import local/grasp { Gripper, Outline, Point, Stall }

fn main() {
  outline = Outline([
    Point { x: 30.0, y: 0.0 },
    Point { x: 0.0, y: 20.0 },
    Point { x: -30.0, y: 0.0 },
    Point { x: 0.0, y: -20.0 },
  ])

  gripper = Gripper { friction: 0.3, min_opening: 10.0, max_opening: 50.0 }
  first = outline.nearest(Point { x: 12.0, y: 18.0 })
  second = outline.nearest(Point { x: 5.0, y: -22.0 })

  found = grasp.refine(outline, first, second, gripper) catch Stall(stall) {
    match stall.limit {
      :friction_cone => Console.print("it would slip here")
      :stroke => Console.print("the part is {stall.nearest.opening.to_fixed(1)} across here")
      :clearance => Console.print("a jaw would be too near a corner")
    }

    return
  }

  margin = found.margin.to_degrees()
  Console.print("open to {found.opening.to_fixed(1)}, with {margin.to_fixed(1)} degrees to spare")
}
```
This prints `open to 39.2, with 6.6 degrees to spare`. demo/main.stet tries three grippers on one part. Build it with `stet build demo/main.stet -o tmp/demo`, and run `tmp/demo`.

| Name | What it is |
|-|-|
| `Outline(points)` | The closed curve through the points, in either direction and any unit. A point that almost repeats its neighbor is left out, and `outline.points` has the rest. It fails with an `OutlineError`. |
| `Outline(points, tolerance: 0.01)` | The same, with your own limit on how near a repeat is. See below. |
| `Outline(points, corners: [0, 1, 4])` | The same, with sharp corners at those indexes of your list, in any order. `outline.corners` has them as indexes of `outline.points`, rising. |
| `Gripper { friction, min_opening, max_opening, clearance }` | The `clearance` is how far a jaw must stay from the corners of its side, and how much room squaring must leave behind it. It's 0 if you leave it out. |
| `Position { segment, fraction }` | A place on the outline. Segment i starts at `outline.points[i]`, any index wraps, and the fraction is from 0 to 1. |
| `outline.nearest(point)` | The position nearest to a finite point. |
| `outline.contact(position)` | The `Contact` there: its wrapped `position`, its `point` and its inward unit `normal`. |
| `refine(outline, first, second, gripper)` | Returns a `Grasp`, or fails with a `Stall` or an `OnLoop`. Bad input fails with a `GripperError` or `SameStart`. |
| `refine(outline, first, second, gripper, squared: true)` | The same, but a grasp on parallel flats is straightened and centered. See below. |
| `Grasp` | The contacts `first` and `second`, the `opening` between them, and the `margin`: the angle in radians that the worse contact has left inside its cone. `is_squared` says whether it was squared. |
| `Stall` | The `limit`, which is `:friction_cone`, `:stroke` or `:clearance`, and the `nearest` miss, with contacts, an opening and a margin like a grasp's. |
| `OnLoop` | The steps ended on a loop where the outline crosses itself, so a jaw at its `contact` would be inside the part. Or the only contacts that held had it in a cut of no width. Mend the outline there, or try other starting contacts. |

- **The curve is smooth, except at the corners that you name.** It's a centripetal Catmull-Rom spline, so four points make a rounded shape, and not a rectangle, unless you say that they're corners. Along a thin wall or a narrow notch, put them close together, or the curve may bulge across the gap and cross itself. That isn't rejected, but near the crossing you may get an `OnLoop`, or an opening that isn't the part's.
- **The search is local.** A stall doesn't mean that the part has no grasp, so try other starting contacts. It doesn't check that the jaws have room to reach the contacts, which may slide into a slot.
- **It stops at the first grasp that holds,** so the margin may be small. For a safety factor, pass less friction than you have.

`refine` typically takes 0.1 ms to find a grasp and 0.3 ms to stall, even with a million control points. Making that outline takes about 0.25 s, and `nearest` on it 0.1 s, or 5 s if the whole outline is equally near, as it is from a disc's center. With corners, a grasp typically takes under 1 ms and a stall 3 ms, or 30 ms with a million corners, since the search has up to nine starts. The steps from each are limited, so that with up to 20 points, any answer comes within a quarter of a second. The slowest that was found took 0.07 s. The limit very rarely costs a grasp, mostly on a long thin spike, and never one that is promised below.

## Corners and clearance
```stet
plate = Outline(
  [Point { x: 0.0, y: 0.0 }, Point { x: 80.0, y: 0.0 }, Point { x: 80.0, y: 30.0 }, Point { x: 0.0, y: 30.0 }],
  corners: [0, 1, 2, 3],
)
gripper = Gripper { friction: 0.3, min_opening: 10.0, max_opening: 50.0, clearance: 5.0 }
```
A segment between two corners is a straight line. A *side* runs from one corner to the next, and is *straight* if it's a single segment. At a corner, a position has the normal of the segment that it names. A corner that's left out as a near repeat passes its mark to the point that it was too near.

Both contacts of a grasp are at least the clearance, in a straight line, from both corners of their own sides, and are never on one. Starts that are too near are moved. With no clearance, a contact may be very near a corner, so give at least half the width of a jaw. But contacts on a corner that have room to spare in the cone and the stroke are then moved off it, and never end as a stall.

A corner doesn't trap the contacts, so long as the outline doesn't cross itself:
- If both starts are on straight sides that have a grasp with room to spare, you get a grasp on those sides. It's worked out directly, with no steps.
- Otherwise, take each start's side and the two next to it. If two straight sides, one from each three, have a grasp with room to spare, you get a grasp.
- Room to spare is a tenth of a degree in the cone, and a thousandth of the opening in the stroke and in the clearance.

The outline may touch itself, as it does where a window is joined to the edge by a cut of no width. A jaw is never in such a cut, so those promises leave out any side that another runs along.

Along curved sides, and further than one corner away, the search is still local. So **give a straight edge as just its two corners.** With points between them it doesn't count as straight, and if those are corners too, each piece is a side with its own clearance.

## Squaring a grasp
A grasp that holds may still be askew, and flat jaws then twist the part as they close. Ask for it to be squared, here with the plate and the gripper above:
```stet
(first, second) = (plate.nearest(Point { x: 10.0, y: 0.0 }), plate.nearest(Point { x: 15.0, y: 30.0 }))
found = grasp.refine(plate, first, second, gripper, squared: true)
if found.is_squared {
  Console.print("squared at x = {found.first.point.x}, open to {found.opening}")
}
```
This prints `squared at x = 40, open to 30`. Without `squared: true`, those starts hold and stay where they are, 9.5 degrees askew.

Squaring begins from the grasp that you'd get without it. It applies if both contacts are on straight sides that are *parallel*, which means that their normals are opposite to within one degree. The *overlap* is the stretch of the first contact's side from which a line along its inward normal meets the second's side. The first contact moves to the middle of the overlap, and the second to where that line meets its own side. You get the opening and the margin of the new contacts. A grasp that was already there counts as squared.

**Check `is_squared`.** It's false, and you get the grasp that you'd get without asking, if:
- a side is curved, the sides aren't parallel, or there's no overlap of any length.
- the squared contacts would be outside the cone or the stroke, too near a corner, or on a loop. Squaring usually narrows the opening, so a part that only fills the smallest opening when it's held askew stays askew.
- a line straight out of the part from either squared contact, along its normal, meets the outline again nearer than the clearance. A grasp that was already there still counts as squared.

**That line is the only check of a jaw's room.** It doesn't see what's beside the line, or whether the jaw can get there, and a grasp that squaring doesn't move isn't checked at all.

Stalls, loops and refusals are the same whether or not you ask.

## Choosing a tolerance
In a drawing or a scan, the end of one edge and the start of the next often differ slightly. A curve through both would have a kink that seems to hold a jaw. So a point is left out if it's no further than the tolerance from the last point that was kept, and so are last points that are as near to the first.

The tolerance is a length in the points' unit, and must be finite and at least 0. If you give none, it's a millionth of the larger of the points' width and height, which is 0.00008 on a part that is 80 across.
- **Make it larger than the worst slip** between two points that are meant to be one. If your coordinates are rounded to 0.001, or your scanner is only that accurate, the default is too small for such a part, so give about 0.005.
- **Keep it well below the smallest real feature,** such as a thin wall's thickness or the spacing of points round a tight corner. Otherwise that feature loses points, and the outline may change shape or be rejected.
- **Give 0 if the points are exact** and their details are that fine, as on a sliver or an outline of several million points. Then only points within rounding are merged.

**It doesn't smooth.** A ripple between points that are further apart than the tolerance still counts as part of the shape. It can trap the contacts, or give a grasp that holds only on the ripple and slips on the real part. So smooth a noisy scan first.

## What's proved
The angles and distances are those that 64-bit floats give. Two points are "the same" if they're within rounding, which NOTES.md defines.

These rules are checked on every call, and it's proved that no grasp is returned without passing, whether or not it's squared:
- At each contact, the angle between the normal and the line to the other contact is within the friction angle.
- On an outline with corners, the contacts don't hold only by rounding. That is, rounding divided by the opening is at most the margin plus 1e-9 radians. That this is enough for them to hold on the exact polygon is only tested.
- The opening lies between the two stroke limits.
- Neither contact is at the same point as a corner of its side, or nearer to one than the clearance.
- Neither contact is found to be on a loop or in a cut. Finding those is only tested.

The rest are proved for every input.

**What `refine` returns**
- The opening and the margin of a grasp or a stall are those of its two contacts. Each contact is the one that `outline.contact` gives for its position.
- Input is refused exactly when the friction, the stroke or the clearance is bad, or the starts are at the same point, and you're given the right reason. Any other input gets a grasp, a stall or an `OnLoop`, whose contact was found to be on a loop or in a cut.
- Starts that already pass the five checks above, and aren't at the same point, are returned where they are, unless they're squared.

**Squaring**
- A grasp says that it was squared only if you asked.
- Asking never costs you a grasp, never moves a contact to another segment, and changes no stall, loop or refusal.
- A grasp that isn't squared is exactly the one that you'd get without asking.
- Whenever squaring moves a grasp, it has looked behind both jaws, and found no outline nearer than the clearance. That's checked on every call, and finding the outline there is only tested.

**Stalls**
- A stall names the first limit that its nearest miss doesn't meet: the friction cone, then the stroke, then the clearance. Contacts that hold only by rounding don't meet the cone, and are never the nearest miss unless your starts were like that too. On an outline with no corners, it never names the clearance.
- The nearest miss is no worse than your starts, unless they held only by rounding. If they were outside the cone, it's no further outside. If they were inside, so is it, and its opening either fits or is no further from the stroke. If their opening fit too, so does its own.

**Outlines**
- An outline is rejected if it has fewer than three control points, or a coordinate that isn't finite.
- Otherwise, it's rejected for its tolerance exactly when the one that you gave is negative, infinite or NaN. After that, it's rejected for a corner exactly when one isn't an index of your points, and you're told the first such corner.
- No two neighbors in `outline.points`, counting the last and the first, are within the tolerance of each other. The default tolerance is finite and at least 0, but its size is only tested.
- If no neighbors that you gave were within the tolerance or within rounding, an accepted outline has all your points, in order, and just your corners.
- `outline.points` and `outline.corners` alone give the very same outline again, with a tolerance of 0 or with the one that you gave. So a point that is left out doesn't bend the curve, though if it was a corner, it passes its mark on.
- `outline.corners` holds indexes of `outline.points`, rising.

**Every call**
- Every segment index that the package returns is from zero up to, but not including, the number of segments.
- Every call ends. For the gradient steps, that's because each one is checked for progress, and they stop if it made none.
- Nothing panics, apart from two mistakes of a caller's: a fraction outside 0 to 1, and a point for `nearest` that isn't finite.

**Where the proofs stop**
- They take the points and normals that `outline.contact` gives, and say nothing of whether those are right.
- They don't promise a grasp, unless your starts already are one.
- They don't say which grasps are squared, or where along their sides those end up.
- If some points are near repeats, they don't say which are kept, or which become corners.
- They would allow any outline to be rejected as too large, as having no area or as doubling back.
- They put no useful limit on time. On an outline with no corners, a rare call takes seconds, which has been seen on very thin spikes and slivers.

## What's only tested
- That the curve matches the textbook spline, that its points and normals are finite, and that `nearest` finds the nearest position.
- That the normals point into the part, listed either way round. The tests have round and lumpy parts, deep notches, thin walls, slivers, and points whose spacing varies a billionfold. Where the curve crosses itself, they take the part to be what straight lines through the points enclose.
- That both jaws of a grasp are outside the part, on tangled outlines and in slots that the curve closes, and that sound parts and thin walls get no `OnLoop`.
- That a grasp obeys Coulomb's law of friction, and that its margin matches normals which are measured from the curve.
- That the gradient is right, and that the steps find a grasp when one is near, even from exactly opposite contacts, and don't crawl along a simple spike.
- That an outline whose points are all corners is that polygon, and that its grasps hold on it, listed either way round. That includes the tip of a wedge, where a gripper that closes to 0 gets some of the part between its jaws, and a foil.
- That a grasp with room to spare is found on the starts' straight sides, or round a corner from them, and that contacts slide along curved sides to one that is near.
- That the grasps promised on straight sides are also found on a polygon that touches itself, at a point or along a cut, and that no jaw is in the cut.
- That a grasp is squared just when its sides are straight and parallel and the middle of their overlap holds, with the clearance free behind each jaw under a straight or a curved roof. Its first contact is then in that middle, and its second straight along the first's normal, to within rounding.
- That a stall names the clearance when the contacts that hold were found during the search, and not given as its start.
- That with no clearance, neither a stall's nearest miss nor its starts have room to spare.
- That the clearance changes no answer on an outline with no corners, and that a sample of those answers is what it was before there were corners.
- That a call on an outline with corners and up to 20 points takes under a quarter of a second, in a built program. `stet test --scripts` times 1,200 of them.
- That the end of a segment and the start of the next count as the same point.
- Which points are left out when some are near repeats, which points get their corners, and that the default tolerance is a millionth of the larger span. Also that the kept points alone give the same outline with their own default, and the same reason if they're rejected.
- That degenerate outlines are rejected, and that sound ones are accepted.
