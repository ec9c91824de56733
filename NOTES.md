# Notes

## Open questions
- **Which points must be too large to measure?** The kept ones, so that rule 9 holds. So a huge outline that its tolerance cuts to two points is rejected for too few, and one with a bad tolerance is rejected for that.

## Rules that must always hold
1. A grasp that I'm given won't slip: at each contact, the angle between the inward normal and the line to the other contact is within the friction angle.
2. A grasp that I'm given fits my gripper: its opening lies between the two stroke limits.
3. The numbers describe my part: the contacts are on the outline, the normals point into it whichever way round I listed the points, and the opening and the margin are those of these contacts.
4. A contact's segment index is always from zero up to, but not including, the number of segments.
5. An outline with fewer than three control points is rejected.
6. When the steps stall, the limit that I'm told of is one that the contacts really miss.
7. Neither jaw of a grasp that I'm given is inside my part, even if its outline crosses itself.
8. No two neighboring points of an outline, counting the last and the first, are within its tolerance of each other.
9. A point that is left out changes no answer: I get what the kept points alone would give.
10. An outline with no neighbors within its tolerance, or within rounding, keeps every point, and gives the same answers as with a tolerance of 0.

## Other rules
- Starting contacts that already hold are returned where they are, unless one is on a loop.
- Starting contacts at the same point, to within rounding, are refused, since there's no line between them. Rounding is 8 float epsilons (about 1.8e-15) of the outline's largest coordinate, and never less than the smallest normal float (about 2.2e-308).
- The first control point is always kept. Each later one is left out if it's no further than the tolerance from the last that was kept. Then, while the last kept point is no further than the tolerance from the first, it's left out too. Points within rounding are left out at any tolerance. Kept points never move, and segment indexes count them.
- The tolerance only chooses which points are kept. It doesn't loosen the cone or the stroke, or change which starting contacts are at the same point.
- An outline is rejected for the first of these that applies: fewer than three points are given, a coordinate isn't finite, the tolerance is negative or isn't finite, fewer than three points are kept, their size or their curve could overflow, they enclose no area, or they have a spike of no width.
- An outline that crosses itself is accepted, and only a grasp on a loop is refused. Near the crossing, an opening can be far from the part's, and a stall's contacts may be on the loop.
- If an outline crosses itself, and straight lines through its points don't, inward is the side on which they have the part. If both cross, it's the side on which most of the area lies, or where their areas disagree, the side that they turn toward. Along a loop that winds the other way, `contact` then gives a normal that points out.
- If the steps end with a contact that the curve buries in the part, or on a loop that winds the other way, `refine` fails with `OnLoop` and doesn't search further. The faces of a thin wall that bulge through each other don't count as a loop, so long as the straight line between the two control points is on the part's outside and no other crosses it.
- The friction coefficient must be finite and at least 0. The smallest opening must be finite and from 0 up to the largest, which may be infinite.
- Both stroke limits and the edge of the cone count as inside, with no tolerance. So a stroke whose limits are equal sometimes stalls within rounding of a grasp, and a friction of 0 nearly always does.
- The jaws have no size, so a contact may slide into a slot of any width.
- The jaws only squeeze. Contacts that would have to push outward, as on the walls of a slot, are outside the cone.
- `refine` stops at the first grasp that holds, however small its margin.
- A stall names the stroke if the steps found contacts inside the cone, and otherwise the cone.
- There's no limit on the number of steps, so a rare call is slow, as README.md describes. When they stop making progress, they try once more with the first contact slid a thousandth of the way round, and a stall reports the nearer of the two misses.
