# Notes

## Open questions
None.

## Rules that must always hold
1. A grasp that I'm given won't slip: at each contact, the angle between the inward normal and the line to the other contact is within the friction angle.
2. A grasp that I'm given fits my gripper: its opening lies between the two stroke limits.
3. The numbers describe my part: the contacts are on the outline, the normals point into it whichever way round I listed the points, and the opening and the margin are those of these contacts.
4. A contact's segment index is always from zero up to, but not including, the number of segments.
5. An outline with fewer than three control points is rejected.
6. When the steps stall, the limit that I'm told of is one that the contacts really miss.
7. Neither jaw of a grasp that I'm given is inside my part, even if its outline crosses itself, or in a cut of no width.
8. No two neighboring points of an outline, counting the last and the first, are within its tolerance of each other.
9. A point that is left out changes no answer: I get what the kept points and the outline's corners alone would give.
10. An outline with no neighbors within its tolerance, or within rounding, keeps every point, and gives the same answers as with a tolerance of 0.
11. Neither contact of a grasp is on a corner, or nearer than the clearance to a corner of its side.
12. If every point is a corner, a grasp holds on that very polygon, whichever way round it's listed, and also when the gripper closes to 0. No grasp on an outline with corners holds only by rounding.
13. An outline with no corners gives the answers of the smooth curve and the gradient steps alone, with any valid clearance.
14. If I don't ask for squaring, no grasp is squared or says that it was.
15. Asking for squaring never costs me a grasp, never moves a contact to another side, and changes no stall, loop or refusal.
16. A grasp that says it was squared has its first contact in the middle of the overlap, and its second straight along that contact's normal, to within rounding.
17. Squaring never moves a jaw to where the part is less than the clearance straight behind it.
18. On an outline with corners and up to 20 points, a built program gets any answer within a quarter of a second.

## Other rules
- Starting contacts that already hold and are clear are returned where they are, unless one is on a loop or in a cut, or they're squared. Ones that aren't clear are moved, not refused.
- Starting contacts at the same point, to within rounding, are refused, since there's no line between them. Rounding is 8 float epsilons (about 1.8e-15) of the outline's largest coordinate, and never less than the smallest normal float (about 2.2e-308).
- The first control point is always kept. Each later one is left out if it's no further than the tolerance from the last that was kept. Then, while the last kept point is no further than the tolerance from the first, it's left out too. Points within rounding are left out at any tolerance. Kept points never move, and segment indexes count them.
- The tolerance only chooses which points are kept. It doesn't loosen the cone or the stroke, or change which starting contacts are at the same point.
- An outline is rejected for the first of these that applies: fewer than three points are given, a coordinate isn't finite, the tolerance is negative or isn't finite, a corner's index is negative or past the last point, fewer than three points are kept, the kept points' size or their curve could overflow, they enclose no area, or they have a spike of no width, even at a corner.
- A segment between two corners is a straight line, and its fraction is the share of its length. One with a corner at one end curves as if the point beyond that corner lay straight on along its chord, a chord's length away. At a corner, a position has the normal, and the side, of the segment that it names.
- A corner that's left out passes its mark to the point that it was too near, and on to the first point if that one is left out too.
- A side runs from one corner to the next, so an outline with one corner has one side. A contact is clear if it's at least the clearance, in a straight line, from both corners of its side, and isn't within rounding of either. No other corner counts, even where the outline touches or crosses itself at one.
- An outline that crosses itself is accepted, and only a grasp on a loop is refused. Near the crossing, an opening can be far from the part's, and a stall's contacts may be on the loop.
- If an outline crosses itself, and straight lines through its points don't, inward is the side on which they have the part. If both cross, it's the side on which most of the area lies, or where their areas disagree, the side that they turn toward. Along a loop that winds the other way, `contact` then gives a normal that points out.
- If the steps end with a contact that the curve buries in the part, or on a loop that winds the other way, `refine` fails with `OnLoop` and doesn't search further. The faces of a thin wall that bulge through each other don't count as a loop, so long as the straight line between the two control points is on the part's outside and no other crosses it.
- On an outline with corners, the search goes on past contacts that another stretch of the outline lies right against, as in a cut of no width. If only such contacts hold, `refine` fails with `OnLoop`. A stall's contacts may be in a cut.
- The friction coefficient must be finite and at least 0. The smallest opening must be finite and from 0 up to the largest, which may be infinite. The clearance must be finite and at least 0. They're checked in that order, and before the starting contacts.
- Both stroke limits and the edge of the cone count as inside, with no tolerance, unless the contacts hold only by rounding. So a stroke whose limits are equal sometimes stalls within rounding of a grasp, and a friction of 0 nearly always does.
- On an outline with corners, contacts hold only by rounding if rounding divided by their opening is more than their margin plus 1e-9 radians. They don't count as inside the cone, so such starts are moved, and any other miss is nearer.
- The jaws have no size apart from the clearance, so the search may slide a contact into a slot of any width.
- The jaws only squeeze. Contacts that would have to push outward, as on the walls of a slot, are outside the cone.
- `refine` stops at the first grasp that holds, however small its margin, and squaring begins from that one.
- The line that defines an overlap only runs inward from the first contact's side, so the overlap ends where the two sides cross. The line may pass through other sides.
- Squaring looks behind both jaws, even if only one would move. A line that only grazes the outline, to within rounding, meets it, and a gap of just the clearance is enough.
- A grasp that is already within rounding of its squared place stays where it is, and counts as squared if that was asked for.
- On an outline that doesn't cross itself, even if it touches itself, starts on two straight sides that have a grasp with room to spare get a grasp with each contact on its start's side. Otherwise they get some grasp if two straight sides have one with room to spare, where each is a start's side or next to it. A side that another runs along doesn't count as one of the two. Room to spare is a tenth of a degree in the cone, and a thousandth of the opening in the stroke and in the clearance.
- Starts that don't hold on their own sides are tried again with one contact or both just round a corner, nearest first, and on straight sides before curved ones. So a grasp may be on any side, however far a corner is from the start.
- With no clearance, a nearest miss or starts that have room to spare in the cone and the stroke are moved off their corner to a grasp. Contacts with nothing to spare can still stall there, and name the clearance.
- A stall names the clearance if the search found contacts that are inside the cone and fit the stroke, and its nearest miss is then such a pair. Otherwise it names the stroke if it found contacts inside the cone, and otherwise the cone.
- On an outline with no corners, there's no limit on the number of steps, so a rare call is slow, as README.md describes. With corners, they stop after 4,000 tries at a step, however many points there are, and each new start gets as many again. When they run out or stop making progress, they try once more with the first contact slid a thousandth of the way round, and a stall reports the nearest of the misses. On an outline with corners, 64 steps that save less than a hundredth of the cost have stopped making progress.
