# Notes

## Open questions
None.

## Rules that must always hold
1. A grasp won't slip: at each contact, the angle between the inward normal and the line to the other contact is within the friction angle. On an outline with corners, it never holds only by rounding, so if every point is a corner, it holds on that very polygon, even when the gripper closes to 0.
2. A grasp fits the gripper: its opening lies between the two stroke limits.
3. Neither contact of a grasp is on a corner, or nearer than the clearance to a corner of its side.
4. Neither jaw of a grasp is inside the part, even if its outline crosses itself, or in a cut of no width.
5. The numbers describe the part: the contacts are on the outline, the normals point into it whichever way round its points are listed, and the opening and the margin are those of these contacts.
6. A contact's segment index is always from zero up to, but not including, the number of segments.
7. The limit that a stall names is one that its contacts really miss.
8. An outline with fewer than three control points is rejected.
9. No two neighboring points of an outline, counting the last and the first, are within its tolerance or within rounding. Points are left out only for that, and then change no answer: the kept points and the outline's corners alone give the same ones.
10. An outline with no corners gives the answers of the smooth curve and the gradient steps alone, with any valid clearance.
11. A grasp is squared, or says that it was, only if that's asked for. Asking never costs a grasp, never moves a contact to another side, and changes no stall, loop or refusal.
12. A squared grasp has its first contact in the middle of the overlap, and its second straight along that contact's normal, to within rounding.
13. Squaring never moves a jaw to where the part is less than the clearance straight behind it.
14. On an outline with corners and up to 20 points, a built program gets any answer within a quarter of a second.

## Other rules
### Rounding
- Rounding is 8 float epsilons (about 1.8e-15) of the outline's largest coordinate, and never less than the smallest normal float (about 2.2e-308). Starts that are that near are the same, and a contact that is that near to a corner is on it.
- On an outline with corners, contacts hold only by rounding if rounding divided by their opening is more than their margin plus 1e-9 radians. They don't count as inside the cone, so such starts are moved, and any other miss is nearer.
- Otherwise, the edge of the cone and both stroke limits count as inside, with no tolerance. So a stroke whose limits are equal sometimes stalls within rounding of a grasp, and a friction of 0 nearly always does.

### Input
- An outline is rejected for the first of these that applies: fewer than three points are given, a coordinate isn't finite, the tolerance is bad, a corner's index is negative or past the last point, fewer than three points are kept, the kept points' size or their curve could overflow, they enclose no area, or they have a spike of no width, even at a corner.
- The friction must be finite and at least 0. The smallest opening must be finite and from 0 up to the largest, which may be infinite. The clearance must be finite and at least 0. They're checked in that order, and before the starts.
- The first point is always kept, and kept points never move. A point at exactly the tolerance is left out. Last points are dropped one at a time, after the other repeats, and pass any corner that they've gained on to the first point.

### The outline
- A straight segment's fraction is the share of its length. A segment with a corner at one end curves as if the point beyond that corner lay straight on along its chord, a chord's length away.
- An outline with one corner has one side. At a corner, a position is on the side of the segment that it names. Only that side's corners count for the clearance, even where the outline touches or crosses itself at another.
- If an outline crosses itself, and straight lines through its points don't, inward is the side on which they have the part. If both cross, it's the side on which most of the area lies, or where their areas disagree, the side that they turn toward. Along a loop that winds the other way, `contact` then gives a normal that points out.
- The faces of a thin wall that bulge through each other don't count as a loop, so long as the straight line between the two control points is on the part's outside and no other crosses it.

### The search
- The jaws only squeeze. Contacts that would have to push outward, as on the walls of a slot, are outside the cone.
- The search ends at contacts that hold on a loop, with `OnLoop`. On an outline with corners, it goes on past ones that another stretch of the outline lies right against, as in a cut. A stall's contacts may be on a loop or in a cut.
- Starts that don't hold on their own sides are tried again with one contact or both just round a corner, nearest first, and on straight sides before curved ones. So a grasp may be on any side, however far a corner is from the start.
- With no clearance, a nearest miss or starts that have room to spare in the cone and the stroke are moved off their corner to a grasp. Contacts with nothing to spare can still stall there, and name the clearance.
- A stall names the clearance if the search found any contacts that are inside the cone and fit the stroke, and otherwise the stroke if it found any inside the cone.
- On an outline with corners, the steps stop after 4,000 tries, however many points there are, and each new start gets as many again. They also stop if 64 steps save less than a hundredth of the cost.
- When the steps stop on any outline, they try once more with the first contact slid a thousandth of the way round, and a stall reports the nearest of the misses.

### Squaring
- The line that defines an overlap only runs inward from the first contact's side, so the overlap ends where the two sides cross. The line may pass through other sides.
- Squaring looks behind both jaws, even if only one would move. A line that only grazes the outline, to within rounding, meets it, and a gap of just the clearance is enough.
- A grasp that is within rounding of its squared place doesn't move.
