# Reviews

## 2027-01-07, a second look
**Two bugs found.** Unless I say otherwise, every point is a corner, and the gripper has a friction of 0.3, opens from 10 to 50 and has no clearance.

### Bugs, worst first
1. **A gripper that closes to 0 can be told to pinch the very tip of a wedge.**
   - **Input:** the triangle (0, 0), (50, 0), (50, 30), a stroke of 0 to 50, and the starts 0 at 0.5 and 2 at 0.5, which are (25, 0) and (25, 15).
   - **Right answer:** a grasp with some of the part between the jaws. There's one within 2 of each start, at (26.95, 0) and (23.35, 14.01), with an opening of 14.46. The package gives it if the smallest opening is 0.001, or the clearance is 1.
   - **What it did:** it returned a grasp with an opening of 2.1e-13, and both jaws 4e-13 from the corner (0, 0). That's at least 25 from the starts, and the jaws would close on nothing. Nothing warns of it, and its margin is 1.02 degrees.
   - **How often:** 80 of 81 pairs of starts on those two sides gave such a pinch. So did about 1 call in 2,300 on random triangles with a smallest opening of 0.
   - **Some also break rule 12 of NOTES.md.** On (0, 0), (60, 0), (100, 60), with a stroke of 0 to 20, the starts 0 at 0.3 and 2 at 0.8 give a pinch with a margin of 0.09 degrees. In exact fractions, its two positions are 0.49 degrees outside the cone.
2. **A part with a hole can get `OnLoop` where a grasp is promised.**
   - **Input:** the 80 by 30 plate with a window, which is joined to its edge by a cut of no width: (0, 0), (80, 0), (80, 30), (0, 30), (0, 15), (20, 15), (20, 20), (60, 20), (60, 10), (20, 10), (20, 15), (0, 15). The starts are 3 at 0.5 and 1 at 0.5, on the plate's two ends.
   - **Right answer:** a grasp, such as one on the long sides, which the plate gets without its window. Those sides are straight, are next to the starts' sides, and have room to spare. README.md and NOTES.md then promise a grasp unless the outline crosses itself. This one only touches itself, and NOTES.md tells the two apart.
   - **What it did:** it failed with `OnLoop` at (19.25, 15), in the cut. So did 86 of 162 pairs of starts on the plate's ends. If the promise wasn't meant for outlines that touch themselves, the documents should say so.

### What I tried
I ran a built caller, which I didn't commit, on what the first review doesn't mention.
- **A smallest opening of 0:** 1.7 million calls on triangles, polygons and curves. I checked the pinches on triangles in exact fractions.
- **The limit that a stall names:** 180,000 stalls on triangles that are too steep to hold. Each named the cone.
- **One argument changed:** 38,000 calls, each made again with more friction, a wider stroke, no clearance and the starts swapped.
- **Parts as drawings give them:** fillets, chamfers, faceted discs, a window, pixel contours, and drawings whose corners repeat within the tolerance. Those kept the right number of corners, and a grasp on the starts' own sides was squared in the same place as without the repeats.
- **Time:** two searches of 18 minutes for slow calls on ordinary parts. The slowest took 4.5 s with no corners, on a thin sliver, and 8 s with them, as in gap 7 below. Nothing panicked.

### More gaps for the owner to decide
The documents allow these, since they say that the search is local. The numbers go on from the first review's.

9. **A round part that's drawn as many short sides usually stalls.** On a regular polygon of 64 sides that's 40 across, start at the middles of side 0 and of each other side. Of those 63 calls, 48 stall at the cone, as do all whose starts are 135 degrees apart or less. With no corners, all 63 get a grasp.
10. **A stall can blame the clearance when there is none.** Take (37, 8), (12, 16), (-10, 24), (-19, 15), (-26, -11), (-8, -16), (3, -20), (34, -19), with the corners 3 to 7. The starts 6 at 0.3 and 5 at 0.6 stall with a jaw on a corner, though it holds 1 further along its side. With a clearance of 3 they get a grasp, and so does the stall's own nearest miss if it's passed back as the starts.
11. **A better gripper can lose a grasp.** On (36, 3), (-7, 17), (-27, 1), (-14, -27), (27, -17), with no corners, the starts 1 at 0.8 and 4 at 0.8 get an opening of 48.19. With a stroke of 5 to 60, they stall at the stroke. On outlines with no corners, that wider stroke turned a grasp into a stall in 80 of 13,200 calls, and a friction of 0.5 did in 91.

## 2027-01-07, after squaring was added
**No bug found.**

### What I tried
I ran a built caller against models of my own, and committed neither.
- **Squaring:** 48,000 calls with and without asking, on polygons that were turned, moved and reversed, against the ticket's rule in exact fractions. They differed only where a limit was met exactly (gap 4).
- **Known answers:** 139,000 calls built round a grasp with just the promised room to spare. Each got a grasp, on its own sides if it started there.
- **Curves and loops:** 40,000 calls on mixed straight and curved sides, against the textbook spline and a winding count, and 31,000 grasps on random polygons, many of which cross themselves.
- **`nearest`:** 220,000 targets. One near tie went to a point that was 0.0001 further away than the best.
- **Odd and large input:** a part listed twice, one with a hole, units from 1e-300 to 1e300, a comb of a million corners, noisy scans, and a search for slow calls. Nothing panicked. README.md's examples print what it says, in a project that adds the package.

### Gaps for the owner to decide
README.md or NOTES.md allows each of these, but they could hurt a user. Unless I say otherwise, every point is a corner, and the gripper has a friction of 0.3, opens from 10 to 50 and has no clearance.

1. **Squaring can move a jaw from the open into a slot.** Take (0, 0), (80, 0), (80, 30), (20, 30), (20, 20.5), (70, 20.5), (70, 20), (0, 20), with a clearance of 4. The starts 0 at 0.1 and 6 at 0.9 hold in the open. Squared, the second jaw is at (35, 20), which is 15 deep in a slot that's 0.5 wide.
2. **Squaring can move a grasp from solid material to across a gap.** On the fork (0, 0), (80, 0), (80, 14), (10, 14), (10, 16), (80, 16), (80, 30), (0, 30), with a clearance of 2, the starts 0 at 0.05 and 6 at 0.95 hold on its base. Squared, they're at x = 40, and squeeze the prongs together.
3. **With no clearance, a jaw can be all but on a corner, and squaring can put it there.** On (0, 0), (10, 0), (19.99, 30), (9.99, 30), the starts 0 at 0.7 and 2 at 0.7 are 3 from any corner. Squared, each is 0.005 from one. Along curved sides, the steps ended as near as 6e-13 to an inside corner.
4. **Rounding decides whether a part that is just at a limit is squared.** A plate of 80 by 10, with the starts 0 at 0.1 and 2 at 0.88, is squared if it runs from y = 0.7 to 10.7, and stays 9 degrees askew if it runs from 6.4 to 16.4. That happened to 135 of 1,903 parts that exactly met the stroke or the clearance.
5. **An extra point on a straight edge spoils squaring.** On the 80 by 30 plate, start at (10, 0) and (15, 30). With a plain point at (40, 0), the grasp isn't squared. With a corner at (20, 0), it says that it's squared, but at x = 10.
6. **A slip in a drawing can give a grasp that holds only on the kink.** Take (0, 0), (80, 0), (80, 5), (40, 35), (39.999, 35), (0, 65), with the corners 0, 1, 2 and 5. The starts 0 at 0.5 and 3 at 0.5 give a grasp on a slope of 37 degrees, though the friction angle is 17. With a tolerance of 0.005, it rightly stalls.
7. **A stall can take seconds on an ordinary part,** and not only on a very thin spike, as README.md said. On (26, 5), (63, 7), (31, -2), (-1, 0), with the corners 1 and 2, a friction of 0.1 and a stroke of 57 to 97, the starts 3 at 0.9 and 0 at 0.7 take 1.5 s. On (14, 8.244472), (64, 8.244472), (24, 0), (-1, 0), with those corners, a friction of 0.02 and a stroke of 23.5083 to 33.0879, the starts 3 at 0.68 and 3 at 0.69 take 4 s. I had to search for these, and the worst that I found took 7 s.
8. **Some code that doesn't ask for squaring no longer compiles.** A pattern that lists the four old fields of `Grasp` is now an error, as NOTES.md's open question says. Passing `refine` as a function of four arguments still works.
