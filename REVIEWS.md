# Reviews

## 2027-01-07, after squaring was added
**No bug found.**

### What I tried
I ran a built caller against models of my own, and committed neither.
- **Squaring:** 48,000 calls with and without asking, on polygons that were turned, moved and reversed, against the ticket's rule in exact fractions. They differed only where a limit was met exactly (gap 4).
- **Known answers:** 139,000 calls built round a grasp with just the promised room to spare. Each got a grasp, on its own sides if it started there.
- **Curves and loops:** 40,000 calls on mixed straight and curved sides, against the textbook spline and a winding count, and 31,000 grasps on random polygons, many of which cross themselves.
- **`nearest`:** 220,000 targets. One near tie went to a point that was 0.0001 further away than the best.
- **Odd and large input:** a part listed twice, one with a hole, units from 1e-300 to 1e300, a comb of a million corners, noisy scans, and a search for slow calls. Nothing panicked. README.md's examples print what it says, in a project that adds the package.

### Gaps for the owner to decide
README.md or NOTES.md allows each of these, but they could hurt a user. Unless I say otherwise, every point is a corner, and the gripper has a friction of 0.3, opens from 10 to 50 and has no clearance.

1. **Squaring can move a jaw from the open into a slot.** Take (0, 0), (80, 0), (80, 30), (20, 30), (20, 20.5), (70, 20.5), (70, 20), (0, 20), with a clearance of 4. The starts 0 at 0.1 and 6 at 0.9 hold in the open. Squared, the second jaw is at (35, 20), which is 15 deep in a slot that's 0.5 wide.
2. **Squaring can move a grasp from solid material to across a gap.** On the fork (0, 0), (80, 0), (80, 14), (10, 14), (10, 16), (80, 16), (80, 30), (0, 30), with a clearance of 2, the starts 0 at 0.05 and 6 at 0.95 hold on its base. Squared, they're at x = 40, and squeeze the prongs together.
3. **With no clearance, a jaw can be all but on a corner, and squaring can put it there.** On (0, 0), (10, 0), (19.99, 30), (9.99, 30), the starts 0 at 0.7 and 2 at 0.7 are 3 from any corner. Squared, each is 0.005 from one. Along curved sides, the steps ended as near as 6e-13 to an inside corner.
4. **Rounding decides whether a part that is just at a limit is squared.** A plate of 80 by 10, with the starts 0 at 0.1 and 2 at 0.88, is squared if it runs from y = 0.7 to 10.7, and stays 9 degrees askew if it runs from 6.4 to 16.4. That happened to 135 of 1,903 parts that exactly met the stroke or the clearance.
5. **An extra point on a straight edge spoils squaring.** On the 80 by 30 plate, start at (10, 0) and (15, 30). With a plain point at (40, 0), the grasp isn't squared. With a corner at (20, 0), it says that it's squared, but at x = 10.
6. **A slip in a drawing can give a grasp that holds only on the kink.** Take (0, 0), (80, 0), (80, 5), (40, 35), (39.999, 35), (0, 65), with the corners 0, 1, 2 and 5. The starts 0 at 0.5 and 3 at 0.5 give a grasp on a slope of 37 degrees, though the friction angle is 17. With a tolerance of 0.005, it rightly stalls.
7. **A stall can take seconds on an ordinary part,** and not only on a very thin spike, as README.md said. On (26, 5), (63, 7), (31, -2), (-1, 0), with the corners 1 and 2, a friction of 0.1 and a stroke of 57 to 97, the starts 3 at 0.9 and 0 at 0.7 take 1.5 s. On (14, 8.244472), (64, 8.244472), (24, 0), (-1, 0), with those corners, a friction of 0.02 and a stroke of 23.5083 to 33.0879, the starts 3 at 0.68 and 3 at 0.69 take 4 s. I had to search for these, and the worst that I found took 7 s.
8. **Some code that doesn't ask for squaring no longer compiles.** A pattern that lists the four old fields of `Grasp` is now an error, as NOTES.md's open question says. Passing `refine` as a function of four arguments still works.
