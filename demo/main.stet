// Plans grasps on a pear-shaped part for three grippers, from the same rough contacts.

import grasp { Contact, Gripper, Outline, Point, Stall }

// In millimeters.
const pear = [
  Point { x: 0.0, y: 0.0 },
  Point { x: 12.0, y: -19.0 },
  Point { x: 34.0, y: -18.0 },
  Point { x: 58.0, y: -10.0 },
  Point { x: 80.0, y: -6.0 },
  Point { x: 86.0, y: 0.0 },
  Point { x: 80.0, y: 6.0 },
  Point { x: 58.0, y: 10.0 },
  Point { x: 34.0, y: 18.0 },
  Point { x: 12.0, y: 19.0 },
]

const grippers = [
  ("wide rubber jaws", Gripper { friction: 0.5, min_opening: 10.0, max_opening: 50.0 }),
  ("narrow rubber jaws", Gripper { friction: 0.5, min_opening: 5.0, max_opening: 20.0 }),
  ("narrow steel jaws", Gripper { friction: 0.1, min_opening: 5.0, max_opening: 20.0 }),
]

fn main() {
  outline = Outline(pear)
  first = outline.nearest(Point { x: 28.0, y: -22.0 })
  second = outline.nearest(Point { x: 48.0, y: 15.0 })

  for (name, gripper) in grippers {
    found = grasp.refine(outline, first, second, gripper) catch Stall(stall) {
      Console.print("{name}: {stall}")
      continue
    }

    margin = found.margin.to_degrees().to_fixed(1)
    Console.print("{name}: open {found.opening.to_fixed(1)} mm, with {margin} degrees to spare")
    Console.print("  {describe(found.first)}")
    Console.print("  {describe(found.second)}")
  }
}

fn describe(contact: Contact) -> Text {
  "segment {contact.position.segment} at {pair(contact.point)}, pushing along {pair(contact.normal)}"
}

fn pair(point: Point) -> Text { "({point.x.to_fixed(2)}, {point.y.to_fixed(2)})" }
