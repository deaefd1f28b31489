import ../examples { Example }
import ../notation/reading { sketch_of }

// The nodes are numbered in, fork, a, invert, b, sum, mute, out.
const small = "split > a: invert > b: join > mute"

fn pairs(wires: [Wire]) -> Text { wires.map(wire => "{wire.from}{wire.to}").join(" ") }

test "the wires follow the sketch" {
  expect pairs(lay_out(sketch_of(small)).wires) == "01 12 23 14 35 45 56 67"
  expect pairs(lay_out(sketch_of("")).wires) == "01"
}

test "a point in a branch is fed by that branch alone, and a join by all" {
  layout = lay_out(sketch_of(small))
  expect pairs(layout.wires_to(:after(2))) == "01 12 23"
  expect pairs(layout.wires_to(:after(4))) == "01 12 23 14 35 45"
}

fn expect_tidy(layout: Layout) {
  half = block_height / 2
  for i, node in layout.nodes {
    expect node.x >= 0 and node.right() <= layout.width and half <= node.y <= layout.height - half
    for other in layout.nodes[..i] {
      expect other.right() < node.x
        or node.right() < other.x
        or (node.y - other.y).abs() >= row_height
    }
  }

  for wire in layout.wires {
    corners = layout.corners(wire)
    for i in 1..corners.size {
      ((x1, y1), (x2, y2)) = (corners[i - 1], corners[i])
      expect x1 == x2 or (y1 == y2 and x1 < x2)
      for index, node in layout.nodes {
        if index == wire.from or index == wire.to { continue }
        expect x2 < node.x
          or x1 > node.right()
          or max(y1, y2) < node.y - half
          or min(y1, y2) > node.y + half
      }
    }
  }
}

test "nothing in an example overlaps" (example: Example) {
  expect_tidy(lay_out(sketch_of(example.source)))
}

type Move = add_block | open | add_branch | close

test "nothing overlaps, however the splits nest" (moves: List<Move>) {
  var text = "", depth = 0
  for i, move in moves[..min(moves.size, 12)] {
    match move {
      :add_block => text.add("delay {i} ms\n")
      :open => {
        text.add("split > first:\n")
        depth += 1
      }
      :add_branch => if depth > 0 { text.add("branch {i}:\n") }
      :close => if depth > 0 {
        text.add("join\n")
        depth -= 1
      }
    }
  }

  expect_tidy(lay_out(sketch_of(text + "join\n".repeat(depth))))
}

expect pairs(lay_out(sketch_of(small)).wires_along([3])) == "01 14 45 56 67"
