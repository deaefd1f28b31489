// Places a sketch's blocks and wires. The signal runs from left to right, and the branches of a
// split are stacked evenly about the wire that feeds them.
import ../notation/cursor { Point, output_of }
import ../notation/sketch { Sketch }
import ../signal/chain { Block, Branch, Effect, Id, Stage }
import ./labels

pub const block_height = 50
const row_height = 74
const margin = 12
const gap = 18
const terminal_width = 36
const fork_width = 10
const sum_width = 24
const longest_label = 22

// A generous guess, since the text isn't measured.
const letter_width = 7

pub type Symbol =
  | terminal(Text)
  | block(effect: Effect, lines: List<Text>, caption: Text)
  | fork
  | tag(name: Text, tint: Int)
  | sum

// `x` is the left edge, and `y` is the middle.
pub data Node { point: Point, symbol: Symbol, x: Int, y: Int, width: Int }

pub fn Node.right(self) -> Int { @x + @width }

pub fn Node.center(self) -> Int { @x + @width / 2 }

// These are indexes of nodes.
pub data Wire { from: Int, to: Int }

// Each wire is listed after all those that feed it.
pub data Layout { nodes: List<Node> = [], wires: List<Wire> = [], width: Int = 0, height: Int }

pub fn lay_out(sketch: Sketch) -> Layout {
  var layout = Layout { height: rows(sketch.stages) * row_height + margin }
  middle = layout.height / 2
  layout.nodes.push(Node {
    point: :input,
    symbol: :terminal("in"),
    x: margin,
    y: middle,
    width: terminal_width,
  })

  last = layout.add_chain(sketch, sketch.stages, 0)
  output = layout.add_after(last, output_of(sketch), :terminal("out"), terminal_width)
  layout.width = layout.nodes[output].right() + margin
  layout
}

fn rows(stages: [Stage]) -> Int {
  var most = 1
  for stage in stages {
    if stage is :split(_, branches, _) { most = max(most, branches.sum(it => rows(it.chain))) }
  }

  most
}

// Each of these continues from the node at `from`, and returns the index of its own last node.
fn Layout.add_chain(edit self, sketch: Sketch, stages: [Stage], from: Int) -> Int {
  var last = from
  for stage in stages {
    last = match stage {
      :block(block) => @add_block(sketch, block, last)
      :split(id, branches, join) => {
        fork = @add_after(last, :after(id), :fork, fork_width)
        @add_branches(sketch, branches, join, fork)
      }
    }
  }

  last
}

fn Layout.add_block(edit self, sketch: Sketch, block: Block, from: Int) -> Int {
  settings = labels.settings(block, sketch.rate)
  var lines: List<Text> = [labels.title(block.effect)]
  if settings.size > 0 { lines.push(settings[0]) }
  if settings.size > 1 { lines.push(settings[1..].join(", ")) }
  caption = shortened(block.caption)
  width = max(lines.map(line => width_of(line)).max() else 0, width_of(caption) - gap)
  @add_after(from, :after(block.id), :block(block.effect, lines, caption), width)
}

fn Layout.add_branches(edit self, sketch: Sketch, branches: [Branch], join: Id, from: Int) -> Int {
  (left, middle) = (@nodes[from].right() + gap, @nodes[from].y)
  var top = middle - branches.sum(it => rows(it.chain)) * row_height / 2
  var ends = List<Int>(), right = left
  for branch in branches {
    height = rows(branch.chain) * row_height
    name = shortened(branch.name)
    symbol = Symbol.tag(name, labels.tint(sketch, branch.id))
    start = @add([from], Node {
      point: :after(branch.id),
      symbol,
      x: left,
      y: top + height / 2,
      width: width_of(name),
    })

    end = @add_chain(sketch, branch.chain, start)
    ends.push(end)
    right = max(right, @nodes[end].right())
    top += height
  }

  @add(ends, Node {
    point: :after(join),
    symbol: :sum,
    x: right + gap,
    y: middle,
    width: sum_width,
  })
}

fn Layout.add_after(edit self, from: Int, point: Point, take symbol: Symbol, width: Int) -> Int {
  @add([from], Node { point, symbol, x: @nodes[from].right() + gap, y: @nodes[from].y, width })
}

fn Layout.add(edit self, sources: [Int], take node: Node) -> Int {
  to = @nodes.size
  @nodes.push(node)
  for from in sources { @wires.push(Wire { from, to }) }
  to
}

fn width_of(text: Str) -> Int { text.char_count() * letter_width + 20 }

fn shortened(text: Str) -> Text {
  if text.size <= longest_label { text } else { "{text.first_bytes(longest_label - 1)}…" }
}

// Where a wire starts, turns and ends. It turns as it leaves a fork, or as it reaches a sum.
pub fn Layout.corners(self, wire: Wire) -> List<(Int, Int)> {
  (from, to) = (@nodes[wire.from], @nodes[wire.to])
  if from.y == to.y { return [(from.right(), from.y), (to.x, to.y)] }
  if from.symbol is :fork {
    return [(from.center(), from.y), (from.center(), to.y), (to.x, to.y)]
  }

  rim = if from.y < to.y { to.y - sum_width / 2 } else { to.y + sum_width / 2 }
  [(from.right(), from.y), (to.center(), from.y), (to.center(), rim)]
}

// The wires whose signal goes on to reach a point.
pub fn Layout.wires_to(self, point: Point) -> List<Wire> {
  var feeds = @nodes.map(node => node.point == point)
  for wire in reverse @wires {
    if feeds[wire.to] { feeds[wire.from] = true }
  }

  @wires.filter(wire => feeds[wire.to])
}

// The wires of the route that takes these branches.
pub fn Layout.wires_along(self, branches: [Id]) -> List<Wire> {
  var reached: List<Int> = [0], found = List<Wire>()
  for wire in @wires {
    next = @nodes[wire.to]
    is_wrong_turn = next.symbol is :tag(_, _) and next.point is :after(id) and not branches.has(id)
    if is_wrong_turn or not reached.has(wire.from) { continue }
    reached.push(wire.to)
    found.push(wire)
  }

  found
}
