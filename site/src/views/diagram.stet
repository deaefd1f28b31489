// The block diagram. Pointing at a part plots it, and clicking moves the cursor to its words.
// From the keyboard, each part is reached by moving the cursor in the text.
import browser
import extra/zoomable { Zoom, Zoomable }
import ../drawing/framing { Frame, largest_scale }
import ../drawing/layout { Layout, Node, Wire, block_height, lay_out }
import ../notation/cursor { Point }
import ../notation/sketch { Sketch }
import ../pad
import ../signal/chain { Effect, Id }
import ./editor

// Someone can zoom in by hand to this many times the size at which the text can be read.
const closest_zoom = 8.0

table family(effect: Effect) -> Literal {
  :filter(_)                                => "filter"
  :delay(_, _)                              => "delay"
  :gain(_) or :scale(_) or :invert or :mute => "gain"
}

fn choose(sketch: Sketch, point: Point, is_finger: Bool) {
  // An earlier sketch's places don't fit the text as it is now.
  if not pad.problems.is_empty() { return }
  offset = if point is :after(id) { sketch.spans[id].end } else { 0 }

  // A finger leaves the field alone, or the keyboard would cover the plot.
  if is_finger { pad.move_cursor(offset) } else { editor.go_to(offset) }
}

// The wires that feed the plotted point are lit, or those of a `route`, given by its branches.
pub view Diagram(sketch: Sketch, route: List<Id>?) {
  var frame: Frame? = none
  var zoom = Zoom()

  // Any scale above this one was chosen by hand, and is kept.
  var automatic_scale = 1.0

  live layout = lay_out(sketch)
  live readable_scale = @frame?.readable_zoom(@layout) else 1.0
  live lit = if route is some(branches) {
    @layout.wires_along(branches)
  } else {
    @layout.wires_to(pad.point)
  }

  fn measure(element: HTMLElement) {
    ResizeObserver(_ => {
      @frame = Frame {
        width: max(F64(element.client_width), 1.0),
        height: max(F64(element.client_height), 1.0),
      }
    }).observe(element)
  }

  // It's the cursor that's followed, since following the pointer would move blocks from under it.
  task keep_the_cursor_readable {
    restart on @frame, @layout, pad.cursor, pad.cursor_point

    room = @frame else return
    node = @layout.nodes.first_where(it => it.point == pad.cursor_point) else return
    is_by_hand = @zoom.scale > max(@automatic_scale, @readable_scale)
    scale = if is_by_hand {
      min(@zoom.scale, closest_zoom * @readable_scale)
    } else {
      @readable_scale
    }

    @zoom = room.showing(@layout, node, Zoom(scale: scale, x: @zoom.x, y: @zoom.y))
    @automatic_scale = @readable_scale
  }

  <section class="diagram" aria-label="Block diagram" on.mount={measure(element)}>
    <Zoomable
      label="Block diagram"
      fills={true}
      zoom={edit @zoom}
      most={closest_zoom * @readable_scale}
    >
      <svg
        viewBox="0 0 {@layout.width} {@layout.height}"
        width={F64(@layout.width) * largest_scale}
        height={F64(@layout.height) * largest_scale}
        role="img"
        aria-label="The sketch's blocks and wires"
      >
        for i, wire in @layout.wires key i { <polyline class="wire" points={path(@layout, wire)}/> }
        for i, wire in @lit key i { <polyline class="wire lit" points={path(@layout, wire)}/> }
        for i, node in @layout.nodes key i {
          <g
            class="node"
            role="presentation"
            class.plotted={node.point == pad.point}
            transform="translate({node.center()} {node.y})"
            on.pointermove={if not event.touch { pad.touch(node.point) }}
            on.pointerleave={pad.touch(none)}
            on.click={choose(sketch, node.point, event.touch)}
          >
            <Part node={node}/>
          </g>
        }
      </svg>
    </Zoomable>
  </section>
}

fn path(layout: Layout, wire: Wire) -> Text {
  layout.corners(wire).map(((x, y)) => "{x},{y}").join(" ")
}

// A part is drawn about its own center.
view Part(node: Node) {
  left = -node.width / 2

  match node.symbol {
    :terminal(name) => {
      <rect class="shape" x={left} y="-13" width={node.width} height="26" rx="13"/>
      <text>{name}</text>
    }
    :tag(name, tint) => <g class="tag tint-{tint}">
      <rect class="shape" x={left} y="-11" width={node.width} height="22" rx="11"/>
      <text>{name}</text>
    </g>
    :fork => {
      <circle r="14" fill="transparent"/>
      <circle class="shape fork" r="5"/>
    }
    :sum => {
      <circle class="shape" r="12"/>
      <path class="plus" d="M-6 0h12M0 -6v12"/>
    }
    :block(effect, lines, caption) => <g class="block {family(effect)}">
      <path class="arrow" d="M{left} 0l-7 -4v8z"/>
      <rect
        class="shape"
        x={left}
        y={-block_height / 2}
        width={node.width}
        height={block_height}
        rx="7"
      />
      for i, line in lines key i {
        <text class.title={i == 0} y={14 * i - 7 * (lines.size - 1)}>"{line} "</text>
      }
      <text class="caption" y={block_height / 2 + 10}>{caption}</text>
    </g>
  }
}
