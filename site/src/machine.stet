// The sorting machine: its chutes, gates and springs.
import ./curve { Point }
import ./emblems { Seal }
import ./layout { Layout }
import ./routes
import ./tangle { Chute, Gate }

pub view Chutes(layout: Layout, is_held: Bool, is_express_open: Bool) {
  for index, stop in layout.tangle.stops key index {
    if stop is :spring(spring) {
      <Pipe layout={layout} chute={spring.down}/>
      <Loop layout={layout} chute={spring.up} is_express={is_express_open}/>
    }
  }
  <Pipe layout={layout} chute={layout.tangle.feed}/>
  for index, stop in layout.tangle.stops key index {
    if stop is :gate(gate) {
      <Pipe layout={layout} chute={gate.left} is_open={gate.side(is_held) == :left}/>
      <Pipe layout={layout} chute={gate.right} is_open={gate.side(is_held) == :right}/>
    }
  }
}

// A chute carries a ribbon for each house that it leads to, like the lines on a subway map.
view Pipe(layout: Layout, chute: Chute, is_open: Bool = true) {
  live path = layout.curves[chute.id].svg_path()
  live houses = routes.houses_below(layout.tangle, chute.to)

  <g class="pipe" class.shut={not is_open} data-to={chute.to}>
    <path class="shadow" d={@path}/>
    <path class="rim" d={@path}/>
    <path class="bore" d={@path}/>
    for index, house in @houses key index {
      offset = (F64(index) - F64(@houses.size - 1) / 2.0) * 4.4
      <path
        class="ribbon"
        stroke={house.color}
        d={layout.curves[chute.id].svg_path(offset: offset)}
      />
    }
    if layout.tangle.stops[chute.to] is :spring(_) { <path class="dots" d={@path}/> }
  </g>
}

view Loop(layout: Layout, chute: Chute, is_express: Bool) {
  live path = layout.curves[chute.id].svg_path()

  <g class="pipe loop">
    <path class="shadow" d={@path}/>
    <path class="rim" d={@path}/>
    <path class="bore" d={@path}/>
    <path class="dots" d={@path}/>
    <g class="plate" transform="translate({layout.curves[chute.id].at(0.72).svg()})">
      <rect x="-66" y="-10" width="132" height="20" rx="10"/>
      <text y="4">
        {if is_express { "EXPRESS" } else { "SECOND CHANCE" }}
      </text>
    </g>
  </g>
}

pub view Junctions(layout: Layout, is_held: Bool) {
  for index, stop in layout.tangle.stops key index {
    match stop {
      :gate(gate) => {
        <Signpost layout={layout} chute={gate.left} direction={-1.0}/>
        <Signpost layout={layout} chute={gate.right} direction={1.0}/>
        <GateDial gate={gate} at={layout.places[index]} is_held={is_held}/>
      }
      :spring(_) => <SpringPad at={layout.places[index]}/>
      :mailbox(_) => continue
    }
  }
}

// The seals of the houses down one side of a gate, in a row beside it.
view Signpost(layout: Layout, chute: Chute, direction: F64) {
  <g
    class="signpost"
    data-to={chute.to}
    transform="translate({layout.curves[chute.id].at(0.0).svg()})"
  >
    for index, house in routes.houses_below(layout.tangle, chute.to) key index {
      <Seal house={house} radius={9.0} x={direction * (38.0 + 19.0 * F64(index))} y={-8.0}/>
    }
  </g>
}

view GateDial(gate: Gate, at: Point, is_held: Bool) {
  <g
    class="gate"
    class.reversed={gate.is_reversed}
    data-side={gate.side(is_held).name}
    transform="translate({at.svg()})"
  >
    <circle class="dial" r="25"/>
    <path class="arrow" d="M-5 -15Q0 -20 5 -15V10H14L0 34L-14 10H-5Z"/>
    <circle class="pin" r="2.5"/>
  </g>
}

view SpringPad(at: Point) {
  <g class="spring" transform="translate({at.svg()})">
    <circle r="23"/>
    <path d="M-11 -11H11L-9 -5L9 -1L-9 4L9 8L-11 12H11"/>
  </g>
}
