// The cards on which the warden names the visitors. Each has its own place, taken or not.
import browser
import ../draw/ink { hue_of }
import ../draw/slices { draw_sketch }
import ../game
import ../rules/border { Segment, border_of }
import ../rules/clock { ticks_per_second }
import ../rules/riddle { Riddle }
import ../rules/solids { Solid }
import ../rules/visit { Color, color_of }
import ./portrait { Portrait }

const contour_ticks = 2 * ticks_per_second

fn seconds_until(tick: Int) -> Int { (tick - game.day.tick).ceil_div(ticks_per_second) }

pub view Card(color: Color) {
  <section class="visitor-card {color.name}" aria-label="The {color.name} card">
    if game.day.visit_on(color) is some(number) {
      <Caller key={number} color={color} number={number}/>
    } else {
      <p class="quiet">"All quiet."</p>
    }
  </section>
}

view Caller(color: Color, number: Size) {
  live riddle = game.day.visits[number].riddle
  live seconds_left = seconds_until(game.day.visits[number].visitor.departure())

  // The pointer and the focus can be on different choices, and the one that came last has the clue.
  var pointed_at: Solid? = none
  var focused: Solid? = none
  var is_pointer_last = false
  live considered = if @focused is none or (@is_pointer_last and @pointed_at is not none) {
    @pointed_at
  } else {
    @focused
  }

  fn choose(solid: Solid) {
    // Naming disables or removes the button, which may then never hear that it has lost the focus.
    @focused = none
    game.name(color, solid)
  }

  <header>
    <span class="number">"{number + 1}"</span>
    if @considered is some(solid) and not @riddle.is_solved {
      <p class="clue" role="tooltip">{solid.clue}</p>
    } else {
      <h2>"Visitor {number + 1} of {game.day.visits.size}"</h2>
    }
    <span class="leaves">"gone in {@seconds_left} s"</span>
  </header>
  <canvas
    class="sketch"
    role="img"
    aria-label="Its slices so far"
    on.mount={await keep_sketching(element, number)}
  ></canvas>
  if @riddle.solution() is some(solid) {
    <div class="solution"><Portrait solid={solid} hue={hue_of(color)}/><h3>{solid.title}</h3></div>
  } else {
    <div class="choices">
      for solid in @riddle.choices key solid.name {
        <button
          class.ruled-out={@riddle.ruled_out.has(solid)}
          disabled={not @riddle.allows(solid, game.day.tick)}
          aria-description={solid.clue}
          on.pointerenter={
            @pointed_at = solid
            @is_pointer_last = true
          }
          on.pointerleave={@pointed_at = none}
          on.focus={
            @focused = solid
            @is_pointer_last = false
          }
          on.blur={@focused = none}
          on.click={choose(solid)}
        >
          <Portrait solid={solid} hue={hue_of(color)}/>{solid.title}
        </button>
      }
    </div>
  }
  <p class="caption">{caption(@riddle)}</p>
}

fn caption(riddle: Riddle) -> Text {
  if riddle.is_solved { return "Named! The dashed line shows all it will yet cover." }

  wait = seconds_until(riddle.next_try)
  if riddle.ruled_out.last() is some(wrong) and wait > 0 {
    return "Not a {wrong.title.lower_ascii()}. Try again in {wait} s."
  }

  "What is it? Name it to see what it will cover."
}

fn keep_sketching(canvas: HTMLCanvasElement, number: Size) {
  pen = canvas.get_context("2d") else return
  visitor = game.day.visits[number].visitor
  var earlier = List<List<Segment>>(), next_contour = visitor.arrival + contour_ticks
  loop {
    tick = game.day.tick
    while next_contour < tick {
      earlier.push(border_of(visitor.sketch_at(F64(next_contour))))
      next_contour += contour_ticks
    }

    draw_sketch(pen, earlier, visitor.sketch_at(F64(tick)), hue_of(color_of(number)))
    await until game.day.tick != tick
  }
}
