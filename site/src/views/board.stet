// The canvas that shows the town, and what the warden does on it.
import browser
import ../draw/ink { Pen }
import ../draw/ropes { Hand }
import ../draw/flatland { draw_flatland }
import ../draw/tags { tags_of }
import ../game
import ../roping { Pointer }
import ../rules/geometry { point }
import ../rules/paving { columns, rows }
import ../rules/visit { color_of }
import ./frames { animate }

live hand = match roping.in_hand {
  :nothing => Hand { cursor: roping.cursor_stone, pointed_at: roping.pointed_at }
  :laying(anchor, rope) => Hand { cursor: roping.cursor_stone, anchor, pending: rope }
  :sliding(slide, _) => Hand { cursor: roping.cursor_stone, slide }
  :whistle => Hand { cursor: roping.cursor_stone, whistle: roping.whistle_aim }
}

fn play_frame(pen: Pen, seconds: F64) {
  game.pass_time(seconds)
  time = game.shown_time()
  draw_flatland(pen, game.day, game.diary.present(game.present, time), time, @hand)
}

fn pointer_of(event: PointerEvent) -> Pointer {
  pixel = point(event.x, event.y)
  place = pixel * (F64(columns) / event.width) - point(0.5, 0.5)
  Pointer { id: event.id, is_touch: event.touch, place, pixel }
}

pub view Board() {
  <div class="town">
    <canvas
      id="board"
      class.over-rope={@hand.pointed_at is not none}
      class.paused={game.is_paused}
      role="application"
      aria-label="The town"
      tabindex="0"
      autofocus
      on.mount={await animate(element, play_frame)}
      on.pointerdown={if event.button == 0 { roping.press_at(pointer_of(event)) }}
      on.pointermove={roping.move_to(pointer_of(event))}
      on.pointerup={roping.release_at(pointer_of(event))}
      on.pointercancel={roping.cancel()}
      on.pointerleave={roping.move_away()}
      on.blur={roping.cancel()}
    ></canvas>
    for tag in tags_of(game.day, whistle: roping.whistle_aim) {
      <span
        class="number {color_of(tag.number).name} {tag.side.name}"
        class.faint={tag.hides_stone(roping.whistle_aim)}
        style.left="{100.0 * (tag.anchor.x + 0.5) / F64(columns)}%"
        style.top="{100.0 * (tag.anchor.y + 0.5) / F64(rows)}%"
      >
        "{tag.number + 1}"
      </span>
    }
  </div>
}
