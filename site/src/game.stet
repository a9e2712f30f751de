// The day that's being played, and the clock that drives it.
import storage
import widgets/dialog
import ./advice { Notice, advise }
import ./rules/clock { ticks_per_second }
import ./rules/day { Day }
import ./rules/diary { Diary, entry_of }
import ./rules/parade { parade }
import ./rules/paving { Stone }
import ./rules/progress { Progress }
import ./rules/rope { Rope }
import ./rules/slide { Slide }
import ./rules/solids { Solid }
import ./rules/stars { stars_earned }
import ./rules/visit { Color }
import ./rules/week { Weekday }
import ./sound

pub type Phase = morning | playing | dusk

pub var phase = Phase.morning
pub var day = parade()
pub var diary = Diary(@day)
pub var is_paused = false
pub var is_hurried = false
pub var is_reading_guide = false

// The report is only ever of a whole day, and the replay has one entry for each of its ticks.
tested claim (@phase == :dusk) == @day.is_over()
tested claim @diary.last_tick() == @day.tick

pub live progress = storage.slot("progress", Progress())

// How things stand now. The picture, the advice and the diary share it, since it takes a search to
// find who's cut off.
pub live present = entry_of(@day)

var notice: Notice? = none

pub fn advice(is_whistle_raised: Bool) -> Text {
  @notice?.text() else advise(@day, @present.cut_off, @is_paused, is_whistle_raised)
}

// How much of the next tick has gone by.
var fraction = 0.0

// The picture runs up to a tick behind the rules, so that it can blend two ticks that it knows.
pub fn shown_time() -> F64 { F64(@day.tick - 1) + @fraction }

pub fn begin(weekday: Weekday) { start(Day(weekday, Random.below(1_000_000_000)), :playing) }

fn go_home() { start(parade(), :morning) }

// Goes back to the week, but asks first if that would throw a day away.
pub action leave() {
  skip if running

  if @phase == :playing {
    is_sure = await dialog.confirm(
      "Leave {@day.weekday.title}?",
      detail: "The day will be lost, and will earn no stars.",
      accept: "Leave",
      decline: "Stay",
      is_destructive: true,
    )

    if not is_sure { return }
  }

  go_home()
}

fn start(take new_day: Day, new_phase: Phase) {
  @day = new_day
  @diary = Diary(@day)
  @fraction = 0.0
  @is_paused = false
  @is_hurried = false
  @notice = none
  @phase = new_phase
}

pub fn toggle_pause() { @is_paused = not @is_paused }

pub fn toggle_hurry() { @is_hurried = not @is_hurried }

pub fn open_guide() { @is_reading_guide = true }

pub fn close_guide() { @is_reading_guide = false }

pub fn pass_time(seconds: F64) {
  if @phase == :dusk or @is_paused or @is_reading_guide or leave.running { return }
  @fraction += seconds * F64(ticks_per_second) * (if @is_hurried { 3.0 } else { 1.0 })
  while @fraction >= 1.0 and not @day.is_over() {
    @fraction -= 1.0
    tick()
  }

  if not @day.is_over() { return }
  if @phase == :playing { end_day() } else { go_home() }
}

fn tick() {
  lifted_before = @day.crowd.lifted
  @day.advance()
  @diary.record(@present)
  if @phase != :playing { return }
  if @day.crowd.lifted > lifted_before { sound.play(:lift) }
  if @day.visits.any(visit => visit.visitor.arrival == @day.tick) { sound.play(:arrival) }
}

fn end_day() {
  (weekday, stars) = (@day.weekday, stars_earned(@day))
  @progress.change(it => it.record(weekday, stars))
  @phase = :dusk
  sound.play(:dusk)
}

pub action notify(news: Notice) {
  restart if running

  @notice = news
  await sleep(4s)
  @notice = none
}

pub fn clear_notice() { @notice = none }

pub fn lay(rope: Rope) {
  @notice = none
  match @day.lay(rope) {
    :laid => sound.play(:rope_laid)
    :none_spare => notify(:no_spare_rope)
    :already_there => notify(:rope_already_there)
  }
}

pub fn slide(slide: Slide) {
  @notice = none
  match @day.slide(slide) {
    :slid => sound.play(:rope_laid)
    :refused(snag) => notify(:slide_refused(snag))
    :unmoved => return
  }
}

pub fn reclaim(rope: Rope) {
  @day.reclaim(rope)
  sound.play(:rope_reclaimed)
  @notice = none
}

pub fn reclaim_all() {
  @day.reclaim_all()
  sound.play(:rope_reclaimed)
  @notice = none
}

pub live can_whistle = @day.ticks_to_breathe() == 0

// Returns whether it was blown.
pub fn blow(stone: Stone) -> Bool {
  outcome = @day.blow(stone)
  match outcome {
    :blown => {
      @notice = none
      sound.play(:whistle)
    }
    :refused(obstacle) => notify(:whistle_refused(obstacle))
    :too_soon => panic("the whistle can't be raised until it can be blown")
  }

  outcome == :blown
}

pub fn name(card: Color, solid: Solid) {
  match @day.name(card, solid) {
    :right => sound.play(:right_name)
    :wrong => sound.play(:wrong_name)
    :ignored => return
  }
}
