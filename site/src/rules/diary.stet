// Where everyone was at each tick of a day. The page draws from this both as the day goes by and
// when it's replayed at dusk, so the replay is what really happened.
import ./crowd { Citizen, CutOff }
import ./day { Day }
import ./geometry { Point, center_of }
import ./paving { Step }
import ./rope { Rope }

pub type Mood = indoors | walking | called | feeling | lifted(since: Int)

pub data Figure { place: Point, mood: Mood, heading: Step = :east }

pub data Entry { figures: List<Figure>, ropes: List<Rope>, cut_off: CutOff }

pub type Diary { entries: List<Entry> } where not entries.is_empty()

pub fn Diary.new(day: Day) -> Diary { Diary { entries: [entry_of(day)] } }

pub fn Diary.record(edit self, take entry: Entry) { @entries.push(entry) }

pub fn Diary.last_tick(self) -> Int { @entries.size - 1 }

pub fn entry_of(day: Day) -> Entry {
  claim every i, citizen in day.crowd.citizens {
    result.cut_off.walkers.has(i) == citizen.has_no_way(day.present_ground())
  }

  figures = day.crowd.citizens.map(citizen => figure_of(citizen, day.tick))
  Entry { figures, ropes: day.ropes.laid, cut_off: day.cut_off() }
}

fn figure_of(citizen: Citizen, tick: Int) -> Figure {
  match citizen.doing {
    :indoors(_) => Figure { place: center_of(citizen.last_door), mood: :indoors }
    :lifted(from, since) => Figure { place: from, mood: :lifted(since) }
    :walking(walk) => {
      mood: Mood = if walk.call is not none {
        :called
      } else if citizen.curiosity.is_feeling(tick) {
        :feeling
      } else {
        :walking
      }

      Figure { place: walk.position(), mood, heading: walk.heading }
    }
  }
}

// How things stood at `time`, which is in ticks and may lie between two of them.
pub fn Diary.at(self, time: F64) -> Entry {
  tick = time.ceil().to_int_clamped(0, @last_tick())
  @blend(@entries[tick], tick, time)
}

// The same for a time in the last tick. It takes a fresh entry, since the warden may have turned or
// freed someone after that tick's was written.
pub fn Diary.present(self, take now: Entry, time: F64) -> Entry { @blend(now, @last_tick(), time) }

// Moves those who are walking at `tick` back to where they were at `time`.
fn Diary.blend(self, take entry: Entry, tick: Int, time: F64) -> Entry {
  share = (F64(tick) - time).clamp(0.0, 1.0)
  for i, before in @entries[max(tick - 1, 0)].figures {
    edit figure = entry.figures[i]
    if figure.mood is :walking | :called { figure.place = figure.place.mix(before.place, share) }
  }

  entry
}
