// The moment that the page shows.
import ../rules/replay { Cue, cue_after }
import ../rules/shift { Minute, Span, at }
import ./plates
import ./work

pub const tick_minutes = 5
const tick_time = 200ms
const move_time = 900ms

// The page opens just before the first flight loads, when the shed is at its fullest.
pub var cue = Cue { minute: at(21, 15) }

pub live minute = @cue.minute
pub live moves_made = @cue.moves_made(work.all_moves)
pub live is_playing = play_until.running

fn jump_to(next: Cue) {
  pause()
  @cue = next
}

pub fn set(time: Minute) { jump_to(Cue { minute: time }) }

pub fn show_part_of(span: Span) {
  set(if span.has(@minute) { @minute } else { span.from })
}

pub fn step_forward() {
  if @moves_made < work.all_moves.size { jump_to(cue_after(work.all_moves, @moves_made + 1)) }
}

pub fn step_back() {
  if @moves_made > 0 { jump_to(cue_after(work.all_moves, @moves_made - 1)) }
}

pub fn pause() { play_until.stop() }

pub fn play_or_pause() {
  if @is_playing { return pause() }
  end = work.plan.night.last_take_off()
  if @minute >= end { set(0) }
  play_until(end, tick_time)
}

// Plays the moves of one minute, after a moment to take in the scene.
pub fn watch(time: Minute) {
  plates.turn_to(:floor_plan)
  jump_to(Cue { minute: time, held_back: work.all_moves.count(move => move.minute == time) })
  play_until(time, move_time)
}

action play_until(end: Minute, lead_in: Duration) {
  restart if running

  var rest = lead_in
  while @minute < end or work.all_moves.get(@moves_made)?.minute == end {
    await sleep(rest)
    tick = min(@minute + tick_minutes, end)
    if work.all_moves.get(@moves_made) is some(next) and next.minute <= tick {
      @cue = cue_after(work.all_moves, @moves_made + 1)
      rest = move_time
    } else {
      @cue = Cue { minute: tick }
      rest = tick_time
    }
  }
}
