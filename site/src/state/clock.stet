// The moment that the page shows.
import ../rules/replay { Cue, cue_after }
import ../rules/shift { Minute, Span }
import ./plates
import ./work

const tick_minutes = 5
const tick_time = 200ms
const move_time = 900ms

// A night opens just before the first flight is due to load, when the shed is at its fullest.
live opening: Minute = max(0, work.list.first_loading() - 15)

pub var cue = Cue { minute: @opening }

// The slider has to be able to stop at every move.
pub live slider_step = if work.list.keeps_to(tick_minutes) { tick_minutes } else { 1 }
pub live minute = @cue.minute
pub live moves_made = @cue.moves_made(work.all_moves)
pub live is_playing = play_until.running
live last_take_off = work.plan.night.last_take_off()

fn jump_to(next: Cue) {
  pause()
  @cue = next
}

pub fn set(time: Minute) { jump_to(Cue { minute: time }) }

pub fn show_opening() { set(@opening) }

pub fn show_part_of(span: Span) {
  set(if span.has(@minute) { @minute } else { span.from })
}

pub fn step_forward() {
  if @moves_made < work.all_moves.size { jump_to(cue_after(work.all_moves, @moves_made + 1)) }
}

pub fn step_back() {
  if @moves_made > 0 { jump_to(cue_after(work.all_moves, @moves_made - 1)) }
}

pub fn pause() { play_until.stop() }

pub fn play_or_pause() {
  if @is_playing { return pause() }
  if @minute >= @last_take_off { set(0) }
  play_until(none, tick_time)
}

// Plays the moves of one minute, after a moment to take in the scene.
pub fn watch(time: Minute) {
  plates.turn_to(:floor_plan)
  jump_to(Cue { minute: time, held_back: work.all_moves.count(move => move.minute == time) })
  play_until(time, move_time)
}

// With no `end`, it plays until the last flight has gone, which a delay can change meanwhile.
action play_until(end: Minute?, lead_in: Duration) {
  restart if running

  var rest = lead_in
  while is_short_of(end else @last_take_off) {
    await sleep(rest)
    tick = (end else @last_take_off).clamp(@minute, @minute + tick_minutes)
    if work.all_moves.get(@moves_made) is some(next) and next.minute <= tick {
      @cue = cue_after(work.all_moves, @moves_made + 1)
      rest = move_time
    } else {
      @cue = Cue { minute: tick }
      rest = tick_time
    }
  }
}

fn is_short_of(end: Minute) -> Bool {
  @minute < end or work.all_moves.get(@moves_made)?.minute == end
}
