// The supervisor's work, which is saved in her browser, and what follows from it.
import storage
import extra/undo { History }
import ../rules/desk { Desk, Draft, Taking }
import ../rules/digs
import ../rules/fit
import ../rules/handover { first_desk }
import ../rules/moves
import ../rules/night { Delay }
import ../rules/plan { Plan }
import ../rules/shed { Lane }
import ../rules/shift { Span }
import ../rules/swaps { Offer }
import ../rules/load_list { Flight, Unit }

var history = History<Desk>.new()

// The page used to save in this area of storage. What's there stands in until her next change, and
// is never written to. See "Older saves" in README.md.
live in_old_area = storage.slot("desk", first_desk())

// Only `:unsent` outlasts a crash of the browser.
//
// Undo would erase another tab's work, so that tab's changes end this one's history. Word of them
// can come late, so whatever uses the history reads what's saved first.
live saved =
  storage.slot("desk", @in_old_area.value, area: :unsent, on.outside_change: @history.clear())

// Each tab has its own draft open, and starts on the one that was opened last.
live last_opened = storage.slot("draft", @saved.value.draft)
pub var draft = @last_opened.value

pub live current = @saved.value
pub live plan = plan_for(@draft)
pub live list = @saved.value.plan.night.list
pub live all_moves = moves.in_order(@plan)
pub live ledger = digs.ledger(@plan)
pub live extra_moves = digs.extra_moves(@plan)
pub live buried = @ledger.map(dig => dig.unit)
pub live in_conflict = fit.in_conflict(@plan)

pub live is_unreadable =
  @saved.is_unreadable or (@saved.found is none and @in_old_area.is_unreadable)

pub live can_undo = @history.can_undo()
pub live can_redo = @history.can_redo()

pub fn plan_for(which: Draft) -> Plan { @saved.value.plan_for(which) }

// Opening a draft isn't a step to undo.
pub fn open(which: Draft) {
  @draft = which
  @last_opened.set(which)
}

fn change<E>(make_change: pure fn(edit Desk) fails E) fails E {
  @saved.read_again()
  (before, shown) = (copy @saved.value, @draft)
  @saved.change(it => {
    it.open(shown)
    make_change(edit it)

    // Otherwise a change that did nothing would count as one, here and in other tabs.
    it.open(before.draft)
  })

  if @saved.value != before { @history.record(before) }
}

// Fails with the reason if the unit doesn't fit.
pub fn park(unit: Unit, lane: Lane) { change(it => it.park(unit, lane)) }

pub fn unpark(unit: Unit) { change(it => it.unpark(unit)) }

// Fails with the reason if either unit wouldn't fit.
pub fn swap(offer: Offer) { change(it => it.swap(offer)) }

pub fn delay(flight: Flight, minutes: Delay) { change(it => it.delay(flight, minutes)) }

pub fn close(lane: Lane, span: Span) { change(it => it.close(lane, span)) }

pub fn reopen(lane: Lane) { change(it => it.reopen(lane)) }

pub fn copy_other() { change(it => it.copy_other()) }

pub fn clear() { change(it => it.clear()) }

// Fails with the list's faults, if it has any.
pub fn take_list(text: Str, taking: Taking) { change(it => it.take_list(text, taking)) }

pub fn open_sample() {
  change(it => it = first_desk())
  open(:first)
}

pub fn undo_change() {
  @saved.read_again()
  var restored = copy @saved.value
  if @history.undo(edit restored) { restore(restored) }
}

pub fn redo_change() {
  @saved.read_again()
  var restored = copy @saved.value
  if @history.redo(edit restored) { restore(restored) }
}

// If just one draft changes, that one is opened, so that nothing changes out of her sight.
fn restore(restored: Desk) {
  changed = Draft.all.filter(which => restored.plan_for(which) != plan_for(which))
  open(if changed is [only] { only } else { @draft })
  @saved.set(restored)
}
