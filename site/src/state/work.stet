// The supervisor's work, and what follows from it.
import ../rules/digs
import ../rules/fit
import ../rules/handover { first_desk }
import ../rules/night { Delay }
import ../rules/shed { Lane }
import ../rules/timetable { Flight, Unit }

pub var desk = first_desk()

pub live plan = @desk.plan
pub live ledger = digs.ledger(@plan)
pub live extra_moves = digs.extra_moves(@plan)
pub live buried = @ledger.map(dig => dig.unit)
pub live in_conflict = fit.in_conflict(@plan)

pub fn delay(flight: Flight, minutes: Delay) { @desk.delay(flight, minutes) }

// Fails with the reason if the unit doesn't fit.
pub fn park(unit: Unit, lane: Lane) { @desk.park(unit, lane) }

pub fn unpark(unit: Unit) { @desk.unpark(unit) }
