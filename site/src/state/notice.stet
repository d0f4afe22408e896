// The toast that tells her what has just happened. There's one at a time, and it goes as soon as
// the plan that it's about is no longer on show.
import widgets/toasts
import ../rules/plan { Plan }
import ./work

var subject: Plan? = none

pub action show(text: Text, kind: toasts.Kind = :info) {
  restart if running

  @subject = work.plan

  // Only a toast with a button goes when its caller is stopped.
  _ = await toasts.show_with_button(text, "Dismiss", kind: kind, duration: 8s)
}

task withdraw {
  run while @subject != work.plan

  show.stop()
}
