// The notice that saved games couldn't be read. The unreadable text stays where it is until the
// next save, which moves it to another key. That may come before the notice is dismissed or after,
// with a reload between, so the browser keeps which has happened.
import json { Json }
import storage
import widgets/toasts

type Progress = neither | moved | dismissed
Progress is Json

pub helper lost_games_notice(is_unreadable: Bool) {
  live progress = storage.slot("lost-games-notice", Progress.neither, shows_notice: false)

  pub fn before_saving_over() {
    @progress.change(it => if it == :neither { it = :moved })
  }

  task show_until_dismissed {
    run while @progress.value == :moved or (@progress.value == :neither and is_unreadable)

    notice = "Your saved games couldn't be read, and have been set aside."
    _ = await toasts.show_with_button(notice, "OK", kind: :warning, duration: 0s)
    @progress.set(:dismissed)
  }

  task get_ready_for_another {
    run while @progress.value == :dismissed and not is_unreadable

    @progress.set(:neither)
  }
}
