// The notebook in the browser's storage, which every tab shares.
import storage
import ./lost_games { lost_games_notice }
import ./notebook { Notebook }

live slot = storage.slot("panning-for-words", Notebook {})
live notice = lost_games_notice(@slot.is_unreadable)

pub live latest = @slot.value

// A tab that was frozen hasn't heard what the others did meanwhile.
pub fn catch_up() { @slot.read_again() }

// Every save comes through here, since a tab that was frozen may not have heard of unreadable text.
pub fn change(make_change: pure fn(edit Notebook)) {
  catch_up()
  if @slot.is_unreadable { @notice.before_saving_over() }
  @slot.change(make_change)
}
