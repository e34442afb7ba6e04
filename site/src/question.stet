// Asking for a yes before something that can't be undone. A claim in app.stet has every question
// come through here.
import browser
import widgets/dialog

// The browser may keep a page that's been left, and show it again just as it was, so leaving takes
// the question down. To take it down for another reason, stop the action that asked it.
pub fn ask(title: Str, detail: Str, accept: Str, decline: Str, if_agreed: concurrent fn()) {
  await race(
    () => {
      is_agreed = await dialog.confirm(
        title,
        detail: detail,
        accept: accept,
        decline: decline,
        is_destructive: true,
      )
      if is_agreed { await if_agreed() }
    },
    () => { _ = await window.next_pagehide() },
  )
}
