// Panning for Words: the pan on a canvas, and beside it the desk where it's played and weighed.
import icons { Icon }
import widgets/dialog
import widgets/toasts
import widgets/tooltips
import ./game
import ./help { Help }
import ./hints { WordList }
import ./ledger { Ledger }
import ./lettering { Ink, Lettering }
import ./logbook { Logbook }
import ./moves
import ./notebook
import ./pan_canvas { PanCanvas }
import ./question
import ./replay
import ./river { River }
import ./scales { Scales }
import ./sound { Speaker, WebAudio }
import ./start_over { StartOver }
import ./swirl_form { SwirlForm }
import ./tips { AskTheAssayer }
import ./weighing { Weighing }

with Lettering = Ink {}
with Speaker = WebAudio {}

// No handler can make a sound, except by way of the function that heeds the switch.
claim never uses Speaker except [sound.play_sound]

// The browser may throw when it's asked for a sound, so a swirl is always saved first.
claim before Speaker.play_swirl(_, _) { moves.save returned _ }

// A question that was asked any other way would still be up when Back returns to the page.
claim never uses dialog.confirm except [question.ask]

// Swirls are only erased once the player has agreed to it.
claim before notebook.Notebook.erase(_, _, _, _) { dialog.confirm returned true }

// Nor is a tip ever charged for without a yes.
claim before notebook.Notebook.buy(_, _, _) { dialog.confirm returned true }

// A row only leaves the logbook after a yes to the question that named its pan.
claim before notebook.Notebook.remove_row(_, number) {
  dialog.confirm(title: "Remove pan {number} from the logbook?") returned true
}

type Sheet = help | words | logbook

var open_sheet: Sheet? = none

view Page() {
  <title>"Panning for Words, No. {game.number}"</title>
  <main class="claim light">
    <River/>
    <Header/>
    <div class="stage">
      <PanCanvas
        pan={replay.shown_pan}
        draft={replay.shown_draft}
        stamp="{replay.owner} PAN · No. {game.number}"
        on.pick={hints.offer_hint(value)}
      />
    </div>
    <Desk/>
    if @open_sheet is some(sheet) {
      match sheet {
        :help => <Help on.close={@open_sheet = none}/>
        :logbook => <Logbook on.close={@open_sheet = none}/>
        :words => <WordList pan={replay.shown_pan} on.close={@open_sheet = none}/>
      }
    }
    <dialog.ConfirmDialog/>
    <toasts.ToastList/>
    <tooltips.Tooltips/>
  </main>
}

view Header() {
  <header>
    <hgroup>
      <h1>"Panning for Words"</h1>
      <p>"Wash out the gray words. Keep the gold."</p>
    </hgroup>
    <Tool label="List the words" on.press={@open_sheet = :words}><Icon name={icons.list}/></Tool>
    <Tool label="Logbook" on.press={@open_sheet = :logbook}><Icon name={icons.book_open}/></Tool>
    <Tool
      label={if sound.is_muted { "Turn sound on" } else { "Turn sound off" }}
      on.press={sound.set_muted(not sound.is_muted)}
    >
      <Icon name={if sound.is_muted { icons.volume_x } else { icons.volume_2 }}/>
    </Tool>
    <Tool label="How to pan" on.press={@open_sheet = :help}>
      <Icon name={icons.circle_question_mark}/>
    </Tool>
  </header>
}

view Tool(label: Str, children: view(), on.press) {
  <button class="ghost icon" aria-label={label} data-tip={label} on.click={on.press()}>
    children()
  </button>
}

view Desk() {
  <div class="desk">
    <Scales/>
    if game.pan.is_finished() {
      <Weighing/>
    } else {
      <SwirlForm key={game.number}/>
      <AskTheAssayer/>
      <Ledger pan={game.pan}/>
    }
    <footer>
      <StartOver/>
      <button on.click={moves.open_todays_pan()}><Icon name={icons.sun}/>"Today's pan"</button>
      <button on.click={moves.open_new_pan()}><Icon name={icons.shovel}/>"New pan"</button>
    </footer>
  </div>
}
