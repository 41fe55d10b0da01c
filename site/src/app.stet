import icons { Icon }
import widgets/dialog
import widgets/tabs
import widgets/toasts
import widgets/tooltips

import ./chooser { Chooser }
import ./errand_tabs { ErrandTabs }
import ./game
import ./help { Help }
import ./pack/hand
import ./pack/packing_screen { PackingScreen }
import ./rules/packing { Packing }
import ./saved
import ./walk/film { Film }
import ./walk/playback
import ./walk/walk_screen { WalkScreen }

// Whichever handler starts it, a walk that's shown came from Packing.walk, and so has its claims.
claim before Film.new(trip) { Packing.walk returned some(trip) }

view Page() {
  var shows_help = false

  <main class="light" on.keydown.escape={hand.empty()}>
    <header class="masthead">
      <h1>"All in "<em>"One"</em>" Trip"</h1>
      <ErrandTabs/>
      if game.errand.origin is :fresh(fresh) { <Chooser fresh={fresh}/> }
      <div class="extras">
        <button class="ghost" on.click={@shows_help = true}>
          <Icon name={icons.book_open}/>"How it works"
        </button>
        <button
          class="ghost icon"
          aria-label={if saved.is_muted { "Unmute" } else { "Mute" }}
          on.click={saved.toggle_sound()}
        >
          <Icon name={if saved.is_muted { icons.volume_x } else { icons.volume_2 }}/>
        </button>
      </div>
    </header>
    <tabs.Panel id="errands">
      if playback.showing is some(film) {
        <WalkScreen film={film}/>
      } else {
        <PackingScreen/>
      }
    </tabs.Panel>
    if @shows_help { <Help on.close={@shows_help = false}/> }
    <dialog.ConfirmDialog/>
    <toasts.ToastList/>
    <tooltips.Tooltips/>
  </main>
}
