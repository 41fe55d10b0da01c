import widgets/tabs
import widgets/toasts
import widgets/tooltips

import ./game
import ./pack/hand
import ./pack/packing_screen { PackingScreen }
import ./rules/errands { Errand }

view Page() {
  <main class="light" on.keydown.escape={hand.let_go()}>
    <header class="masthead">
      <h1>"All in "<em>"One"</em>" Trip"</h1>
      <tabs.Tabs
        id="errands"
        aria-label="Errands"
        items={Errand.all}
        selected={game.errand}
        on.select={game.choose(value)}
      >
        view label(errand) {
          "{Int(errand) + 1}"<span class="sr-only">" {errand.title}"</span>
        }
      </tabs.Tabs>
    </header>
    <tabs.Panel id="errands">
      <PackingScreen key={game.errand}/>
    </tabs.Panel>
    <toasts.ToastList/>
    <tooltips.Tooltips/>
  </main>
}
