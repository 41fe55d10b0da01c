import widgets/tabs

import ./game
import ./pack/briefing { Briefing }
import ./pack/trunk { Trunk }
import ./rules/errands { Errand }

view Page() {
  <main class="light">
    <header class="masthead">
      <h1>"All in "<em>"One"</em>" Trip"</h1>
      <tabs.Tabs
        id="errands"
        aria-label="Errands"
        items={Errand.all}
        selected={game.errand}
        on.select={game.choose(value)}
      >
        view label(errand) {
          "{Int(errand) + 1}"<span class="sr-only">" {errand.title}"</span>
        }
      </tabs.Tabs>
    </header>
    <tabs.Panel id="errands">
      <Briefing errand={game.errand}/>
      <Trunk/>
    </tabs.Panel>
  </main>
}
