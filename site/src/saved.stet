// What's kept in the browser between visits.
import json { Json }
import storage

import ./rules/classics { Classic }
import ./rules/errands { Errand }
import ./rules/fresh { Fresh }
import ./rules/packing { Packing }
import ./rules/plan
import ./rules/record { Record, Star }

// Errands are known here by their names.
data Progress {
  latest: Text = "",
  latest_fresh: Text = "",
  records: Map<Text, Record> = Map(),
  is_muted: Bool = false,
}

Progress is Json

live progress = storage.slot("progress", Progress {})

pub live is_muted = @progress.value.is_muted
pub live latest_fresh = Fresh.from_name(@progress.value.latest_fresh) else Fresh {}

// A tab that was frozen in the background hasn't heard what the others have saved.
pub fn catch_up() { @progress.read_again() }

pub fn toggle_sound() { @progress.change(it => it.is_muted = not it.is_muted) }

pub fn latest_errand() -> Errand {
  Errand.from_name(@progress.value.latest) else Classic.few_things.errand()
}

fn record_of(errand: Errand) -> Record { @progress.value.records.get(errand.name()) else Record {} }

pub fn packing_for(errand: Errand) -> Packing {
  record = record_of(errand)
  plan.replay(errand, record.moves, record.knots)
}

pub fn best(errand: Errand) -> Int? { record_of(errand).best }
pub fn star(errand: Errand) -> Star? { record_of(errand).star(errand.shopping().size) }

pub fn can_lose_full_star(errand: Errand) -> Bool {
  record_of(errand).can_lose_full_star(errand.shopping().size)
}

pub fn keep_errand(errand: Errand) {
  @progress.change(it => {
    it.latest = errand.name()
    if errand.origin is :fresh(_) { it.latest_fresh = errand.name() }
  })
}

pub fn keep_packing(errand: Errand, packing: Packing) {
  @progress.change(it => {
    edit record = it.records.get_or_insert(errand.name(), Record {})
    record.moves = plan.moves_of(packing)
    record.knots = packing.knots.keys()
  })
}

pub fn keep_score(errand: Errand, delivered: Int) {
  @progress.change(it => it.records.get_or_insert(errand.name(), Record {}).note_trip(delivered))
}

pub fn keep_hint(errand: Errand) {
  @progress.change(
    it => it.records.get_or_insert(errand.name(), Record {}).note_hint(errand.shopping().size)
  )
}
