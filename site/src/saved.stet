// What the browser keeps from one visit to the next.
import json { Json }
import storage
import ./game
import ./rules/season { Score, Season }

data Saved {
  is_assisted: Bool = false,
  is_muted: Bool = false,
  best_grams: Int = 0,
  best_season: Score? = none,
}

Saved is Json

live slot = storage.slot("ospreys-shift", Saved {})

// The season has a slot of its own, so that one that can't be read takes nothing else with it. If
// another tab saves it, this one is out of date, and mustn't go on to save over that.
live season_slot =
  storage.slot<Season?>("ospreys-shift-season", none, on.outside_change: game.show_title())

pub live season = @season_slot.value
pub live is_assisted = @slot.value.is_assisted
pub live is_muted = @slot.value.is_muted
pub live best_grams = @slot.value.best_grams
pub live best_season = @slot.value.best_season

pub fn toggle_mute() { @slot.change(it => it.is_muted = not it.is_muted) }
pub fn set_assisted(is_on: Bool) { @slot.change(it => it.is_assisted = is_on) }

pub fn record_day(grams: Int) {
  @slot.change(it => it.best_grams = max(it.best_grams, grams))
}

pub fn record_season(score: Score) {
  @slot.change(it => it.best_season = max(it.best_season else score, score))
}

pub fn keep_season(take latest: Season) {
  // A shift that's half flown is never saved, so after a reload it starts afresh.
  proved require latest.is_between_shifts()

  @season_slot.set(latest)
}
