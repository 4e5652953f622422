// What the browser keeps from one visit to the next.
import json { Json }
import storage
import ./rules/season { Score }

data Saved {
  is_assisted: Bool = false,
  is_muted: Bool = false,
  best_grams: Int = 0,
  best_season: Score? = none,
}

Saved is Json

live slot = storage.slot("ospreys-shift", Saved {})

pub live is_assisted = @slot.value.is_assisted
pub live is_muted = @slot.value.is_muted
pub live best_grams = @slot.value.best_grams
pub live best_season = @slot.value.best_season

pub fn toggle_mute() { @slot.change(it => it.is_muted = not it.is_muted) }
pub fn set_assisted(is_on: Bool) { @slot.change(it => it.is_assisted = is_on) }

pub fn record_day(grams: Int) {
  @slot.change(it => it.best_grams = max(it.best_grams, grams))
}

pub fn record_season(score: Score) {
  @slot.change(it => it.best_season = max(it.best_season else score, score))
}
