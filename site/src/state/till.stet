// The till as it's saved in this browser. Every tab shares it.
import json { Json }
import storage
import ../rules/cash { Cash, Piece }
import ../rules/closing { Closing }
import ../rules/shift { Shift }

pub type Stage = unused | open(Shift) | closed(Closing)

// `count` is an opening or closing count that's under way, so that a reload doesn't lose it.
data Saved { stage: Stage = :unused, count: Cash = Cash.empty() }
Saved is Json

live saved = storage.slot("till", Saved {}, area: :unsent)

pub live stage = @saved.value.stage
pub live count = @saved.value.count
pub live is_unreadable = @saved.is_unreadable and @stage is :unused

pub fn set_count(piece: Piece, number: u32) { @saved.change(it => it.count.set(piece, number)) }

pub fn replace_count(cash: Cash) { @saved.change(it => it.count = cash) }

pub fn open(volunteer: Str) {
  now = Clock.now()
  @saved.change(it => {
    if it.stage is :open(_) { return }
    it = Saved { stage: :open(Shift(now, volunteer, it.count)) }
  })
}
