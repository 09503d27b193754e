// What can happen to one numbered copy of a key, and how copies are counted.
import json { Json }
import ./ids { HolderId, PatternId }

// A pattern's copies are numbered from 1, in the order that they were cut.
pub data CopyId is Json { pattern: PatternId, number: Int }

pub fn patterns_of(keys: [CopyId]) -> Set<PatternId> { Set.of(keys.map(key => key.pattern)) }

// `by` is none for a copy that went missing from stock.
pub type Status = in_stock | issued(HolderId) | lost(by: HolderId?) | destroyed

pub type Event = issue(HolderId) | take_back | lose | find | destroy

// Returns none if the event can't happen to a copy with this status.
pub fn Status.after(self, event: Event) -> Status? {
  // Writing a lost copy off as destroyed would hide the locks that it opens.
  claim if self is :lost(_) { (result is not none) == (event is :find) }
  claim if self is :destroyed { result is none }

  // A loss can always be reported, and a copy only goes to the person that it's issued to.
  claim if event is :lose {
    (result is some(:lost(_))) == (self is :in_stock | :issued(_))
  }

  claim if result is some(:issued(holder)) { event == :issue(holder) }
  claim if event is :issue(holder) { (result == :issued(holder)) == (self is :in_stock) }

  match (self, event) {
    (:in_stock, :issue(holder)) => :issued(holder)
    (:in_stock, :lose) => :lost(none)
    (:issued(holder), :lose) => :lost(holder)
    (:issued(_), :take_back) | (:lost(_), :find) => :in_stock
    (:in_stock | :issued(_), :destroy) => :destroyed
    else => none
  }
}

pub data Counts is Json { cut: Int, in_stock: Int, issued: Int, lost: Int, destroyed: Int }

pub fn Counts.of(statuses: [Status]) -> Counts {
  claim result.cut == statuses.size
  claim result.cut == result.in_stock + result.issued + result.lost + result.destroyed
  claim result.in_stock == statuses.count_of(:in_stock)
  claim result.issued == statuses.count(status => status is :issued(_))
  claim result.lost == statuses.count(status => status is :lost(_))
  claim result.destroyed == statuses.count_of(:destroyed)

  Counts {
    cut: statuses.size,
    in_stock: statuses.count(status => status is :in_stock),
    issued: statuses.count(status => status is :issued(_)),
    lost: statuses.count(status => status is :lost(_)),
    destroyed: statuses.count(status => status is :destroyed),
  }
}
