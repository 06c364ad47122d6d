// Which group the page shows: the one that's held open, or else the next in the queue.
import ./rules/groups { Group, largest_doubtful }
import ./rules/verdicts { Signature }
import ./work

// While this is none, or its group has gone, the queue picks one.
pub var held: Signature? = none

// This also counts the times that the open group was opened again.
pub var times_opened = 0

live queue_position = largest_doubtful(work.bugs)
pub live next_in_queue: Signature? = @queue_position.map(at => work.bugs[at].signature)
pub live position = work.bugs.find_where(it => it.signature == @held) else @queue_position
pub live current: Group? = @position.map(at => work.bugs[at])

pub fn hold(signature: Signature?) { @held = signature }

pub fn open(signature: [Text]) {
  hold(signature.list())
  @times_opened += 1
}
