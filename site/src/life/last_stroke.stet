// The last stroke is the one that Undo would take back. There are two parts to its record.
// - A `LastStroke`, which the world keeps, says which stroke it is and what it did to the flags.
// - Its coat (rules/coat.stet) says what it put in each cell, and how much of that has been eaten.
//   The ledger keeps that, since only the ledger sees pigment move.
// In world.stet, `begin_last_stroke` starts both afresh, `paint` keeps them up to date, and `undo`
// uses them up. A claim on World holds the two to the same ground.
import ../rules/tally { unmarked }
import ./grounds { GroundNumber, Grounds }

// `began` is what the count of paintings was when it first added algae, so no two are the same.
pub data StrokeId { ground: GroundNumber, began: Size }

// A stroke has no id or ground until it adds some algae. A `fresh` one then becomes the last
// stroke. An `aside` doesn't, since it's a dab in the middle of a stroke that will end after it.
pub type Progress = fresh | aside | begun(StrokeId)

// `others_last_painted` is when any other stroke last painted its ground. Undo sets the flag's
// `last_painted` back to that, so an undone stroke doesn't save its ground from retiring.
pub data LastStroke { id: StrokeId, is_founder: Bool, others_last_painted: Size }

// This comes before the stroke's first paint, while its flag still has the others' date.
pub fn LastStroke.new(id: StrokeId, is_founder: Bool, grounds: Grounds) -> LastStroke {
  proved require grounds.rank_of(id.ground) != unmarked

  flag = grounds.flags[grounds.rank_of(id.ground) - 1]
  LastStroke { id, is_founder, others_last_painted: flag.last_painted }
}

// Another stroke, such as an aside, has painted a ground. Its algae will stay when this one is
// undone, so if the ground is this one's too, it must still count as painted then.
pub fn LastStroke.note_other_paint(edit self, ground: GroundNumber, painting: Size) {
  if ground == @id.ground { @others_last_painted = painting }
}
