// Two readers of one book, from the first invitation onward.

pub type Stage = invited | canceled | declined | agreed | ended

// `moved_by` is whichever of the two brought the pairing to this stage.
pub data Pairing { book_id: Text, first_id: Text, second_id: Text, stage: Stage, moved_by: Text }
  where first_id != second_id and (moved_by == first_id or moved_by == second_id)

pub fn Pairing.includes(self, reader_id: Str) -> Bool {
  @first_id == reader_id or @second_id == reader_id
}

pub fn Pairing.other_than(self, reader_id: Str) -> Text {
  if @first_id == reader_id { @second_id } else { @first_id }
}

pub fn Pairing.may_move(self, reader_id: Str, next: Stage) -> Bool {
  claim if result { reader_id == @first_id or reader_id == @second_id }

  // Someone who has been turned down or left can't ask again.
  claim if result and @stage is :declined | :ended { reader_id == @moved_by }

  // They're kept at a distance until they're invited, and no other move ends that.
  claim if result and @stage is :declined | :ended { next == :invited }

  @includes(reader_id) and is_allowed_move(@stage, next, made_last_move: @moved_by == reader_id)
}

// A pairing begins as an invitation, keeps its book and its readers, and is never deleted.
pub fn is_allowed_change(reader_id: Str, before: Pairing?, after: Pairing?) -> Bool {
  next = after else return false
  previous = before else return next.stage == :invited and next.moved_by == reader_id
  previous.may_move(reader_id, next.stage)
    and next == Pairing { ..previous, stage: next.stage, moved_by: reader_id }
}

table is_allowed_move(stage: Stage, next: Stage, made_last_move: Bool) -> Bool {
  :invited            | :agreed or :declined | false => true
  :invited            | :canceled            | true  => true
  :agreed             | :ended               | _     => true
  :canceled           | :invited             | _     => true
  :declined or :ended | :invited             | true  => true
  _                   | _                    | _     => false
}
