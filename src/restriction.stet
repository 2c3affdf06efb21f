// A temporary speed restriction, as it's stored and shown.
import json { Json }
import sql { Row }
import server/row_ids { Id }
import ./access { Restrictions }
import ./units { Direction, Post, Speed }

pub type Status = proposed | approved | rejected | withdrawn | lifted
pub Status is Json
pub Status is Row

pub data Restriction is Json, Row {
  id: Id<Restrictions>,
  track_id: Int,
  direction: Direction,
  from_m: Post,  // This is the lower post, in either direction.
  to_m: Post,
  speed: Speed,
  starts_at: Moment,
  ends_at: Moment?,  // With none, it lasts until it's lifted.
  job: Text,
  status: Status,
  proposed_by: Int,
  approved_by: Int?,
  approved_at: Moment?,
  closed_by: Int?,  // Who rejected, withdrew or lifted it.
  closed_at: Moment?,
} where from_m < to_m
