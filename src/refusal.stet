import ./units { Position }

// Why a well-formed command wasn't carried out.
pub type Refusal =
  | wait(until: Position)  // The block can be sent again once the audio has got this far.
  | no_such_track
  | name_taken
  // The position belongs to an earlier track with that name, and not to the open one.
  | name_reused
  | too_many_tracks
  | too_many_changes
  | late(settled: Position)           // The position is already settled.
  | out_of_order(expected: Position)  // The position isn't where the track has got to.
  | too_long                          // The track would pass `max_position`.
  | partial_frame
  | still_open(name: Text)
