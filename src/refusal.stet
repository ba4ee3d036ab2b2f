// Why an order wasn't carried out. The director is told the case's name.
pub type Refusal =
  | out_of_turn        // Its number isn't the next one.
  | expired            // It wasn't issued in the last few seconds.
  | not_started        // There's no count yet.
  | already_started    // There's a count already.
  | no_such_milestone  // No milestone has that name.
  | lifted_off         // The count has reached zero, so it can't hold or be aimed.
  | not_holding        // There's no hold to end.
  | in_the_past        // The hold's end or the aim is before now.
  | already_passed     // The count has already reached that point.
  | no_such_hold       // No hold is planned at that count.
  | too_many_holds     // No more holds can be planned.
  | not_earlier        // The milestone isn't behind the count.
  | no_aim             // There's no aim to resume for.
  | out_of_reach       // Liftoff would be after the aim, however short the holds were.
