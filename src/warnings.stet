// Says where the input is too thin to trust the answer. The missing facts can't be known here, so
// nothing is refused, and no finding or amount changes.
import json { Json }
import time { Date }

pub type Warning =
  | earlier_history_needed(EarlierHistory)
  | later_travel_could_reach_back(LaterTravel)

// A host's untaxed workdays in windows that begin before the calendar, and the earliest first day.
pub data EarlierHistory { jurisdiction: Text, workdays: Size, windows_begin: Date }

// Its untaxed workdays in windows that reach back from after the calendar, and the latest last day.
pub data LaterTravel { jurisdiction: Text, workdays: Size, windows_end: Date }

pub Warning is Json { tag = :member("kind") }
