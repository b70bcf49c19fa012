// Finds the defects that the engineer has paired by id, and refuses pairs that can't be made.
import ./alignment { Alignment, Run, Span }
import ./tally { Defect, Distance }

// An id from the older run, and one from the newer.
pub type Ids = (Text, Text)

pub table Problem | message: Str {
  no_defect       | "fits no defect"
  several_defects | "fits several defects"
  two_partners    | "is given two different partners"
  replaced_pipe   | "is in replaced pipe, where nothing can be paired"
}

// `run` says which of the two ids is at fault.
pub data Refused { ids: Ids, run: Run, problem: Problem }

pub fn Refused.message(self) -> Text {
  (id, run) = match @run {
    :older => (@ids.0, "old")
    :newer => (@ids.1, "new")
  }

  "{@ids.0}={@ids.1}: in the {run} run, \"{id}\" {@problem.message}"
}

// For each older defect, the index of the newer one that it's given, if any.
pub fn partners(pairs: [Ids], older: [Defect], newer: [Defect]) -> List<Size?> {
  in_older = fits_of(pairs.map(ids => ids.0), older)
  in_newer = fits_of(pairs.map(ids => ids.1), newer)
  var of_older: List<Size?> = List.filled(older.size, none)
  var of_newer: List<Size?> = List.filled(newer.size, none)

  // They're sorted so that the same one is refused, whatever their order.
  for ids in pairs.sorted() {
    from = only_fit(in_older.get(ids.0), ids, :older)
    to = only_fit(in_newer.get(ids.1), ids, :newer)
    if of_older[from] is some(other) and other != to {
      fail Refused { ids, run: :older, problem: :two_partners }
    }

    if of_newer[to] is some(other) and other != from {
      fail Refused { ids, run: :newer, problem: :two_partners }
    }

    of_older[from] = to
    of_newer[to] = from
  }

  of_older
}

type Fit = one(Size) | several

// Which defects have each of these ids. One that no defect has is left out.
fn fits_of(ids: [Text], defects: [Defect]) -> Map<Text, Fit> {
  wanted = Set.of(ids)
  var fits = Map<Text, Fit>()
  for at, defect in defects {
    if wanted.has(defect.id) {
      fits[defect.id] = if fits.has(defect.id) { :several } else { :one(at) }
    }
  }

  fits
}

fn only_fit(fit: Fit?, ids: Ids, run: Run) -> Size {
  match fit {
    some(:one(at)) => at
    some(:several) => fail Refused { ids, run, problem: :several_defects }
    none => fail Refused { ids, run, problem: :no_defect }
  }
}

// The engineer can overrule the tolerances, but a pit doesn't outlast its pipe.
pub fn refuse_replaced(
  by_hand: [Size?],
  older: [Defect],
  newer: [Defect],
  aligned: Alignment,
  repairs: [Span],
) {
  for from, given in by_hand {
    to = given else continue
    ids = (older[from].id, newer[to].id)
    if aligned.locate(:older, older[from].distance) is :replaced {
      fail Refused { ids, run: :older, problem: :replaced_pipe }
    }

    if is_new_pipe(newer[to].distance, aligned, repairs) {
      fail Refused { ids, run: :newer, problem: :replaced_pipe }
    }
  }
}

// Outside the alignment no stretch is marked, but the records still say which pipe is new.
fn is_new_pipe(distance: Distance, aligned: Alignment, repairs: [Span]) -> Bool {
  match aligned.locate(:newer, distance) {
    :original(_) => false
    :replaced => true
    :outside => repairs.any(repair => repair.start <= distance <= repair.end)
  }
}
