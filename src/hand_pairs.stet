// Finds the defects that the engineer has paired by id, and refuses pairs that can't be made.
import ./alignment { Run }
import ./tally { Defect }

// An id from the older run, and one from the newer.
pub type Ids = (Text, Text)

pub table Problem | message: Str {
  no_defect       | "fits no defect"
  several_defects | "fits several defects"
  two_partners    | "is given two different partners"
}

// `run` says which of the two ids is at fault.
pub data Refused { ids: Ids, run: Run, problem: Problem }

pub fn Refused.message(self) -> Text {
  (id, run) = match @run {
    :older => (@ids.0, "old")
    :newer => (@ids.1, "new")
  }

  "{@ids.0}={@ids.1}: in the {run} run, \"{id}\" {@problem.message}"
}

// For each older defect, the index of the newer one that it's given, if any.
pub fn partners(pairs: [Ids], older: [Defect], newer: [Defect]) -> List<Size?> {
  in_older = fits_of(pairs.map(ids => ids.0), older)
  in_newer = fits_of(pairs.map(ids => ids.1), newer)
  var of_older: List<Size?> = List.filled(older.size, none)
  var of_newer: List<Size?> = List.filled(newer.size, none)

  // They're sorted so that the same one is refused, whatever their order.
  for ids in pairs.sorted() {
    from = only_fit(in_older.get(ids.0), ids, :older)
    to = only_fit(in_newer.get(ids.1), ids, :newer)
    if of_older[from] is some(other) and other != to {
      fail Refused { ids, run: :older, problem: :two_partners }
    }

    if of_newer[to] is some(other) and other != from {
      fail Refused { ids, run: :newer, problem: :two_partners }
    }

    of_older[from] = to
    of_newer[to] = from
  }

  of_older
}

type Fit = one(Size) | several

// Which defects have each of these ids. One that no defect has is left out.
fn fits_of(ids: [Text], defects: [Defect]) -> Map<Text, Fit> {
  wanted = Set.of(ids)
  var fits = Map<Text, Fit>()
  for at, defect in defects {
    if wanted.has(defect.id) {
      fits[defect.id] = if fits.has(defect.id) { :several } else { :one(at) }
    }
  }

  fits
}

fn only_fit(fit: Fit?, ids: Ids, run: Run) -> Size {
  match fit {
    some(:one(at)) => at
    some(:several) => fail Refused { ids, run, problem: :several_defects }
    none => fail Refused { ids, run, problem: :no_defect }
  }
}
