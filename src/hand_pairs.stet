// Finds the defects that the engineer has paired by id, and refuses pairs that can't be made.
import ./alignment { Alignment, Run, Span }
import ./tally { Defect, Distance }

// An id from the older run, and one from the newer.
pub type Ids = (Text, Text)

pub table Problem | message: Str {
  no_defect       | "fits no defect"
  several_defects | "fits several defects"
  two_partners    | "is given two different partners"
  replaced_pipe   | "is in replaced pipe, where nothing can be paired"
}

// `run` says which of the two ids is at fault.
pub data Refused { ids: Ids, run: Run, problem: Problem }

pub fn Refused.message(self) -> Text {
  (id, run) = match @run {
    :older => (@ids.0, "old")
    :newer => (@ids.1, "new")
  }

  "{@ids.0}={@ids.1}: in the {run} run, \"{id}\" {@problem.message}"
}

spec fn is_only_fit(defects: [Defect], id: Str, at: Int) -> Bool {
  0 <= at < defects.size
    and defects[at].id == id
    and every other in 0..defects.size { other == at or defects[other].id != id }
}

spec fn fits_one(defects: [Defect], id: Str) -> Bool {
  any at in 0..defects.size { is_only_fit(defects, id, at) }
}

spec fn is_given(pairs: [Ids], older: [Defect], newer: [Defect], from: Int, to: Int) -> Bool {
  any ids in pairs {
    is_only_fit(older, ids.0, from) and is_only_fit(newer, ids.1, to)
  }
}

// For each older defect, the index of the newer one that it's given, if any.
pub fn partners(pairs: [Ids], older: [Defect], newer: [Defect]) -> List<Size?> {
  // They're refused just if an id doesn't fit one defect, or is given two different partners.
  claim succeeds == every ids in pairs {
    fits_one(older, ids.0)
      and fits_one(newer, ids.1)
      and every other in pairs { (ids.0 == other.0) == (ids.1 == other.1) }
  }

  // Every pair is made, and no other.
  claim if succeeds { result.size == older.size }
  claim if succeeds {
    every ids in pairs {
      any from, given in result {
        given is some(to) and is_only_fit(older, ids.0, from) and is_only_fit(newer, ids.1, to)
      }
    }
  }

  claim if succeeds {
    every from, given in result {
      if given is some(to) { is_given(pairs, older, newer, from, to) }
    }
  }

  in_older = fits_of(pairs.map(ids => ids.0), older)
  in_newer = fits_of(pairs.map(ids => ids.1), newer)
  var of_older: List<Size?> = List.filled(older.size, none)
  var of_newer: List<Size?> = List.filled(newer.size, none)

  // They're sorted so that the same one is refused, whatever their order.
  ordered = pairs.sorted()
  for at, ids in ordered {
    invariant of_older.size == older.size and of_newer.size == newer.size
    invariant every done in ordered[..at] {
      in_older.get(done.0) is some(:one(a))
        and in_newer.get(done.1) is some(:one(b))
        and is_only_fit(older, done.0, a)
        and is_only_fit(newer, done.1, b)
        and of_older[a] == b
        and of_newer[b] == a
    }

    invariant every a, given in of_older {
      if given is some(b) { is_given(pairs, older, newer, a, b) }
    }

    invariant every b, given in of_newer {
      if given is some(a) { is_given(pairs, older, newer, a, b) }
    }

    prove pairs.has(ids)
    from = only_fit(in_older.get(ids.0), ids, :older)
    to = only_fit(in_newer.get(ids.1), ids, :newer)
    if of_older[from] is some(other) and other != to {
      fail Refused { ids, run: :older, problem: :two_partners }
    }

    if of_newer[to] is some(other) and other != from {
      fail Refused { ids, run: :newer, problem: :two_partners }
    }

    of_older[from] = to
    of_newer[to] = from
  }

  of_older
}

// Neither the order of the pairs nor their repeats change the partners.
pub proof fn order_is_ignored(some_order: [Ids], another: [Ids], older: [Defect], newer: [Defect]) {
  require every ids in some_order { another.has(ids) }
  require every ids in another { some_order.has(ids) }

  claim (partners(some_order, older, newer) catch _ { none })
    == (partners(another, older, newer) catch _ { none })
}

type Fit = one(Size) | several

// Which defects have each of these ids. One that no defect has is left out.
fn fits_of(ids: [Text], defects: [Defect]) -> Map<Text, Fit> {
  claim every id in ids {
    match result.get(id) {
      some(:one(at)) => is_only_fit(defects, id, at)
      some(:several) | none => not fits_one(defects, id)
    }
  }

  wanted = Set.of(ids)
  var fits = Map<Text, Fit>()
  for at, defect in defects {
    invariant every id in ids {
      match fits.get(id) {
        some(:one(first)) => first < at
          and defects[first].id == id
          and every k in 0..at { k == first or defects[k].id != id }
        some(:several) => not fits_one(defects, id)
        none => every k in 0..at { defects[k].id != id }
      }
    }

    if wanted.has(defect.id) {
      fits[defect.id] = if fits.has(defect.id) { :several } else { :one(at) }
    }
  }

  fits
}

fn only_fit(fit: Fit?, ids: Ids, run: Run) -> Size {
  match fit {
    some(:one(at)) => at
    some(:several) => fail Refused { ids, run, problem: :several_defects }
    none => fail Refused { ids, run, problem: :no_defect }
  }
}

// The engineer can overrule the tolerances, but a pit doesn't outlast its pipe.
pub fn refuse_replaced(
  by_hand: [Size?],
  older: [Defect],
  newer: [Defect],
  aligned: Alignment,
  repairs: [Span],
) {
  claim succeeds == every from, given in by_hand {
    if given is some(to) {
      from < older.size
        and to < newer.size
        and not aligned.is_replaced_at(:older, older[from].distance)
        and not is_new_pipe(newer[to].distance, aligned, repairs)
    }
  }

  for from, given in by_hand {
    to = given else continue
    ids = (older[from].id, newer[to].id)
    if aligned.locate(:older, older[from].distance) is :replaced {
      fail Refused { ids, run: :older, problem: :replaced_pipe }
    }

    if is_new_pipe(newer[to].distance, aligned, repairs) {
      fail Refused { ids, run: :newer, problem: :replaced_pipe }
    }
  }
}

// Outside the alignment no stretch is marked, but the records still say which pipe is new.
fn is_new_pipe(distance: Distance, aligned: Alignment, repairs: [Span]) -> Bool {
  claim result
    == (aligned.is_replaced_at(:newer, distance)
      or (aligned.locate(:newer, distance) is :outside
        and any repair in repairs { repair.start <= distance <= repair.end }))

  match aligned.locate(:newer, distance) {
    :original(_) => false
    :replaced => true
    :outside => repairs.any(repair => repair.start <= distance <= repair.end)
  }
}
