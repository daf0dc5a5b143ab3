// Says when a condition is true, and finds those cycles in a trace.
import ./combined { Part, Union }
import ./cycles { CycleSet }
import ./masking { Base }
import ./properties { Alternative, Condition, Term }
import ./terms { is_true }
import ./traces { Trace }

spec fn are_true(recorded: Trace, alternative: [Term], cycle: Int) -> Bool {
  every term in alternative { is_true(recorded, term, cycle) }
}

pub spec fn holds(recorded: Trace, condition: Condition, cycle: Int) -> Bool {
  claim if result { 0 <= cycle < recorded.cycle_count }

  any alternative in condition.alternatives { are_true(recorded, alternative, cycle) }
}

spec fn all_make_sense(recorded: Trace, alternative: [Term]) -> Bool {
  every term in alternative { terms.makes_sense(recorded, term) }
}

pub spec fn makes_sense(recorded: Trace, condition: Condition) -> Bool {
  every alternative in condition.alternatives { all_make_sense(recorded, alternative) }
}

// Looks for each term, each base that terms share (masking.stet) and each alternative once, however
// many conditions have it.
pub type Finder {
  pub readonly recorded: read Trace,
  terms: Map<Term, Union>,
  bases: Map<Base, Frozen<CycleSet>>,
  alternatives: Map<Alternative, Union>,
}
  claim every term, cycles in @terms {
    terms.makes_sense(@recorded, term)
      and every cycle: Int { cycles.has(cycle) == is_true(@recorded, term, cycle) }
  }
  claim every base, cycles in @bases {
    every cycle: Int { cycles.value.has(cycle) == base.has(@recorded, cycle) }
  }
  claim every alternative, cycles in @alternatives {
    all_make_sense(@recorded, alternative)
      and every cycle: Int { cycles.has(cycle) == are_true(@recorded, alternative, cycle) }
  }

pub fn Finder.new(recorded: Trace) -> Finder {
  claim identical(result.recorded, recorded)

  Finder { recorded, terms: Map(), bases: Map(), alternatives: Map() }
}

fn Finder.base_cycles(edit self, base: Base) -> Frozen<CycleSet> {
  proved require @recorded.has_signal(base.signal)
  claim identical(@recorded, old @recorded)
  claim succeeds
  claim if succeeds {
    every cycle: Int { result.value.has(cycle) == base.has(@recorded, cycle) }
  }

  if @bases.get(base) is some(known) { return known }

  cycles = Frozen.of(masking.base_cycles(@recorded, base))
  @bases[base] = cycles
  cycles
}

fn Finder.term_cycles(edit self, term: Term) -> Union {
  claim identical(@recorded, old @recorded)
  claim succeeds == terms.makes_sense(@recorded, term)
  claim if succeeds {
    every cycle: Int { result.has(cycle) == is_true(@recorded, term, cycle) }
  }

  if @terms.get(term) is some(known) { return known }
  cycles = if masking.base_of(@recorded, term) is some(base) {
    shared = @base_cycles(base)
    masking.masked_cycles(@recorded, term, shared)
  } else {
    Union.of(terms.cycles_where(@recorded, term))
  }

  @terms[term] = cycles
  cycles
}

pub fn Finder.alternative_cycles(edit self, alternative: Alternative) -> Union {
  claim identical(@recorded, old @recorded)
  claim succeeds == all_make_sense(@recorded, alternative)
  claim if succeeds {
    every cycle: Int { result.has(cycle) == are_true(@recorded, alternative, cycle) }
  }

  if alternative is [only] { return @term_cycles(only) }
  if @alternatives.get(alternative) is some(known) { return known }

  sets = alternative.map(term => @term_cycles(term))
  prove every at, term in alternative {
    every cycle: Int { sets[at].has(cycle) == is_true(@recorded, term, cycle) }
  }

  cycles = combined.intersection(sets)
  @alternatives[alternative] = cycles
  cycles
}

// Every term is looked for, so one that makes no sense is refused even if the others decide.
pub fn Finder.cycles(edit self, condition: Condition) -> Union {
  claim identical(@recorded, old @recorded)
  claim succeeds == makes_sense(@recorded, condition)
  claim if succeeds {
    every cycle: Int { result.has(cycle) == holds(@recorded, condition, cycle) }
  }

  if condition.alternatives is [only] { return @alternative_cycles(only) }

  var parts = List<Part>()
  for alternative in condition.alternatives { parts.extend(@alternative_cycles(alternative).parts) }

  Union { parts }
}
