// A lead is a place where the survey stops and the cave doesn't. That can be at either end of a
// passage, at a gap in its middle, or at the mouth of another.
import ./cave { Cave }
import ./survey { Survey }

// These are the positions of two stretches that meet. Her lamp has reached only the first.
pub data Lead { seen: Int, unseen: Int }

pub spec fn do_meet(cave: Cave, first: Int, second: Int) -> Bool {
  0 <= first < cave.stretches.size
    and 0 <= second < cave.stretches.size
    and (cave.stretch_before(first) == second or cave.stretch_before(second) == first)
}

pub spec fn Lead.is_open(self, survey: Survey, cave: Cave) -> Bool {
  survey.lit.has(@seen) and not survey.lit.has(@unseen) and do_meet(cave, @seen, @unseen)
}

pub fn of(survey: Survey, cave: Cave) -> List<Lead> {
  claim every lead: Lead { result.has(lead) == lead.is_open(survey, cave) }

  var leads = List<Lead>()
  for index in 0..cave.stretches.size {
    invariant every lead: Lead {
      leads.has(lead) == (max(lead.seen, lead.unseen) < index and lead.is_open(survey, cave))
    }

    before = cave.stretch_before(index) else continue
    match (survey.lit.has(before), survey.lit.has(index)) {
      (true, false) => leads.push(Lead { seen: before, unseen: index })
      (false, true) => leads.push(Lead { seen: index, unseen: before })
      else => {}
    }
  }

  leads
}

// A passage that she has seen only part of never passes for finished, whichever part that is.
pub proof fn a_partly_seen_passage_has_a_lead(survey: Survey, cave: Cave, seen: Int, unseen: Int) {
  require 0 <= seen < cave.stretches.size and 0 <= unseen < cave.stretches.size
  require cave.stretches[seen].passage == cave.stretches[unseen].passage
  require survey.lit.has(seen) and not survey.lit.has(unseen)

  claim any lead in of(survey, cave) {
    cave.stretches[lead.seen].passage == cave.stretches[seen].passage
  }

  decreases (unseen - seen).abs()

  // Walk toward the unseen stretch until the light runs out.
  next = if seen < unseen { seen + 1 } else { seen - 1 }
  if survey.lit.has(next) {
    a_partly_seen_passage_has_a_lead(survey, cave, next, unseen)
  } else {
    prove Lead { seen, unseen: next }.is_open(survey, cave)
  }
}
