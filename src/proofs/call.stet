part of call

// A rower has a catch for a call to compare, unless a fault may have hidden it or a report finds
// none.
proof fn has_catch_to_compare(lead: Estimate, rower: Oar) {
  claim stroke.is_spoiled(lead, rower)
    or stroke.verdict_on(rower, lead) is :refused(:no_catch | :unsynchronized)
    or any caught in rower.catches { could_be_their_catch(lead, rower.catches, caught) }
}

// What `pick` says of the entries holds of the catches that they stand for.
proof fn pick_is_due(crew: Crew, end: End, lead: OarNumber, asked: Catch, others: [Entry]) {
  require not asked.is_withdrawn, has_entries(crew, lead, asked.time, others)
  claim is_due(crew, end, pick(end, lead, asked.time, others), lead, asked)

  spec field = [Entry { oar: lead, time: asked.time }] + others
  prove every entry in field {
    any caught: Catch {
      is_in_running(crew, lead, asked, entry.oar, caught)
        and entry.time == caught.time
        and (entry.problem == :clock_fault) == caught.is_withdrawn
        and (entry.problem is none) == is_sure_of(crew, lead, asked, entry.oar, caught)
    }
  }

  prove every number: OarNumber {
    every caught: Catch {
      if is_in_running(crew, lead, asked, number, caught) {
        any entry in field {
          entry.oar == number
            and entry.time == caught.time
            and (entry.problem == :clock_fault) == caught.is_withdrawn
            and (entry.problem is none) == is_sure_of(crew, lead, asked, number, caught)
        }
      }
    }
  }

  prove if has_company(crew, lead, asked) {
    others.any(entry => entry.problem != :unsure_of_stroke)
  }

  prove every entry in others {
    entry.problem == :unsure_of_stroke
      or entry.problem == :clock_fault
      or has_company(crew, lead, asked)
  }

  prove every entry in field {
    if end.is_taken_by(entry, field) {
      any caught: Catch { is_clearly_at(crew, end, lead, asked, entry.oar, caught) }
    }
  }

  prove every named: OarNumber {
    every caught: Catch {
      if is_clearly_at(crew, end, lead, asked, named, caught) {
        any entry in field { entry.oar == named and end.is_taken_by(entry, field) }
      }
    }
  }
}

proof fn pick_is_borne_out(crew: Crew, end: End, picked: Pick, lead: OarNumber, asked: Catch) {
  require crew.oars.has(lead), crew.oars[lead].catches.has(asked), not asked.is_withdrawn
  require is_due(crew, end, picked, lead, asked)
  claim fits_true_times(crew, end, picked, lead, asked)

  prove every number: OarNumber {
    every caught: Catch {
      if is_in_running(crew, lead, asked, number, caught) {
        every time: Int {
          if caught.allows(time, crew.drift) { caught.time.covers(time) }
        }
      }
    }
  }

  prove every number: OarNumber {
    every caught: Catch {
      if is_sure_of(crew, lead, asked, number, caught) {
        not caught.is_withdrawn and is_in_running(crew, lead, asked, number, caught)
      }
    }
  }
}
