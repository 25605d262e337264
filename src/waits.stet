// What each contact waits for. Only `Waits.new` works that out from the stages. The lags, their
// near ties, the search and the report all go by the leads that it lists.
import ./design { Contact, Design, Name }
import ./touch { Lead, Probe, Reading }

// These state the rules for the claims, apart from the code. Their depths are in nanometers.
spec fn waits_for_anything(plug: Design, contact: Contact) -> Bool {
  contact.stage > 0 or design.is_signal_tip(plug, contact)
}

spec fn has_touched(reading: Reading, contact: Int, depth: Int) -> Bool {
  reading.tips.get(contact) is some(tip) and tip.units <= depth
}

spec fn is_made(plug: Design, reading: Reading, stage: Int, depth: Int) -> Bool {
  if plug.order.get(stage) is some(found) and found.needs is :any {
    any index, contact in plug.contacts {
      contact.stage == stage and has_touched(reading, index, depth)
    }
  } else {
    every index, contact in plug.contacts {
      if contact.stage == stage { has_touched(reading, index, depth) }
    }
  }
}

// Whether all that a stage's contacts wait for has been made.
pub spec fn is_ready(plug: Design, reading: Reading, stage: Int, depth: Int) -> Bool {
  (every earlier in 0..stage { is_made(plug, reading, earlier, depth) })
    and (reading.shield.units <= depth
      or (plug.order.get(stage) is some(found) and not found.is_signal))
}

pub spec fn is_lead_made(lead: Lead, reading: Reading, depth: Int) -> Bool {
  if lead.contacts.is_empty() {
    reading.shield.units <= depth
  } else {
    any contact in lead.contacts { has_touched(reading, contact, depth) }
  }
}

spec fn are_made(leads: [Lead], start: Int, end: Int, reading: Reading, depth: Int) -> Bool {
  every at, lead in leads {
    if start <= at < end { is_lead_made(lead, reading, depth) }
  }
}

// The positions of some leads, from `start` up to but not including `end`.
pub data Span { start: Size, end: Size }

// This is worked out once for a design, since it's the same at every tilt.
pub type Waits {
  pub readonly plug: Design,
  pub readonly leads: List<Lead>,   // the shield, and then each stage's, from the earliest
  pub readonly spans: List<Span>,   // for each stage, the leads that its contacts wait for
  pub readonly waiting: List<Int>,  // the position of each contact that waits for anything
}
  claim @spans.size == @plug.order.size
  claim every span in @spans { span.start <= span.end <= @leads.size }

  // A stage's contacts are free to touch exactly when all of its span's leads are made.
  claim every stage, span in @spans {
    every reading: Reading, depth: Int {
      is_ready(@plug, reading, stage, depth)
        == are_made(@leads, span.start, span.end, reading, depth)
    }
  }

  // Just the contacts that wait for anything are listed, each once.
  claim every index in @waiting {
    0 <= index < @plug.contacts.size and waits_for_anything(@plug, @plug.contacts[index])
  }

  claim every index, contact in @plug.contacts {
    if waits_for_anything(@plug, contact) { @waiting.has(index) }
  }

  claim every later, index in @waiting {
    every earlier in @waiting[..later] { earlier < index }
  }

pub fn Waits.new(plug: Design) -> Waits {
  require plug.order.size > 0
  claim identical(result.plug, plug)

  var leads: List<Lead> = [touch.shield_lead(plug.shield)], spans = List<Span>()
  for position, stage in plug.order {
    invariant leads.size > position and leads[0].contacts.is_empty()
    invariant (leads.size > 1) == (position > 0)
    invariant every reading: Reading, depth: Int {
      are_made(leads, 1, leads.size, reading, depth)
        == every earlier in 0..position { is_made(plug, reading, earlier, depth) }
    }

    invariant every done, span in spans {
      span.start <= span.end <= leads.size and every reading: Reading, depth: Int {
        is_ready(plug, reading, done, depth)
          == are_made(leads, span.start, span.end, reading, depth)
      }
    }

    invariant every done, span in spans {
      (span.start < span.end) == (done > 0 or plug.order[done].is_signal)
    }

    // A contact waits for every earlier stage, and a signal tip for the shield too.
    spans.push(Span { start: if stage.is_signal { 0 } else { 1 }, end: leads.size })
    leads.append(stage_leads(plug, position))
  }

  var waiting = List<Int>()
  for index, contact in plug.contacts {
    span = spans[contact.stage]
    if span.start < span.end { waiting.push(index) }
  }

  Waits { plug, leads, spans, waiting }
}

// Returns the leads that all have to be made before a stage is.
fn stage_leads(plug: Design, position: Int) -> List<Lead> {
  claim result.size > 0
  claim every reading: Reading, depth: Int {
    is_made(plug, reading, position, depth)
      == every lead in result { is_lead_made(lead, reading, depth) }
  }

  var members = List<Int>()
  for index, contact in plug.contacts {
    invariant every member in members {
      0 <= member < index and plug.contacts[member].stage == position
    }

    invariant every done in 0..index {
      if plug.contacts[done].stage == position { members.has(done) }
    }

    if contact.stage == position { members.push(index) }
  }

  if members.is_empty() { panic("a stage has a contact") }

  stage = plug.order[position]
  match stage.needs {
    :all => members.map(member => lead_of(plug, plug.contacts[member].name, [member]))
    :any => [lead_of(plug, stage.name, members)]
  }
}

fn lead_of(plug: Design, name: Name, contacts: List<Int>) -> Lead {
  claim result.contacts == contacts

  probes = contacts.map(index => {
    contact = plug.contacts[index]
    Probe { point: contact.tip, face: contact.face }
  })

  Lead { name, probes, contacts }
}

// Returns all that the contact at a position waits for.
pub fn Waits.leads_for(self, contact: Int) -> [Lead] {
  span = @spans[@plug.contacts[contact].stage]
  @leads[span.start..span.end]
}
