// A plan, and any edit that's booked for a block that's still to come. That edit is made as the
// clock passes its time, so no thread has to be there at that moment.

import ./order { Revision, is_edited }
import ./plan { Job, Plan }
import ./sheet { Sequel }

pub type Agenda { pub readonly plan: Plan, booked: Revision? }
  // Nothing can make a booked edit out of date.
  claim if @booked is some(revision) {
    revision.now > @plan.now and revision.before.edition == @plan.order.edition
  }

pub fn Agenda.new(take plan: Plan) -> Agenda { Agenda { plan, booked: none } }

pub fn Agenda.take_job(edit self) -> Job? {
  claim @booked == old @booked

  @plan.take_job()
}

pub fn Agenda.finish_job(edit self, buffer: Size, was_read: Bool) {
  claim @booked == old @booked

  @plan.finish_job(buffer, was_read)
}

pub fn Agenda.advance_to(edit self, time: Size) {
  require time >= @plan.now

  // A booked edit is made at exactly its time, however far the clock has jumped.
  claim @plan.now == time
  claim if old @booked is some(revision) and revision.now <= time {
    @booked is none and is_edited(revision.before, revision.now, revision.change, @plan.order)
  } else {
    @booked == old @booked and @plan.order == old @plan.order
  }

  if @booked is some(revision) and revision.now <= time {
    @plan.advance_to(revision.now)

    // This can't return false, since the edit was worked out for this very time, and no other has
    // been made since. The claim above proves that it's made.
    _ = @plan.apply(revision)
    @booked = none
  }

  @plan.advance_to(time)
}

// Makes an edit, or books it if it was worked out for a later time, and returns when it takes
// effect. Returns none if it's out of date, or another is booked.
pub fn Agenda.accept(edit self, revision: Revision) -> Size? {
  claim (result is not none)
    == (old @booked is none
      and revision.before.edition == old @plan.order.edition
      and (revision.now > old @plan.now or revision.is_good_at(old @plan.now)))
  claim match result {
    none => identical(self, old self)
    some(time) if time == @plan.now =>
      is_edited(revision.before, time, revision.change, @plan.order)
    some(time) => time == revision.now and @booked == revision and identical(@plan, old @plan)
  }

  if @booked is not none or revision.before.edition != @plan.order.edition { return none }
  if revision.now > @plan.now {
    @booked = revision
    return revision.now
  }

  if @plan.apply(revision) { @plan.now } else { none }
}

// Takes back an edit that was accepted. Returns false if it has been made.
pub fn Agenda.withdraw(edit self, revision: Revision) -> Bool {
  claim identical(@plan, old @plan) and @booked == if result { none } else { old @booked }

  is_waiting = @plan.order.edition == revision.before.edition
  if is_waiting { @booked = none }
  is_waiting
}

// Returns what the player needs in order to carry on once the booked edit has been made.
pub fn Agenda.sequel(self) -> Sequel? {
  start = try @booked?.now
  var later = self
  later.advance_to(start)
  Sequel { start, sheet: later.plan.sheet() }
}
