// Keeps the show's one true agenda, which is its plan and any edit that's booked for a later block.
// The player never comes here, so nothing in this file can delay it.
//
// The other threads take turns to change the agenda, each by one *step* between two of the player's
// blocks. A loader waits in line for its step, and an edit takes one only if the turn is free.
// `make_or_book` says what becomes of an edit that was slow to work out.

import semaphore { Semaphore }
import tasks
import ./agenda { Agenda }
import ./handover { Publisher, Receiver }
import ./order { Edit, Refusal, Revision }
import ./plan { Plan }

// How long to leave the player to finish a block, or a loader its turn, before trying again.
const short_sleep = 50us

// A booked edit is taken back if the player stands still for this long.
const longest_standstill = 100ms

// Woken when the show has warmed up, and when it's over.
pub const phase_changed = tasks.Notify.new()

// The task was canceled before its change was made.
pub data Canceled {}

pub Canceled is Shown {
  fn text(self) -> Text { "canceled before the change was made" }
}

pub type Phase = warming_up | running | over

// The desk has a semaphore for each of these, which one task can have at a time. A task that needs
// two takes the turn last.
type Permit =
  // Whoever has this may take a step, and so write the spare sheet. The desk's own lock can't do
  // that job, since a locked method can't take the sheet's lock.
  | turn

  // The loaders queue for this and not for the turn itself, so that the turn comes free between any
  // two of them, and an edit can take it.
  | loading

  // The presenter's tasks queue for this, one try at a time. So no edit is made until the task that
  // booked the one before has heard of it, and they're reported in the order that they're made.
  | editing

type Show { agenda: Agenda, publisher: Publisher, semaphores: [Semaphore; 3], phase: Phase }

locked port Desk = DeskState { open, close, phase, publisher, current_agenda, commit, handle }

default Desk = DeskState {}

type DeskState { show: Show? = none }

fn DeskState.current(self) -> edit Show { @show else panic("no show has been opened") }

fn DeskState.open(edit self, take show: Show) { @show = show }

fn DeskState.close(edit self) {
  @current().phase = :over
  phase_changed.wake_all()
}

fn DeskState.phase(self) -> Phase { @current().phase }

fn DeskState.publisher(self) -> Publisher { @current().publisher }

fn DeskState.handle(edit self, permit: Permit, request: semaphore.Request) -> semaphore.Response {
  @current().semaphores[Int(permit)].handle(request)
}

fn DeskState.current_agenda(self) -> Agenda {
  var agenda = @current().agenda
  agenda.advance_to(@current().publisher.now())
  agenda
}

// Adopts the agenda whose sheet has been prepared, unless the player has moved on.
fn DeskState.commit(edit self, take agenda: Agenda) -> Bool {
  edit show = @current()
  if not show.publisher.publish(agenda.plan.now) { return false }
  show.agenda = agenda
  if show.phase is :warming_up and show.agenda.plan.is_settled() {
    show.phase = :running
    phase_changed.wake_all()
  }

  true
}

pub fn open(take plan: Plan, block_size: Size) {
  publisher = Publisher.open(block_size, plan.sheet())
  phase: Phase = if plan.is_settled() { :running } else { :warming_up }
  Desk.open(Show { agenda: Agenda.new(plan), publisher, semaphores: [Semaphore.new(1); 3], phase })
}

pub fn close() { Desk.close() }

pub fn phase() -> Phase { Desk.phase() }

// Call this once for a show.
pub fn new_receiver() -> Receiver { handover.new_receiver(Desk.publisher()) }

// Returns a copy of the plan, brought up to the player's time.
pub fn current_plan() -> Plan { Desk.current_agenda().plan }

// Edits the running order as one step between two of the player's blocks, and returns the time of
// the second.
//
// The loaders must never wait long for this, however many tries it takes. So the edit is worked out
// before the turn is taken.
pub fn edit_order(change: Edit) -> Size fails Refusal | Canceled {
  while tasks.yield_now() {
    made_at = with_permit(
      :editing,
      forever,
      () => make_or_book(current_plan().revise(change)),
    ) catch tasks.CancelReason(_) {
      break
    }

    if made_at is some(time) { return time }
    _ = Timer.sleep(short_sleep)
  }

  fail Canceled {}
}

// Decides what becomes of an edit that has been worked out, since the player may have moved on
// meanwhile. Returns the time at which it took effect, or none if it has to be worked out again.
fn make_or_book(revision: Revision) -> Size? {
  // It's made now, however late that is, if it can be brought up to this time.
  if submit(revision) is some(time) { return time }

  // It's worked out again if it missed its step or is out of date, as when a track has begun or
  // ended. The next try is likely to do better.
  plan = current_plan()
  if not revision.is_crowded_out(plan.now) { return none }

  // It's booked if its lateness has pushed a track or a hold past a fixed time, since that could
  // happen on every try. It's laid out for a block that's still to come, allowing twice as long as
  // this try took.
  ahead = plan.now + 2 * (plan.now - revision.now)
  booking = Revision.new(plan.order, ahead, revision.change) catch _ { return none }
  time = try submit(booking)
  if wait_for_player(time) or not withdraw(booking) { time } else { none }
}

// Gives an edit to the agenda, and returns the time at which it takes effect. Returns none if the
// step is missed, or the agenda doesn't accept it.
fn submit(revision: Revision) -> Size? { step_if_free((edit agenda) => agenda.accept(revision)) }

// Returns false if the player stops before this time, or the task is canceled. The player may be
// well past it when this thread next runs.
fn wait_for_player(time: Size) -> Bool {
  var last = 0, standstill = 0s
  loop {
    now = Desk.publisher().now()
    if now >= time { return true }
    standstill = if now == last { standstill + short_sleep } else { 0s }
    if standstill > longest_standstill or Timer.sleep(short_sleep) is not :woke { return false }
    last = now
  }
}

// Takes back a booked edit, even if the task has been canceled. Returns false if the edit stands.
fn withdraw(booking: Revision) -> Bool {
  as_cleanup(
    () => loop {
      if step_if_free((edit agenda) => some(agenda.withdraw(booking))) is some(was_in_time) {
        return was_in_time
      }

      if Timer.sleep(short_sleep) is not :woke { return false }
    }
  )
}

// Takes an edit's step. It doesn't queue for the turn, which could then come while another task was
// keeping this thread busy. So it misses the step, and returns none, if the turn isn't free or the
// player gets there first.
fn step_if_free<R: Owned>(step: fn(edit Agenda) -> R?) -> R? {
  ending = with_permit(:turn, 0s, () => take_step(step)) catch tasks.CancelReason(_) { return none }

  if take ending is :done(result) { result } else { none }
}

// Takes a loader's step once its turn comes, and takes it again if the player got there first.
pub fn step_in_line<R: Owned, E>(step: fn(edit Agenda) -> R? fails E) -> R? fails E | Canceled {
  loop {
    ending = with_permit(
      :loading,
      forever,
      () => with_permit(:turn, forever, () => take_step(step)),
    ) catch tasks.CancelReason(_) {
      fail Canceled {}
    }

    if take ending is :done(result) { return result }
    if Timer.sleep(short_sleep) is not :woke { fail Canceled {} }
  }
}

type StepResult<R: Owned> = done(R?) | overtaken

// Has `step` edit a copy of the agenda, and publishes that. If it returns none or fails, nothing
// changes. Only call this in a turn.
fn take_step<R: Owned, E>(step: fn(edit Agenda) -> R? fails E) -> StepResult<R> fails E {
  var agenda = Desk.current_agenda()
  result = step(edit agenda) else return :done(none)
  Desk.publisher().prepare(agenda.plan.sheet(), agenda.sequel())
  if Desk.commit(agenda) { :done(result) } else { :overtaken }
}

fn with_permit<R: Owned, E>(
  permit: Permit,
  patience: Duration,
  f: fn() -> R fails E | tasks.CancelReason,
) -> R fails E | tasks.CancelReason {
  semaphore.with_permit_from(request => Desk.handle(permit, request), patience, f)
}
