// Keeps the one true plan, which the loaders and the presenter change in turns. The player never
// comes here, so nothing in this file can delay it.

import semaphore { Semaphore }
import tasks
import ./agenda { Agenda }
import ./handover { Publisher, Receiver }
import ./order { Edit, Refusal, Revision }
import ./plan { Plan }

// How long to leave the player to finish a block, or a loader its turn, before trying again.
const short_sleep = 50us

// An edit that's waiting for a time to come gives up if the player stands still for this long.
const longest_standstill = 100ms

// Woken when the show has warmed up, and when it's over.
pub const phase_changed = tasks.Notify.new()

// The task was canceled before its change was made.
pub data Canceled {}

pub Canceled is Shown {
  fn text(self) -> Text { "canceled before the change was made" }
}

pub type Phase = warming_up | running | over

type Show {
  agenda: Agenda,
  publisher: Publisher,

  // Whoever has this may write the spare sheet. The desk's own lock can't do that job, since a
  // locked method can't take the sheet's lock.
  turn: Semaphore,

  // The loaders queue here and not for the turn itself, so that it comes free between any two of
  // them, and an edit can take it.
  line: Semaphore,

  // The presenter's tasks queue here, one try at a time. So no edit is made until the task that
  // booked the one before has heard of it, and they're reported in the order that they're made.
  editor: Semaphore,
  phase: Phase,
}

locked port Desk = DeskState {
  open,
  close,
  phase,
  publisher,
  current_agenda,
  commit,
  handle_turn,
  handle_line,
  handle_editor,
}

default Desk = DeskState {}

type DeskState { show: Show? = none }

fn DeskState.current(self) -> edit Show { @show else panic("no show has been opened") }

fn DeskState.open(edit self, take show: Show) { @show = show }

fn DeskState.close(edit self) {
  @current().phase = :over
  phase_changed.wake_all()
}

fn DeskState.phase(self) -> Phase { @current().phase }

fn DeskState.publisher(self) -> Publisher { @current().publisher }

fn DeskState.handle_turn(edit self, request: semaphore.Request) -> semaphore.Response {
  @current().turn.handle(request)
}

fn DeskState.handle_line(edit self, request: semaphore.Request) -> semaphore.Response {
  @current().line.handle(request)
}

fn DeskState.handle_editor(edit self, request: semaphore.Request) -> semaphore.Response {
  @current().editor.handle(request)
}

fn DeskState.current_agenda(self) -> Agenda {
  var agenda = @current().agenda
  agenda.advance_to(@current().publisher.now())
  agenda
}

// Adopts the agenda whose sheet has been prepared, unless the player has moved on.
fn DeskState.commit(edit self, take agenda: Agenda) -> Bool {
  edit show = @current()
  if not show.publisher.publish(agenda.plan.now) { return false }
  show.agenda = agenda
  if show.phase is :warming_up and show.agenda.plan.is_settled() {
    show.phase = :running
    phase_changed.wake_all()
  }

  true
}

pub fn open(take plan: Plan, block_size: Size) {
  publisher = Publisher.open(block_size, plan.sheet())
  phase: Phase = if plan.is_settled() { :running } else { :warming_up }
  Desk.open(Show {
    agenda: Agenda.new(plan),
    publisher,
    turn: Semaphore.new(1),
    line: Semaphore.new(1),
    editor: Semaphore.new(1),
    phase,
  })
}

pub fn close() { Desk.close() }

pub fn phase() -> Phase { Desk.phase() }

// Call this once for a show.
pub fn new_receiver() -> Receiver { handover.new_receiver(Desk.publisher()) }

// Returns a copy of the plan, brought up to the player's time.
pub fn current_plan() -> Plan { Desk.current_agenda().plan }

// Changes the plan for a loader, as one step between two of the player's blocks. `step` edits a
// draft, and is called again on a new one if the player got there first. If it returns none or
// fails, nothing changes.
pub fn change<R: Owned, E>(step: fn(edit Agenda) -> R? fails E) -> R? fails E | Canceled {
  loop {
    outcome = semaphore.with_permit_from(
      request => Desk.handle_line(request),
      () => try_in_turn(forever, step),
    ) catch tasks.CancelReason(_) {
      fail Canceled {}
    }

    if take outcome is :done(result) { return result }
    if Timer.sleep(short_sleep) is not :woke { fail Canceled {} }
  }
}

// Edits the running order as one step between two of the player's blocks, and returns the time of
// the second.
//
// The loaders must never wait long for this, however often it's retried. So the edit is worked out
// before the turn is taken. And it only takes a turn that's free, since one that it had queued for
// could come while another task was keeping this thread busy.
pub fn edit_order(change: Edit) -> Size fails Refusal | Canceled {
  while tasks.yield_now() {
    made_at = semaphore.with_permit_from(
      request => Desk.handle_editor(request),
      () => {
        revision = current_plan().revise(change)
        try_apply(revision) else try_ahead(revision)
      },
    ) catch tasks.CancelReason(_) {
      break
    }

    if made_at is some(time) { return time }
    _ = Timer.sleep(short_sleep)
  }

  fail Canceled {}
}

// A start or a hold that comes late may push a track past a fixed time, and then has to be laid out
// again. Among short tracks, or for a hold that lasts beyond that time, that would happen on every
// try. So this lays it out for a time that's still to come, allowing twice as long as the last try
// took, and books it. The player may be well past that time when this thread next runs.
fn try_ahead(late: Revision) -> Size? {
  plan = current_plan()
  if not late.is_crowded_out(plan.now) { return none }
  ahead = plan.now + 2 * (plan.now - late.now)
  revision = Revision.new(plan.order, ahead, late.change) catch _ { return none }
  time = try try_apply(revision)
  if wait_for_player(time) or not withdraw(revision) { time } else { none }
}

// Returns false if the player stops before this time, or the task is canceled.
fn wait_for_player(time: Size) -> Bool {
  var last = 0, standstill = 0s
  loop {
    now = Desk.publisher().now()
    if now >= time { return true }
    standstill = if now == last { standstill + short_sleep } else { 0s }
    if standstill > longest_standstill or Timer.sleep(short_sleep) is not :woke { return false }
    last = now
  }
}

// Returns none if the turn isn't free, or the revision isn't accepted.
fn try_apply(revision: Revision) -> Size? { try_at_once((edit agenda) => agenda.accept(revision)) }

// Takes back a booked edit, even if the task has been canceled. Returns false if the edit stands.
fn withdraw(revision: Revision) -> Bool {
  as_cleanup(
    () => loop {
      if try_at_once((edit agenda) => some(agenda.withdraw(revision))) is some(was_in_time) {
        return was_in_time
      }

      if Timer.sleep(short_sleep) is not :woke { return false }
    }
  )
}

// Returns none, and changes nothing, if the turn isn't free or the player gets there first.
fn try_at_once<R: Owned>(step: fn(edit Agenda) -> R?) -> R? {
  outcome = try_in_turn(0s, step) catch tasks.CancelReason(_) { return none }
  if take outcome is :done(result) { result } else { none }
}

type Outcome<R: Owned> = done(R?) | overtaken

fn try_in_turn<R: Owned, E>(patience: Duration, step: fn(edit Agenda) -> R? fails E) -> Outcome<R>
    fails E | tasks.CancelReason {
  semaphore.with_permit_from(request => Desk.handle_turn(request), patience, () => try_change(step))
}

fn try_change<R: Owned, E>(step: fn(edit Agenda) -> R? fails E) -> Outcome<R> fails E {
  var draft = Desk.current_agenda()
  result = step(edit draft) else return :done(none)
  Desk.publisher().prepare(draft.plan.sheet(), draft.sequel())
  if Desk.commit(draft) { :done(result) } else { :overtaken }
}
