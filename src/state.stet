// The state that all connections share: the crews, and what each client has yet to be sent. A
// change runs on a draft, so if it's refused or panics, the state stays as it was.
import shared_state { KeyQueue, SharedState, Table, Tx, Visitor }
import tasks
import ./command { Command, Name }
import ./crew { ClientId, Crew, Notice }
import ./game { Departure }
import ./help
import ./refusal { Refusal }
import ./report

const max_backlog = 64 << 10  // A client that's further behind than this is disconnected.
const max_deserted_ships = 1000

// Derive a client's own key from this one, by its id.
pub const output_added = tasks.Notify.new()

// What a client has yet to be sent. If `is_last` is set, its connection ends after that.
pub data Outbox { text: Text = "", is_last: Bool = false }

type Client { ship: Name? = none, outbox: Outbox = Outbox {} }

pub shared port Shared = SharedState<State>

pub type State {
  crews: Table<Text, Crew> = Table(),
  // The ships with nobody connected, longest deserted first.
  deserted: KeyQueue<Text> = KeyQueue(),
  clients: Table<ClientId, Client> = Table(),
  next_id: ClientId = 0,
}

fn State.visit_tables(edit self, edit visitor: Visitor) {
  @crews.visit(edit visitor)
  @deserted.visit(edit visitor)
  @clients.visit(edit visitor)
}

pub fn new() -> SharedState<State> { shared_state.new(State {}, State.visit_tables) }

pub fn State.connect(edit self) -> ClientId {
  id = @next_id
  @next_id += 1
  @clients.put(id, Client { outbox: Outbox { text: help.greeting } })
  id
}

pub fn State.disconnect(edit self, edit tx: Tx, id: ClientId) {
  notices = @leave(id, :dropped, Clock.monotonic())
  @clients.remove(id)
  @deliver(edit tx, notices)
}

pub fn State.run(edit self, edit tx: Tx, id: ClientId, command: Command) fails Refusal {
  // A client that has been sent away has no more say, even if its next line has already arrived.
  claim if (old self).is_dismissed(id) { identical(self, old self) }
  claim if command is :plot(_) | :plot_own_order | :show(_) { identical(@crews, old @crews) }

  if @is_dismissed(id) { return }
  now = Clock.monotonic()
  notices: List<Notice> = match command {
    :join(ship, name) => @join(id, ship, name, now)
    :rejoin(ship, key) => @rejoin(edit tx, id, ship, key, now)
    :start(harbor, is_blind) => @crews.at_to_edit(@ship_of(id)).start(harbor, is_blind)
    :order(order) => @crews.at_to_edit(@ship_of(id)).give_order(id, order, now)
    :change(order) => @crews.at_to_edit(@ship_of(id)).change_order(id, order)
    :chart => @crews.at(@ship_of(id)).chart(id)
    :plot(plan) => @crews.at(@ship_of(id)).plot(id, plan)
    :plot_own_order => @crews.at(@ship_of(id)).plot_own_order(id)
    :show(plan) => @crews.at(@ship_of(id)).show(id, plan)
    :say(message) => @crews.at(@ship_of(id)).say(id, message)
    :help => [Notice { to: id, text: help.commands }]
    :quit => {
      @dismiss(edit tx, id, report.farewell)
      @leave(id, :quit, now)
    }
  }

  @deliver(edit tx, notices)
}

pub fn State.is_aboard(self, id: ClientId) -> Bool { @clients.at(id).ship is not none }

fn State.is_dismissed(self, id: ClientId) -> Bool { @clients.at(id).outbox.is_last }

pub fn State.has_output(self, id: ClientId) -> Bool { @clients.at(id).outbox.text != "" }

pub fn State.take_outbox(edit self, id: ClientId) -> Outbox {
  edit outbox = @clients.at_to_edit(id).outbox
  Outbox { text: replace(edit outbox.text, ""), is_last: outbox.is_last }
}

pub fn State.tell(edit self, edit tx: Tx, id: ClientId, text: Str) {
  edit outbox = @clients.at_to_edit(id).outbox
  if outbox.is_last { return }
  outbox.is_last = outbox.text.size > max_backlog
  outbox.text.add(if outbox.is_last { report.too_far_behind } else { text })
  tx.wake_all(output_added.derive(id))
}

// Ends a client's connection, after some last words.
fn State.dismiss(edit self, edit tx: Tx, id: ClientId, text: Str) {
  @tell(edit tx, id, text)
  @clients.at_to_edit(id).outbox.is_last = true
}

fn State.deliver(edit self, edit tx: Tx, notices: [Notice]) {
  for notice in notices { @tell(edit tx, notice.to, notice.text) }
}

fn State.ship_of(self, id: ClientId) -> Name { @clients.at(id).ship else fail Refusal.not_aboard }

fn State.join(edit self, id: ClientId, ship: Name, name: Name, now: MonotonicTime) -> List<Notice> {
  if @is_aboard(id) { fail Refusal.already_aboard }
  @forget_if_lapsed(ship, now)
  notices = @crews.get_or_insert(ship, Crew(ship)).join(id, name)
  @put_aboard(id, ship)
  notices
}

fn State.rejoin(
  edit self,
  edit tx: Tx,
  id: ClientId,
  ship: Name,
  key: Str,
  now: MonotonicTime,
) -> List<Notice> {
  if @is_aboard(id) { fail Refusal.already_aboard }
  @forget_if_lapsed(ship, now)
  edit crew = @crews.get_to_edit(ship) else fail Refusal.wrong_key
  match take crew.rejoin(id, key, now) {
    :ashore(notice) => [notice]
    :aboard(notices, replaced) => {
      @put_aboard(id, ship)
      if replaced is some(stale) {
        @clients.at_to_edit(stale).ship = none
        @dismiss(edit tx, stale, report.rejoined_elsewhere)
      }

      notices
    }
  }
}

fn State.leave(edit self, id: ClientId, departure: Departure, now: MonotonicTime) -> List<Notice> {
  ship = @clients.at_to_edit(id).ship.take() else return []
  notices = @crews.at_to_edit(ship).leave(id, departure, now)
  if @crews.at(ship).is_deserted() { @keep_or_forget(ship, now) }
  notices
}

fn State.put_aboard(edit self, id: ClientId, ship: Name) {
  @clients.at_to_edit(id).ship = ship
  @deserted.remove(ship)
}

// Deals with a ship whose last captain has just left.
fn State.keep_or_forget(edit self, ship: Name, now: MonotonicTime) {
  @deserted.push_back(ship)
  @forget_if_lapsed(ship, now)
  if @deserted.size() <= max_deserted_ships { return }

  // A ship that has lapsed mustn't crowd out one that hasn't.
  for other in @deserted.keys() { @forget_if_lapsed(other, now) }
  if @deserted.size() > max_deserted_ships and @deserted.first() is some(oldest) { @forget(oldest) }
}

// No timer runs this. A lapsed ship stays in memory until her name or her room is wanted.
fn State.forget_if_lapsed(edit self, ship: Text, now: MonotonicTime) {
  if @crews.get(ship) is some(crew) and crew.has_lapsed(now) { @forget(ship) }
}

fn State.forget(edit self, ship: Text) {
  @crews.remove(ship)
  @deserted.remove(ship)
}
