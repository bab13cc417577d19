// The operator makes each move, and keeps track of the player's replies. It's given the time and
// returns keys, so the same code runs a real terminal and a rehearsal.
import ./decide { OnAir, Sent, Studio }
import ./journal { Event }
import ./keyboard { Keyboard, Keys }
import ./protocol { Command, Reply }
import ./schedule { Item }

pub type Operator { studio: Studio, keys: Keyboard = Keyboard.new() }

pub fn Operator.new(take items: List<Item>) -> Operator {
  Operator { studio: Studio { waiting: items } }
}

// When to take the next step. A wait also ends when the player says something.
pub type Next = at_once | wait(until: Moment?) | finished

pub data Step { keys: Keys, events: List<Event>, next: Next }

// Makes one move. Press its keys at once, and read the clock again before the next.
pub fn Operator.step(edit self, now: Moment) -> Step {
  match @studio.next_move(now) {
    :wait(holding, until) => @hold(holding, :wait(until))
    :send(sent) => @send(sent)
    :drop(index) => report([:dropped(@studio.waiting.remove(index))])
    :skip => report([:skipped(@studio.waiting.remove(0))])
    :give_up => report(@lose_player())
    :finish => @hold(none, :finished)
  }
}

fn Operator.hold(edit self, wanted: Command?, next: Next) -> Step {
  before = @keys.held
  keys = @keys.hold(wanted)
  var events = erasure(before, keys)
  if keys.types is some(command) { events.push(:held(command)) }
  Step { keys, events, next }
}

fn Operator.send(edit self, sent: Sent) -> Step {
  before = @keys.held
  keys = @keys.send(sent.command)
  @studio.unanswered = sent
  if sent.command is not :fade(_) { @studio.cued = none }
  if sent.command is :start(_) { @studio.waiting.remove(0) }
  Step { keys, events: erasure(before, keys), next: :at_once }
}

fn erasure(held: Command?, keys: Keys) -> List<Event> {
  if keys.erases and held is some(command) { [:erased(command)] } else { [] }
}

fn report(take events: List<Event>) -> Step {
  Step { keys: Keys.nothing(), events, next: :at_once }
}

// Takes in what the player said. A reply that answers nothing is ignored.
pub fn Operator.hear(edit self, reply: Reply, now: Moment) -> Event? {
  match reply {
    :ended(name) if @studio.on_air?.item.name == name => :ended(try @studio.on_air.take())
    :cut(name) if @studio.on_air?.item.name == name => :cut(try @studio.on_air.take())
    :done(verb, name) => {
      sent = try @studio.unanswered
      if sent.command.verb() != verb or sent.command.item() != name { return none }
      @studio.unanswered = none
      @studio.delays.learn(verb, now - sent.entered)
      match verb {
        :load => @studio.cued = sent.command
        :start => @studio.on_air = OnAir { item: sent.item, since: now }
        :fade => @studio.on_air = none
      }

      :confirmed(sent)
    }
    :refused => {
      sent = try @studio.unanswered.take()
      @accept_refusal(sent)
      :refused(sent)
    }
    :ready | :ended(_) | :cut(_) => none
  }
}

// A command that was refused isn't tried again.
fn Operator.accept_refusal(edit self, sent: Sent) {
  match sent.command.verb() {
    :load => if @studio.waiting.first() == sent.item { @studio.waiting.remove(0) }
    :start => {}  // The item left the list at its Enter.
    :fade => if edit @studio.on_air is some(playing) { playing.item.shorten_to = none }
  }
}

// Starts nothing more. The item that's on the air still plays to its end.
pub fn Operator.wind_down(edit self) -> List<Event> {
  events = @studio.waiting.map(item => Event.abandoned(item))
  @studio.waiting.clear()
  events
}

// Accounts for everything that was left when the player ended or hung.
pub fn Operator.lose_player(edit self) -> List<Event> {
  var events: List<Event> = [:player_lost]
  if @studio.on_air.take() is some(playing) { events.push(:cut(playing)) }
  if @studio.unanswered.take() is some(sent) { events.push(:unanswered(sent)) }
  events + @wind_down()
}

// The wall clock has jumped. Fixed events stay where they are on it, and what's being timed moves.
pub fn Operator.follow_clock(edit self, jump: Duration) -> Event {
  if edit @studio.on_air is some(playing) { playing.since += jump }
  if edit @studio.unanswered is some(sent) {
    sent.entered += jump
    if not (sent.command is :start(_) and sent.item.role is :fixed(_)) { sent.planned += jump }
  }

  :clock_set(jump)
}
