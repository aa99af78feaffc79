// Plays generated games on the server and on a plain model, which is written from NOTES.md and uses
// none of the server's code. They have to accept the same steps, and then show the same.
import server/scenarios { TestClient, kill, start, wait }
import ../share/inks { Ink }
import ./account { joined }
import ./clubs { code_of, member_id, night_owls }
import ./main { play }
import ./turns { move, three_inks }

type Person = ann | bo | cy | di

// Most steps are refused unless they're the host's or the player's, so those two come up often.
type Who = host | player | person(Person)
type Shade = lemon | rose | sky
type Cuts = nothing | corner | top_row | all_but_corner

type Step =
  | join(Person)
  | leave(Who)
  | replace_link(Who)
  | remove(Who, Person)
  | make_host(Who, Person)
  | move_last(Who, Person)
  | move_first(Who, Person)
  | start(Who, Person)
  | start_again(Who)
  | print(Who, Shade, Cuts)
  | print_from_last_turn(Shade)
  | skip(Who)
  | end_early(Who)
  | turn_to_other_print
  | wait_a_day
  | restart

type Steps = List<Step> where it.size <= 24

data ModelLayer { printer: Person, ink: Ink, carved: Set<Int> }

// `player` is none once it's finished.
data ModelPrint {
  id: Text,
  player: Person?,
  turn_number: Int = 1,
  days_waited: Int = 0,
  layers: List<ModelLayer> = [],
}

// The steps are taken on the last of `prints`. `links` has every code that the club has had, and
// `links_before_going` is how many there had been when each person last left or was removed.
data Model {
  host: Person,
  relay: List<Person>,
  prints: List<ModelPrint> = [],
  links: List<Text> = [""],
  links_before_going: Map<Person, Int> = Map(),
}

fn Model.link_works(self, link: Int, person: Person) -> Bool {
  link == @links.size - 1 and link >= (@links_before_going.get(person) else 0)
}

fn Model.who(self, who: Who) -> Person {
  match who {
    :host => @host
    :player => @prints.last()?.player else @host
    :person(person) => person
  }
}

fn Model.after(self, person: Person) -> Person {
  twice_round = @relay + @relay
  twice_round[(twice_round.find(person) else panic("they're in the club")) + 1]
}

fn ModelPrint.hand_to(edit self, player: Person) {
  (@player, @turn_number, @days_waited) = (some(player), @turn_number + 1, 0)
}

fn Model.take_out(edit self, person: Person) {
  next = @after(person)
  for edit print in @prints {
    if print.player == person { print.hand_to(next) }
  }

  @relay.retain(other => other != person)
  @links_before_going[person] = @links.size
}

fn ink_of(shade: Shade) -> Ink { Ink.from_name(shade.name) else panic("each shade is an ink") }

fn cells_of(cuts: Cuts) -> List<Int> {
  match cuts {
    :nothing => []
    :corner => [0]
    :top_row => [0, 1, 2, 3]
    :all_but_corner => List.filled_by(15, cell => cell + 1)
  }
}

// Takes a step, and returns whether it's allowed. A new id or code is filled in afterwards.
fn Model.apply(edit self, step: Step) -> Bool {
  match step {
    :join(person) => {
      if not @link_works(@links.size - 1, person) { return false }
      if not @relay.has(person) { @relay.push(person) }
    }
    :replace_link(who) => {
      if @who(who) != @host { return false }
      @links.push("")
    }
    :leave(who) => {
      leaver = @who(who)
      if leaver == @host or not @relay.has(leaver) { return false }
      @take_out(leaver)
    }
    :remove(who, person) => {
      if @who(who) != @host or person == @host or not @relay.has(person) { return false }
      @take_out(person)
      @links.push("")
    }
    :make_host(who, person)
        | :move_last(who, person)
        | :move_first(who, person)
        | :start(who, person) => {
      if @who(who) != @host or not @relay.has(person) { return false }
      others = @relay.filter(other => other != person)
      match step {
        :make_host(_, _) => @host = person
        :move_last(_, _) => @relay = others + [person]
        :move_first(_, _) => @relay = [person] + others
        else => @prints.push(ModelPrint { id: "", player: person })
      }
    }
    :start_again(who) => {
      earlier = @prints.last() else return false
      if @who(who) != @host or earlier.player is not none { return false }
      last = earlier.layers[earlier.layers.size - 1].printer
      first = if @relay.has(last) { @after(last) } else { @relay[0] }
      @prints.push(ModelPrint { id: "", player: first })
    }
    :print(who, shade, cuts) => return @print(@who(who), ink_of(shade), cells_of(cuts))
    :print_from_last_turn(_) => return false
    :skip(who) => {
      player = @prints.last()?.player else return false
      if @relay.size == 1 or not @may_skip(@who(who), @prints[@prints.size - 1]) { return false }
      next = @after(player)
      @prints[@prints.size - 1].hand_to(next)
    }
    :end_early(who) => {
      if @who(who) != @host or @prints.last()?.player is none { return false }
      @prints[@prints.size - 1].player = none
      @prints.retain(print => print.player is not none or not print.layers.is_empty())
    }
    :turn_to_other_print => @prints.reverse()
    :wait_a_day => {
      for edit print in @prints { print.days_waited += 1 }
    }
    :restart => {}
  }

  true
}

fn Model.may_skip(self, person: Person, print: ModelPrint) -> Bool {
  @relay.has(person) and (person == @host or print.player == person or print.days_waited >= 2)
}

fn Model.print(edit self, printer: Person, ink: Ink, cuts: [Int]) -> Bool {
  if @prints.last()?.player != printer { return false }
  next = @after(printer)
  edit print = @prints[@prints.size - 1]
  if print.layers.any(layer => layer.ink == ink) { return false }
  var carved = print.layers.last()?.carved else Set()
  for cut in cuts { carved.add(cut) }
  is_last = print.layers.size == 2 or carved.size == 16
  print.layers.push(ModelLayer { printer, ink, carved })
  if is_last { print.player = none } else { print.hand_to(next) }
  true
}

data Game { club_id: Text, clients: List<TestClient>, ids: List<Text> }

// Takes the same step on the server, and returns its status. `model` is as it was before the step.
fn Game.send(self, model: Model, step: Step) -> Int {
  (id, number) = (model.prints.last()?.id else "none", model.prints.last()?.turn_number else 1)
  reply = match step {
    :join(person) => {
      code = code_of(@clients[Int(model.host)], @club_id)
      @clients[Int(person)].post_call(Server.invitations.accept(@club_id, code))
    }
    :leave(who) => @client(model, who).post_call(Server.relay.leave(@club_id))
    :replace_link(who) => @client(model, who).post_call(Server.invitations.replace_link(@club_id))
    :remove(who, person) =>
      @client(model, who).post_call(Server.relay.remove(@club_id, @ids[Int(person)]))
    :make_host(who, person) =>
      @client(model, who).post_call(Server.relay.make_host(@club_id, @ids[Int(person)]))
    :move_last(who, person) =>
      @client(model, who).post_call(Server.relay.move(@club_id, @ids[Int(person)], none))
    :move_first(who, person) => {
      before = model.relay.first_where(other => other != person).map(other => @ids[Int(other)])
      @client(model, who).post_call(Server.relay.move(@club_id, @ids[Int(person)], before))
    }
    :start(who, person) => @client(model, who)
      .post_call(Server.prints.start(@club_id, three_inks(), "Meadow", @ids[Int(person)]))
    :start_again(who) => @client(model, who).post_call(Server.prints.start_again(id))
    :print(who, shade, cuts) => @client(model, who)
      .post_call(Server.turns.play(id, move(number, ink_of(shade), cells_of(cuts))))
    :print_from_last_turn(shade) =>
      @client(model, :player).post_call(Server.turns.play(id, move(number - 1, ink_of(shade), [])))
    :skip(who) => @client(model, who).post_call(Server.turns.skip(id, number))
    :end_early(who) => @client(model, who).post_call(Server.turns.end_early(id, number))
    :turn_to_other_print => return 200
    :wait_a_day => {
      wait(24h)
      return 200
    }
    :restart => {
      kill()
      start([])
      return 200
    }
  }

  reply.status()
}

fn Game.client(self, model: Model, who: Who) -> TestClient { copy @clients[Int(model.who(who))] }

fn Game.step(self, edit model: Model, step: Step) {
  status = @send(model, step)
  expect if model.apply(step) { status == 200 } else { 400 <= status < 500 }

  host = @client(model, :host)
  on_press = host.send(Server.gallery.on_press(@club_id)).map(it => it.id)
  finished = host.send(Server.gallery.finished(@club_id, none)).prints.map(it => it.id)
  for edit print in model.prints {
    if print.id == "" { print.id = on_press.max() else "" }
  }

  if model.links.last() == "" { model.links[model.links.size - 1] = code_of(host, @club_id) }

  expect on_press.sorted()
    == model.prints.filter(it => it.player is not none).map(it => it.id).sorted()
  expect finished.sorted() == model.prints.filter(it => it.player is none).map(it => it.id).sorted()
  for person in Person.all { @compare_view(model, person) }
}

fn Game.compare_view(self, model: Model, person: Person) {
  client = @clients[Int(person)]
  for link, code in model.links {
    expect client.post_call(Server.invitations.preview(@club_id, code)).status()
      == if model.link_works(link, person) { 200 } else { 404 }
  }

  if not model.relay.has(person) {
    expect client.send(Server.clubs.mine()).is_empty()
    expect client.send(Server.gallery.on_my_presses()).prints.is_empty()
    for print in model.prints {
      expect client.send(Server.prints.one(print.id)) fails e and e.kind is :not_found
    }

    return
  }

  club = client.send(Server.clubs.one(@club_id))
  expect club.members.map(it => (it.name, it.is_host))
    == model.relay.map(it => (Text(it.name), it == model.host))
  expect (club.invitation_code is not none) == (person == model.host)
  for print in model.prints {
    shown = client.send(Server.prints.one(print.id))
    expect shown.layers.map(it => (it.printer, it.impression.ink, it.impression.carved))
      == print.layers.map(it => (Text(it.printer.name), it.ink, it.carved))
    expect shown.turn.map(it => (it.player, it.number, it.may_skip))
      == print.player.map(it => (Text(it.name), print.turn_number, model.may_skip(person, print)))
  }
}

// Ann hosts Bo, Cy and Di, and it's Bo's turn at a new print.
fn compare_with_model(steps: [Step]) {
  play(() => {
    (owls, di) = (night_owls(), joined("di"))
    di.send(Server.invitations.accept(owls.id, code_of(owls.ann, owls.id)))
    ids = Person.all.map(person => member_id(owls.ann, owls.id, person.name))
    game = Game { club_id: owls.id, clients: [owls.ann, owls.bo, owls.cy, di], ids }
    var model = Model { host: :ann, relay: [:ann, :bo, :cy, :di] }
    game.step(edit model, :start(:host, :bo))
    for step in steps { game.step(edit model, step) }
  })
}

test "the server agrees with a plain model of a club" (steps: Steps) with scenarios {
  set_time_limit(5m)
  compare_with_model(steps)
}

// Generated games seldom get this far.
test "it agrees when a print is played again after its last printer has left" with scenarios {
  compare_with_model([
    :print(:player, :sky, :corner),
    :wait_a_day,
    :skip(:person(:di)),
    :wait_a_day,
    :skip(:person(:bo)),
    :print(:player, :rose, :all_but_corner),
    :move_first(:host, :cy),
    :leave(:person(:di)),
    :start_again(:host),
    :join(:di),
    :replace_link(:host),
    :join(:di),
    :move_last(:host, :bo),
    :turn_to_other_print,
    :start_again(:host),
    :restart,
    :remove(:host, :cy),
  ])
}
