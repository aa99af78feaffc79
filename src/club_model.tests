// Plays generated games on the server and on a plain model, which is written from NOTES.md and uses
// none of the server's code. They have to accept the same steps, and then show the same.
import server/scenarios { TestClient, kill, start, wait }
import ../share/color
import ../share/inks { Ink }
import ../share/press { three_inks }
import ../share/trial { step_of }
import ./account { signed_in }
import ./clubs
import ./gallery
import ./invitations
import ./main { play }
import ./people
import ./pins
import ./prints
import ./relay
import ./server_helpers { code_of, member_id, move, newcomer, night_owls, pin, pin_id_of, proposal }
import ./turns

type Person = ann | bo | cy | di

// Most steps are refused unless they're the host's or the player's, so those two come up often.
type Who = host | player | person(Person)
type Shade = lemon | rose | sky
type Cuts = nothing | corner | top_row | all_but_corner

// The inks follow on from `first` in the order of Shade, and a fourth would be the first again.
data Plan { first: Shade, is_backward: Bool, cuts: List<Cuts> } where cuts.size <= 4

type Step =
  | join(Person)
  | leave(Who)
  | replace_link(Who)
  | remove(Who, Person)
  | make_host(Who, Person)
  | make_host_while_disabled(Who, Person)
  | move_last(Who, Person)
  | move_first(Who, Person)
  | start(Who, Person)
  | start_again(Who)
  | print(Who, Shade, Cuts)
  | print_from_last_turn(Shade)
  | pin(Who, Plan)
  | pin_from_last_block(Who)
  | take_down(Who, Person)
  | put_back(Who, Person)
  | skip(Who)
  | end_early(Who)
  | turn_to_other_print
  | wait_six_minutes
  | wait_a_day
  | restart

type Steps = List<Step> where it.size <= 24

data ModelLayer { printer: Person, ink: Ink, carved: Set<Int> }

// A pin that's taken down keeps its place here, with its `taker`, while they may put it back.
data ModelPin {
  id: Text = "",
  author: Person,
  steps: List<(Ink, List<Int>)>,
  taker: Person? = none,
  minutes_down: Int = 0,
}

// `player` is none once it's finished. The earliest of `pins` is first.
data ModelPrint {
  id: Text,
  player: Person?,
  turn_number: Int = 1,
  days_waited: Int = 0,
  layers: List<ModelLayer> = [],
  pins: List<ModelPin> = [],
}

// The steps are taken on the last of `prints`. `links` has every code that the club has had, and
// `links_before_going` is how many there had been when each person last left or was removed.
data Model {
  host: Person,
  relay: List<Person>,
  prints: List<ModelPrint> = [],
  links: List<Text> = [""],
  links_before_going: Map<Person, Int> = Map(),
}

fn Model.link_works(self, link: Int, person: Person) -> Bool {
  link == @links.size - 1 and link >= (@links_before_going.get(person) else 0)
}

fn Model.who(self, who: Who) -> Person {
  match who {
    :host => @host
    :player => @prints.last()?.player else @host
    :person(person) => person
  }
}

fn Model.after(self, person: Person) -> Person {
  twice_round = @relay + @relay
  twice_round[(twice_round.find(person) else panic("they're in the club")) + 1]
}

fn ModelPrint.hand_to(edit self, player: Person) {
  (@player, @turn_number, @days_waited) = (some(player), @turn_number + 1, 0)
}

fn ModelPin.is_up_for(self, author: Person) -> Bool { @author == author and @taker is none }

// The pin that this person could put back.
fn Model.offer(self, print: ModelPrint, person: Person) -> ModelPin? {
  pin = try print.pins.first_where(it => it.taker == person)
  is_blocked = not @relay.has(pin.author) or print.pins.any(it => it.is_up_for(pin.author))
  if @relay.has(person) and not is_blocked { pin } else { none }
}

fn Model.pass_time(edit self, minutes: Int) {
  for edit print in @prints {
    for edit pin in print.pins {
      if pin.taker is not none { pin.minutes_down += minutes }
    }

    print.pins.retain(pin => pin.minutes_down < 10)
  }
}

fn Model.take_out(edit self, person: Person) {
  next = @after(person)
  for edit print in @prints {
    if print.player == person { print.hand_to(next) }
    print.pins.retain(pin => not pin.is_up_for(person))
  }

  @relay.retain(other => other != person)
  @links_before_going[person] = @links.size
}

fn ink_of(shade: Shade) -> Ink { Ink.from_name(shade.name) else panic("each shade is an ink") }

fn cells_of(cuts: Cuts) -> List<Int> {
  match cuts {
    :nothing => []
    :corner => [0]
    :top_row => [0, 1, 2, 3]
    :all_but_corner => List.filled_by(15, cell => cell + 1)
  }
}

fn Plan.steps(self) -> List<(Ink, List<Int>)> {
  stride = if @is_backward { 2 } else { 1 }
  List.filled_by(@cuts.size, i => {
    (ink_of(Shade.all[(Int(@first) + i * stride) % 3]), cells_of(@cuts[i]))
  })
}

// Takes a step, and returns whether it's allowed. A new id or code is filled in afterwards.
fn Model.apply(edit self, step: Step) -> Bool {
  match step {
    :join(person) => {
      if not @link_works(@links.size - 1, person) { return false }
      if not @relay.has(person) { @relay.push(person) }
    }
    :replace_link(who) => {
      if @who(who) != @host { return false }
      @links.push("")
    }
    :leave(who) => {
      leaver = @who(who)
      if leaver == @host or not @relay.has(leaver) { return false }
      @take_out(leaver)
    }
    :remove(who, person) => {
      if @who(who) != @host or person == @host or not @relay.has(person) { return false }
      @take_out(person)
      @links.push("")
    }
    :make_host(who, person)
        | :move_last(who, person)
        | :move_first(who, person)
        | :start(who, person) => {
      if @who(who) != @host or not @relay.has(person) { return false }
      others = @relay.filter(other => other != person)
      match step {
        :make_host(_, _) => @host = person
        :move_last(_, _) => @relay = others + [person]
        :move_first(_, _) => @relay = [person] + others
        else => @prints.push(ModelPrint { id: "", player: person })
      }
    }
    :start_again(who) => {
      earlier = @prints.last() else return false
      if @who(who) != @host or earlier.player is not none { return false }
      last = earlier.layers[earlier.layers.size - 1].printer
      first = if @relay.has(last) { @after(last) } else { @relay[0] }
      @prints.push(ModelPrint { id: "", player: first })
    }
    :print(who, shade, cuts) => return @print(@who(who), ink_of(shade), cells_of(cuts))
    :print_from_last_turn(_) | :pin_from_last_block(_) | :make_host_while_disabled(_, _) =>
      return false
    :pin(who, plan) => return @pin(@who(who), plan.steps())
    :take_down(who, author) => {
      taker = @who(who)
      if @prints.last()?.pins.any(pin => pin.is_up_for(author)) != true { return false }
      if taker != author and taker != @host { return false }
      edit pins = @prints[@prints.size - 1].pins
      pins.retain(pin => pin.taker != taker)
      for edit pin in pins {
        if pin.is_up_for(author) { pin.taker = taker }
      }
    }
    :put_back(who, author) => {
      taker = @who(who)
      print = @prints.last() else return false
      if @offer(print, taker)?.author != author { return false }
      for edit pin in @prints[@prints.size - 1].pins {
        if pin.taker == taker { (pin.taker, pin.minutes_down) = (none, 0) }
      }
    }
    :skip(who) => {
      player = @prints.last()?.player else return false
      if @relay.size == 1 or not @may_skip(@who(who), @prints[@prints.size - 1]) { return false }
      next = @after(player)
      @prints[@prints.size - 1].hand_to(next)
    }
    :end_early(who) => {
      if @who(who) != @host or @prints.last()?.player is none { return false }
      @prints[@prints.size - 1].player = none
      @prints[@prints.size - 1].pins = []
      @prints.retain(print => print.player is not none or not print.layers.is_empty())
    }
    :turn_to_other_print => @prints.reverse()
    :wait_six_minutes => @pass_time(6)
    :wait_a_day => {
      @pass_time(24 * 60)
      for edit print in @prints { print.days_waited += 1 }
    }
    :restart => {}
  }

  true
}

fn Model.may_skip(self, person: Person, print: ModelPrint) -> Bool {
  @relay.has(person) and (person == @host or print.player == person or print.days_waited >= 2)
}

fn Model.print(edit self, printer: Person, ink: Ink, cuts: [Int]) -> Bool {
  if @prints.last()?.player != printer { return false }
  next = @after(printer)
  edit print = @prints[@prints.size - 1]
  if print.layers.any(layer => layer.ink == ink) { return false }
  var carved = print.layers.last()?.carved else Set()
  for cut in cuts { carved.add(cut) }
  is_last = print.layers.size == 2 or carved.size == 16
  print.layers.push(ModelLayer { printer, ink, carved })
  if is_last { print.player = none } else { print.hand_to(next) }
  print.pins.retain(pin => pin.steps[0].0 == ink)
  for edit pin in print.pins {
    (_, planned) = pin.steps.remove(0)
    if not pin.steps.is_empty() { pin.steps[0].1.extend(planned) }
    pin.steps = within_block(carved, pin.steps)
  }

  print.pins.retain(pin => not pin.steps.is_empty())
  true
}

// The steps as far as the block lasts, each with just the cells that are there for it to carve.
fn within_block(carved: Set<Int>, steps: [(Ink, List<Int>)]) -> List<(Ink, List<Int>)> {
  var block = List.filled_by(16, cell => cell).filter(cell => not carved.has(cell))
  var kept = List<(Ink, List<Int>)>()
  for (ink, cuts) in steps {
    if block.is_empty() { break }
    kept.push((ink, block.filter(cell => cuts.has(cell))))
    block.retain(cell => not cuts.has(cell))
  }

  kept
}

fn Model.pin(edit self, author: Person, steps: [(Ink, List<Int>)]) -> Bool {
  if @prints.last()?.player is none or not @relay.has(author) { return false }
  edit print = @prints[@prints.size - 1]
  inks = print.layers.map(it => it.ink) + steps.map(it => it.0)
  kept = within_block(print.layers.last()?.carved else Set(), steps)
  if steps.is_empty() or Set.of(inks).size < inks.size or kept.size < steps.size { return false }
  print.pins.retain(pin => not pin.is_up_for(author))
  print.pins.push(ModelPin { author, steps: kept })
  true
}

// Inks each cell until it's carved, by the print's layers and then by the pin's steps.
fn ModelPrint.likeness_after(self, pin: ModelPin) -> Int {
  pulls = @layers.map(it => (it.ink, it.carved.keys())) + pin.steps
  var total = 0
  for cell, wanted in three_inks().target {
    var shade = color.paper
    for (ink, cuts) in pulls {
      if cuts.has(cell) { break }
      shade = color.overprint(shade, ink.color)
    }

    total += color.closeness(wanted, shade)
  }

  total / 16
}

data Game { club_id: Text, clients: List<TestClient>, ids: List<Text> }

// Takes the same step on the server, and returns its status. `model` is as it was before the step.
fn Game.send(edit self, model: Model, step: Step) -> Int {
  (id, number) = (model.prints.last()?.id else "none", model.prints.last()?.turn_number else 1)
  layer_count = model.prints.last()?.layers.size else 0
  reply = match step {
    :join(person) => {
      code = code_of(@clients[Int(model.host)], @club_id)
      @clients[Int(person)].post_call(Server.invitations.accept(@club_id, code))
    }
    :leave(who) => @client(model, who).post_call(Server.relay.leave(@club_id))
    :replace_link(who) => @client(model, who).post_call(Server.invitations.replace_link(@club_id))
    :remove(who, person) =>
      @client(model, who).post_call(Server.relay.remove(@club_id, @ids[Int(person)]))
    :make_host(who, person) =>
      @client(model, who).post_call(Server.relay.make_host(@club_id, @ids[Int(person)]))
    :make_host_while_disabled(who, person) => {
      admin = signed_in("admin")
      admin.send(Server.people.set_disabled(@ids[Int(person)], true))
      status =
        @client(model, who).post_call(Server.relay.make_host(@club_id, @ids[Int(person)])).status()
      admin.send(Server.people.set_disabled(@ids[Int(person)], false))
      @clients[Int(person)] = signed_in(person.name)
      return status
    }
    :move_last(who, person) =>
      @client(model, who).post_call(Server.relay.move(@club_id, @ids[Int(person)], none))
    :move_first(who, person) => {
      before = model.relay.first_where(other => other != person).map(other => @ids[Int(other)])
      @client(model, who).post_call(Server.relay.move(@club_id, @ids[Int(person)], before))
    }
    :start(who, person) => @client(model, who)
      .post_call(Server.prints.start(@club_id, three_inks(), "Meadow", @ids[Int(person)]))
    :start_again(who) => @client(model, who).post_call(Server.prints.start_again(id))
    :print(who, shade, cuts) => @client(model, who)
      .post_call(Server.turns.play(id, move(number, ink_of(shade), cells_of(cuts))))
    :print_from_last_turn(shade) =>
      @client(model, :player).post_call(Server.turns.play(id, move(number - 1, ink_of(shade), [])))
    :pin(who, plan) => {
      steps = plan.steps().map(((ink, cuts)) => step_of(ink, cuts))
      @client(model, who).post_call(Server.pins.put_up(id, proposal(layer_count, steps)))
    }
    :pin_from_last_block(who) => @client(model, who)
      .post_call(Server.pins.put_up(id, proposal(layer_count - 1, [step_of(:rose, [])])))
    :take_down(who, author) => {
      up = if model.prints.is_empty() {
        []
      } else {
        @client(model, :host).send(Server.prints.one(id)).pins
      }

      pin_id = up.first_where(it => it.author == author.name)?.id else "none"
      @client(model, who).post_call(Server.pins.take_down(id, pin_id))
    }
    :put_back(who, author) => {
      // It names the pin that they took down, or else someone else's, whether it's offered or not.
      pins = (model.prints.last()?.pins else []).filter(it => it.author == author)
      named = pins.first_where(it => it.taker == model.who(who)) else pins.first()
      @client(model, who).post_call(Server.pins.put_back(id, named?.id else "none"))
    }
    :skip(who) => @client(model, who).post_call(Server.turns.skip(id, number))
    :end_early(who) => @client(model, who).post_call(Server.turns.end_early(id, number))
    :turn_to_other_print => return 200
    :wait_six_minutes | :wait_a_day => {
      wait(if step is :wait_a_day { 24h } else { 6m })
      return 200
    }
    :restart => {
      kill()
      start([])
      return 200
    }
  }

  reply.status()
}

fn Game.client(self, model: Model, who: Who) -> TestClient { copy @clients[Int(model.who(who))] }

fn Game.step(edit self, edit model: Model, step: Step) {
  status = @send(model, step)
  expect if model.apply(step) { status == 200 } else { 400 <= status < 500 }

  host = @client(model, :host)
  on_press = host.send(Server.gallery.on_press(@club_id)).map(it => it.id)
  finished = host.send(Server.gallery.finished(@club_id, none)).prints.map(it => it.id)
  for edit print in model.prints {
    if print.id == "" { print.id = on_press.max() else "" }
    for edit pin in print.pins {
      if pin.id == "" { pin.id = pin_id_of(host, print.id, pin.author.name) }
    }
  }

  if model.links.last() == "" { model.links[model.links.size - 1] = code_of(host, @club_id) }

  expect on_press.sorted()
    == model.prints.filter(it => it.player is not none).map(it => it.id).sorted()
  expect finished.sorted() == model.prints.filter(it => it.player is none).map(it => it.id).sorted()
  for person in Person.all { @compare_view(model, person) }
}

fn Game.compare_view(self, model: Model, person: Person) {
  client = @clients[Int(person)]
  for link, code in model.links {
    expect client.post_call(Server.invitations.preview(@club_id, code)).status()
      == if model.link_works(link, person) { 200 } else { 404 }
  }

  if not model.relay.has(person) {
    expect client.send(Server.clubs.mine()).is_empty()
    expect client.send(Server.gallery.on_my_presses()).prints.is_empty()
    for print in model.prints {
      expect client.send(Server.prints.one(print.id)) fails e and e.kind is :not_found
    }

    return
  }

  club = client.send(Server.clubs.one(@club_id))
  expect club.members.map(it => (it.name, it.is_host))
    == model.relay.map(it => (Text(it.name), it == model.host))
  expect (club.invitation_code is not none) == (person == model.host)
  for print in model.prints {
    shown = client.send(Server.prints.one(print.id))
    expect shown.layers.map(it => (it.printer, it.impression.ink, it.impression.carved))
      == print.layers.map(it => (Text(it.printer.name), it.ink, it.carved))
    expect shown.turn.map(it => (it.player, it.number, it.may_skip))
      == print.player.map(it => (Text(it.name), print.turn_number, model.may_skip(person, print)))

    expect shown.offer.map(it => (it.pin_id, it.author))
      == model.offer(print, person).map(it => (it.id, Text(it.author.name)))

    ranked =
      print.pins.filter(pin => pin.taker is none).sorted_by(pin => 100 - print.likeness_after(pin))
    expect shown.pins.map(it => (it.author, it.likeness, it.may_take_down)) == ranked.map(
      it => (
        Text(it.author.name),
        print.likeness_after(it),
        person == it.author or person == model.host,
      )
    )
    expect shown.pins.map(it => it.steps.map(step => (step.ink, step.cuts.keys().sorted())))
      == ranked.map(it => it.steps)
  }
}

// Ann hosts Bo, Cy and Di, and it's Bo's turn at a new print.
fn compare_with_model(steps: [Step]) {
  play(() => {
    owls = night_owls()
    di = newcomer(owls, "di")
    ids = Person.all.map(person => member_id(owls.ann, owls.id, person.name))
    var game = Game { club_id: owls.id, clients: [owls.ann, owls.bo, owls.cy, di], ids }
    var model = Model { host: :ann, relay: [:ann, :bo, :cy, :di] }
    game.step(edit model, :start(:host, :bo))
    for step in steps { game.step(edit model, step) }
  })
}

test "the server agrees with a plain model of a club" (steps: Steps) with scenarios {
  set_time_limit(5m)
  compare_with_model(steps)
}

type Plans = List<(Person, Plan)> where it.size <= 6

// Few of the games above have a pin up when a layer is printed, so these all begin with some.
test "it agrees about the pins that carry on past each layer" (
  plans: Plans,
  played: Plan,
  between: Step,
) with scenarios {
  set_time_limit(5m)
  var steps: List<Step> = [
    :pin(:host, Plan { ..played, cuts: [:top_row, :nothing, :all_but_corner] }),
    :pin(:player, Plan { ..played, cuts: [:nothing, :all_but_corner, :corner] }),
  ]
  steps.extend(plans.map(((author, plan)) => Step.pin(:person(author), plan)))
  for i, (ink, _) in played.steps() {
    shade = Shade.from_name(ink.name) else panic("a plan has only shades")
    steps.extend([:print(:player, shade, played.cuts[i]), between])
  }

  compare_with_model(steps)
}

type FewSteps = List<Step> where it.size <= 4

// Nor do many put a pin back, so these take two down, and ask for them after some other steps.
test "it agrees about the pins that are put back" (
  plan: Plan,
  meanwhile: FewSteps,
  is_printed: Bool,
) with scenarios {
  set_time_limit(5m)
  trial_plan = Plan { ..plan, cuts: [:top_row, :nothing, :corner] }
  var steps = Person.all.map(author => Step.pin(:person(author), trial_plan))
  steps.extend([:take_down(:host, :cy), :wait_six_minutes, :take_down(:person(:bo), :bo)])
  if is_printed {
    steps.push(:print(:player, plan.first, plan.cuts.first() else :nothing))
  }

  steps.extend(meanwhile)
  for author in [Person.cy, :bo] {
    steps.extend(Person.all.map(asker => Step.put_back(:person(asker), author)))
  }

  compare_with_model(steps)
}

// Generated games seldom get this far.
test "it agrees when a print is played again after its last printer has left" with scenarios {
  compare_with_model([
    :print(:player, :sky, :corner),
    :wait_a_day,
    :skip(:person(:di)),
    :wait_a_day,
    :skip(:person(:bo)),
    :print(:player, :rose, :all_but_corner),
    :move_first(:host, :cy),
    :leave(:person(:di)),
    :start_again(:host),
    :join(:di),
    :replace_link(:host),
    :join(:di),
    :move_last(:host, :bo),
    :turn_to_other_print,
    :start_again(:host),
    :restart,
    :remove(:host, :cy),
  ])
}
