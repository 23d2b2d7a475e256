// A cook who is behind is spared gossip, and nothing that others repeat can get her dropped.
import random
import server/scenarios { wait, write_bytes }
import ./main { with_server }
import ./scene { receive, seat, send }
import ./transcript { answer, find_resume_line, resume_line }

const missed = "You were behind, so you missed some news of who came, went or is ready.\n"

test "a cook who is behind gets her replies and no gossip, and is then shown how things stand" {
  var world = World.new()
  (cy, di) = (world.arrive(), world.arrive())
  world.enter(ann, "join pier ann")
  _ = world.told(ann, :jammed)
  for (guest, name) in [(bob, "bob"), (cy, "cy"), (di, "di")] {
    world.enter(guest, "join pier {name}")
  }

  expect world.told(ann, :jammed) == ""
  expect world.told(ann) == "{missed}Cooks at pier: ann, bob, cy, di.\n"
  expect world.told(ann) == ""

  world.enter(ann, "start")
  for _ in 0..4 { world.undergo(:time_is_up) }
  _ = world.told(ann, :jammed)
  for event in [Event.types(bob, "ready"), :cut_off(cy), :types(di, "leave")] {
    world.undergo(event)
  }

  world.enter(ann, "ready")
  expect world.told(ann, :jammed) == "ann is ready. Waiting for cy.\n"
  expect world.told(ann)
    == "{missed}Cooks at pier: ann, bob, cy (cut off), di (house). Waiting for cy.\n"
}

fn is_gossip(line: Str) -> Bool {
  [" sets up ", " leaves ", " is cut off", " is back", " minds ", " is ready", " isn't ready"].any(
    words => line.contains(words)
  )
}

// Two copies of a night go through the same events, and in the second ann's link is jammed.
test "a cook who is behind is spared others' news of who came, went or is ready, and no more" (
  seed: Int,
) {
  var world = World.new(), rng = random.new(seed)
  (_, ticket) = world.start_night()
  var worlds = [world, world], has_missed = false
  _ = worlds[1].told(ann, :jammed)
  for _ in 0..60 {
    event: Event = match rng.below(10) {
      0 => :time_is_up
      1 => :cut_off(bob)
      2 | 3 => :types(bob, ticket)
      kind => :types(if kind < 6 { ann } else { bob }, rng.sample(playing_lines, 1)[0])
    }

    for edit each in worlds { each.undergo(event) }
    told = worlds[0].told(ann)
    is_reply = event is :types(guest, _) and guest == ann
    needed = told.split('\n').filter(line => is_reply or not is_gossip(line)).join("\n")
    expect worlds[1].told(ann, :jammed) == needed
    has_missed = has_missed or needed != told
  }

  expect worlds[1].told(ann).starts_with(missed) == has_missed
}

test "a night's text can be read in 30 seconds, and the next waits that long for a jammed link" (
  cooks: CookCount,
  link: Link,
) {
  var world = World.new(turn_time: 1s)
  guests = List.filled_by(cooks, _ => world.arrive())
  for at, guest in guests { world.enter(guest, "join pier {"e".repeat(15)}{at}") }
  world.enter(guests[0], "start")

  // Everyone runs out of time at every turn, which makes the most text.
  var told = ""
  while not told.contains(" the night! ==") {
    world.undergo(:time_is_up)
    for guest in guests[1..] { _ = world.told(guest) }
    told.add(world.told(guests[0], link))
  }

  expect told.size < 30_000
  if link is :jammed {
    _ = tasks.sleep(29s)
    expect world.enter(guests[1], "start") fails :too_many_nights
    _ = tasks.sleep(1s)
  }

  expect world.enter(guests[1], "start") succeeds
}

test "a cook who is behind can start the next night, and so can others once she's caught up" {
  var world = World.new()
  _ = world.start_night()

  // She's behind either because her link is jammed, or because her outbox holds over 8 KB.
  is_jammed = each(true, false)
  for _ in 0..5 { world.enter(ann, "rules") }
  while not world.told(bob).contains(" the night! ==") {
    world.undergo(:time_is_up)
    if is_jammed { _ = world.told(ann, :jammed) }
  }

  expect world.send(bob, "start")
    == "! A cook is still catching up on the last night. Try again in a moment.\n"
  starter = each(ann, bob)
  if starter == bob { _ = world.told(ann) }
  expect world.enter(starter, "start") succeeds
}

test "a guest who falls too far behind is dropped" {
  var world = World.new()
  guest = world.arrive()
  for _ in 0..1000 { world.enter(guest, "help") }
  outbox = world.state.take_outbox(guest, :flowing)
  expect outbox.is_last and outbox.text.ends_with("You fell too far behind.\n")
  expect outbox.text.size < max_outbox_size + 100
}

test "a player who never reads doesn't hold up the others" with scenarios {
  with_server(() => {
    seat(["ann", "bob"])
    _ = send("ann", "start\ndivide 1 2 3 4")
    _ = write_bytes("bob", "look\n".repeat(500), 0s)
    for _ in 0..12 { wait(61s) }
    expect receive("ann").ends_with("Type start to play another night, or leave.\n")
  })
}

test "a rival who resumes on thousands of connections at once doesn't get a cook dropped" {
  var world = World.new()
  eve = world.arrive()
  world.enter(ann, "join pier ann")
  world.enter(eve, "join pier {"e".repeat(16)}")
  world.enter(ann, "start")
  line = resume_line(world.told(eve))
  _ = world.told(ann)

  // Each of those connections can have a turn before ann's does, however fast she reads.
  for _ in 0..3000 {
    world.enter(world.arrive(), line) catch _ {}
  }

  expect not world.state.take_outbox(ann, :flowing).is_last
}

test "four rivals who keep changing their minds, on ever new connections, don't get a cook dropped" {
  var world = World.new()
  Players { guests, tickets } = world.open_night("pier", [home; 5], 5, called: "e".repeat(15))
  for _ in 0..5 { world.undergo(:time_is_up) }

  // Each connection sends its burst of 50 lines before the first cook's has a turn.
  for ticket in tickets[1..] {
    for _ in 0..30 {
      rival = world.arrive()
      world.enter(rival, ticket)
      for line in 0..49 { world.undergo(:types(rival, ["unready", "ready"][line % 2])) }
      world.undergo(:cut_off(rival))
    }
  }

  outbox = world.state.take_outbox(guests[0], :flowing)
  expect outbox.text.contains("isn't ready after all") and not outbox.is_last
}

// What somebody who wants to flood a market can do with one of their connections.
type Prank = connect_again | show_ticket | join | start | leave | make_a_move | change_mind

// Eve has two connections, and may replace either as often as she likes. No time passes, and ann's
// connection gets no turn to send.
type Prankster { world: World, connections: List<GuestId>, ticket: Text = "resume pier 0" }

fn Prankster.pull(edit self, at: Int, prank: Prank) {
  guest = @connections[at]
  lines: List<Text> = match prank {
    :connect_again => {
      @world.disconnect(guest)
      @connections[at] = @world.arrive()
      return
    }
    :show_ticket => [@ticket]
    :join => ["join pier {"e".repeat(15)}{at}"]
    :start => ["start 5"]
    :leave => ["leave"]
    :make_a_move => ["try 1 2", "put 1 b3", "flip 2 1", "ready", "pick a", "divide 1 2 3 4", "look"]
    :change_mind => ["ready", "unready"]
  }

  for line in lines {
    @world.enter(guest, line) catch _ {}
  }

  if find_resume_line(@world.told(guest)) is some(line) { @ticket = line }
}

test "whatever a rival repeats, on however many connections, a cook soon hears no more of it" (
  seed: Int,
  is_under_way: Bool,
) {
  var world = World.new(), rng = random.new(seed)
  world.enter(ann, "join pier ann")
  connections = List.filled_by(2, _ => world.arrive())
  var eve = Prankster { world, connections }
  if is_under_way {
    for prank in [Prank.join, :start] { eve.pull(0, prank) }

    // The clock moves the night on to eve's pick, and then to the grills.
    for _ in 0..rng.below(3) { eve.world.undergo(:time_is_up) }
  }

  _ = eve.world.told(ann)
  routine = List.filled_by(rng.between(1, 6), _ => (rng.below(2), rng.sample(Prank.all, 1)[0]))
  var heard = List<Outbox>()
  for times in [100, 10] {
    for _ in 0..times {
      for (at, prank) in routine { eve.pull(at, prank) }
    }

    heard.push(eve.world.state.take_outbox(ann, :flowing))
  }

  // Ann is spared gossip once she's behind, so her outbox stays far short of its limit.
  expect heard[0].text.size < max_outbox_size / 4
  expect heard[1].text == ""
}

// In the rest of this file, ann reads 1,000 bytes a second from the real main, on a simulated
// network that buffers 64 KB for her. slow/reader.py does the same with real sockets.
type Client { socket: net.Conn, heard: List<u8> = [], is_closed: Bool = false }

fn Client.new() -> Client { Client { socket: net.connect("127.0.0.1", scenarios.port) } }

fn Client.send(self, lines: Str) { _ = Net.write(@socket, "{lines}\n") }

fn Client.read(edit self, max_bytes: Int) {
  if Net.read_some(@socket, edit @heard, max_bytes) is not :ok(_) { @is_closed = true }
}

const pier = "thelongestmarket"

fn join_line(rival: Int) -> Text { "join {pier} {"e".repeat(15)}{rival}" }

type Scene { ann: Client, rivals: List<Client> }

// Seats ann and the first `seated` of five rivals, who read all that they're sent.
fn Scene.new(seated: Int) -> Scene {
  scenarios.wait(1s)
  var scene = Scene { ann: Client.new(), rivals: List.filled_by(5, _ => Client.new()) }
  scene.ann.send("join {pier} ann")
  for rival in 0..seated {
    scene.tick()
    scene.rivals[rival].send(join_line(rival))
  }

  scene.tick()
  scene
}

// Lets a tenth of a second pass.
fn Scene.tick(edit self) {
  _ = tasks.sleep(100ms)
  @ann.read(100)
  expect not @ann.is_closed
  for edit rival in @rivals { rival.read(1 << 20) }
}

// Lets ann read on until she has been sent `wanted`, and returns all that she has read.
fn Scene.read_until(edit self, wanted: Str) -> Text {
  for _ in 0..200 {
    if @ann.heard.contains(wanted) { break }
    for _ in 0..10 { @tick() }
  }

  expect @ann.heard.contains(wanted)
  @ann.heard.utf8_lossy()
}

test "four rivals who keep taking back ready don't get a slow reader dropped" with scenarios {
  with_server(turn: "5m", () => {
    var scene = Scene.new(seated: 4)
    scene.ann.send("start\ndivide 1 2 3 / 4 5 6 / 7 8 9 / 10 11 12")
    for rival in 0..4 {
      scene.tick()
      scene.rivals[rival].send("pick {["a", "b", "c", "d"][rival]}")
    }

    for tenth in 0..=1700 {
      scene.tick()
      for rival in scene.rivals[..4] { rival.send(["ready", "unready"][tenth % 2]) }
    }

    scene.ann.send("put 13 b3\nready")
    told = scene.read_until("== Round 2")
    expect told.count("Your grill:") == 2 and told.contains("The skewers come off the coals")
    expect not told.contains("\n! ") and not told.contains("out of time")
  })
}

test "a stranger who keeps joining and leaving doesn't get a slow reader dropped" with scenarios {
  with_server(() => {
    var scene = Scene.new(seated: 3)
    for tenth in 0..5400 {
      scene.rivals[3 + tenth % 2].send("{join_line(3)}\nleave")
      scene.tick()
    }

    scene.rivals[0].send("start")
    expect scene.read_until("== Round 1").contains("type: resume {pier} ")
  })
}

type Habit = play_on | change_mind | come_and_go | reconnect

// Everyone but ann answers each prompt and starts each night as soon as they can, and has a habit.
fn Scene.act(edit self, at: Int, habit: Habit, edit ticket: Text) {
  told = replace(edit @rivals[at].heard, []).utf8_lossy()
  if find_resume_line(told) is some(line) { ticket = line }
  if told.contains("Type start") or told.contains("still catching up") {
    @rivals[at].send("start 5")
  }

  if answer(told) is some(line) { return @rivals[at].send(line) }
  match habit {
    :play_on => {}
    :change_mind => @rivals[at].send("unready")
    :come_and_go => @rivals[at].send(if told.contains("already") { "leave" } else { join_line(at) })
    :reconnect => {
      @rivals[at] = Client.new()
      @rivals[at].send(ticket)
    }
  }
}

// Lets the rivals keep these habits for five minutes, while ann only reads.
fn expect_to_outlast(habits: [Habit; 4], turn: Str) {
  with_server(turn, () => {
    var scene = Scene.new(seated: 4), tickets = List.filled_by(4, join_line)
    for _ in 0..3000 {
      for at, habit in habits { scene.act(at, habit, edit tickets[at]) }
      scene.tick()
    }

    scene.ann.send("help")
    nights = scene.read_until("give up your stall").split_text("type: resume {pier} ").list()
    expect nights.size > 2
    for night in nights[1..nights.size - 1] {
      expect night.count("> Lay your grill") == 5 and night.count("The skewers come off") == 5
      expect night.count(" the night! ==") == 1
    }
  })
}

// With turns of a second, the game's own text comes faster than she reads.
test "whatever habit her rivals share, a slow reader stays, and gets every ticket, sale and result"
    with scenarios {
  set_time_limit(120s)
  expect_to_outlast([each(Habit.all); 4], turn: "1s")
}

test "a slow reader outlasts a mix of habits too" with scenarios {
  set_time_limit(120s)
  expect_to_outlast([:change_mind, :change_mind, :change_mind, each(Habit.all)], turn: "10s")
}
