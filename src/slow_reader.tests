// Ann reads 1,000 bytes a second from the real main, on a simulated network, while others make
// news. That network buffers 64 KB for her. slow/reader.py does the same with real sockets.
import net
import tasks
import server/scenarios
import ./main { with_server }
import ./transcript { answer, find_resume_line }

type Client { socket: net.Conn, heard: List<u8> = [], is_closed: Bool = false }

fn Client.new() -> Client { Client { socket: net.connect("127.0.0.1", scenarios.port) } }

fn Client.send(self, lines: Str) { _ = Net.write(@socket, "{lines}\n") }

fn Client.read(edit self, max_bytes: Int) {
  if Net.read_some(@socket, edit @heard, max_bytes) is not :ok(_) { @is_closed = true }
}

const pier = "thelongestmarket"

fn join_line(rival: Int) -> Text { "join {pier} {"e".repeat(15)}{rival}" }

type Scene { ann: Client, rivals: List<Client> }

// Seats ann and the first `seated` of five rivals, who read all that they're sent.
fn Scene.new(seated: Int) -> Scene {
  scenarios.wait(1s)
  var scene = Scene { ann: Client.new(), rivals: List.filled_by(5, _ => Client.new()) }
  scene.ann.send("join {pier} ann")
  for rival in 0..seated {
    scene.tick()
    scene.rivals[rival].send(join_line(rival))
  }

  scene.tick()
  scene
}

// Lets a tenth of a second pass.
fn Scene.tick(edit self) {
  _ = tasks.sleep(100ms)
  @ann.read(100)
  expect not @ann.is_closed
  for edit rival in @rivals { rival.read(1 << 20) }
}

// Lets ann read on until she has been sent `wanted`, and returns all that she has read.
fn Scene.read_until(edit self, wanted: Str) -> Text {
  for _ in 0..200 {
    if @ann.heard.contains(wanted) { break }
    for _ in 0..10 { @tick() }
  }

  expect @ann.heard.contains(wanted)
  @ann.heard.utf8_lossy()
}

test "four rivals who keep taking back ready don't get a slow reader dropped" with scenarios {
  with_server(turn: "5m", () => {
    var scene = Scene.new(seated: 4)
    scene.ann.send("start\ndivide 1 2 3 / 4 5 6 / 7 8 9 / 10 11 12")
    for rival in 0..4 {
      scene.tick()
      scene.rivals[rival].send("pick {["a", "b", "c", "d"][rival]}")
    }

    for tenth in 0..=1700 {
      scene.tick()
      for rival in scene.rivals[..4] { rival.send(["ready", "unready"][tenth % 2]) }
    }

    scene.ann.send("put 13 b3\nready")
    told = scene.read_until("== Round 2")
    expect told.count("Your grill:") == 2 and told.contains("The skewers come off the coals")
    expect not told.contains("\n! ") and not told.contains("out of time")
  })
}

test "a stranger who keeps joining and leaving doesn't get a slow reader dropped" with scenarios {
  with_server(() => {
    var scene = Scene.new(seated: 3)
    for tenth in 0..5400 {
      scene.rivals[3 + tenth % 2].send("{join_line(3)}\nleave")
      scene.tick()
    }

    scene.rivals[0].send("start")
    expect scene.read_until("== Round 1").contains("type: resume {pier} ")
  })
}

type Habit = play_on | change_mind | come_and_go | reconnect

// Everyone but ann answers each prompt and starts each night as soon as they can, and has a habit.
fn Scene.act(edit self, at: Int, habit: Habit, edit ticket: Text) {
  told = replace(edit @rivals[at].heard, []).utf8_lossy()
  if find_resume_line(told) is some(line) { ticket = line }
  if told.contains("Type start") or told.contains("still catching up") {
    @rivals[at].send("start 5")
  }

  if answer(told) is some(line) { return @rivals[at].send(line) }
  match habit {
    :play_on => {}
    :change_mind => @rivals[at].send("unready")
    :come_and_go => @rivals[at].send(if told.contains("already") { "leave" } else { join_line(at) })
    :reconnect => {
      @rivals[at] = Client.new()
      @rivals[at].send(ticket)
    }
  }
}

// Lets the rivals keep these habits for five minutes, while ann only reads.
fn expect_to_outlast(habits: [Habit; 4], turn: Str) {
  with_server(turn, () => {
    var scene = Scene.new(seated: 4), tickets = List.filled_by(4, join_line)
    for _ in 0..3000 {
      for at, habit in habits { scene.act(at, habit, edit tickets[at]) }
      scene.tick()
    }

    scene.ann.send("help")
    nights = scene.read_until("give up your stall").split_text("type: resume {pier} ").list()
    expect nights.size > 2
    for night in nights[1..nights.size - 1] {
      expect night.count("> Lay your grill") == 5 and night.count("The skewers come off") == 5
      expect night.count(" the night! ==") == 1
    }
  })
}

// With turns of a second, the game's own text comes faster than she reads.
test "whatever habit her rivals share, a slow reader stays, and gets every ticket, sale and result"
    with scenarios {
  set_time_limit(120s)
  expect_to_outlast([each(Habit.all); 4], turn: "1s")
}

test "a slow reader outlasts a mix of habits too" with scenarios {
  set_time_limit(120s)
  expect_to_outlast([:change_mind, :change_mind, :change_mind, each(Habit.all)], turn: "10s")
}
